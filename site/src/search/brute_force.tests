// A slow and obvious model of the search, which tries every purchase. It shares no code with the
// search or the rules.
import ../rules/catalog { Catalog, Offer }
import ../rules/preferences { Preferences }
import ./outcomes { Outcome, best_of, cents_spent, still_needed }

// Returns the best outcomes of any purchase that's made on January 1, and gets the `keeping` items.
pub fn best(catalog: Catalog, wanted: Preferences, keeping: [Int] = []) -> List<Outcome> {
  var purchases = 1, outcomes = List<Outcome>()
  for sold in catalog.items.flat_map(it => it.offers) { purchases *= choices_of(sold) }
  for code in 0..purchases {
    if score(catalog, wanted, code) is some(found) { outcomes.push(found) }
  }

  best_of(outcomes.filter(it => not it.left_out.any(id => keeping.has(id))))
}

fn choices_of(sold: Offer) -> Int { 1 + (sold.stock else panic("every stock is given")) }

// `code` has a digit for each offer, which is how many packs are bought.
fn score(catalog: Catalog, wanted: Preferences, code: Int) -> Outcome? {
  var digits = code, left_out = List<Int>(), cents = [0; 3], is_used = [false; 3]
  for needed in catalog.items {
    var units = 0
    for sold in needed.offers {
      packs = digits % choices_of(sold)
      digits /= choices_of(sold)
      if packs == 0 { continue }
      if wanted.pins.get(needed.id) is some(trusted) and trusted != sold.shop { return none }
      units += packs * sold.pack_size
      cents[sold.shop] += packs * sold.price.units
      is_used[sold.shop] = true
    }

    short = still_needed(needed, catalog.placed)
    if 0 < units < short { return none }
    if units < short { left_out.push(needed.id) }
  }

  var total = cents_spent(catalog.placed), parcels = catalog.placed.size
  for at, seller in catalog.shops {
    if not is_used[at] { continue }
    if cents[at] < seller.minimum.units { return none }
    if wanted.deadline is some(last) and 1 + seller.days > last.day { return none }
    is_free = seller.free_from is some(threshold) and cents[at] >= threshold.units
    total += cents[at] + if is_free { 0 } else { seller.shipping.units }
    parcels += 1
    if wanted.max_parcels is some(cap) and parcels > cap { return none }
  }

  Outcome { left_out, cents: total, parcels }
}
