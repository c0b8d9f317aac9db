// A slow and obvious model of the search, which shares none of its code or that of the rules.
import random
import ../fixtures { catalog_of, item, january, offer, shop }
import ../rules/catalog { Catalog, Item, Offer, Shop }
import ../rules/money { Money }
import ../rules/order { Line, Order }
import ../rules/placed { Placed }
import ../rules/plan { Plan }
import ../rules/preferences { Preferences }

// Returns three shops and three items. Stocks are small, so that every purchase can be tried.
pub fn small_problem(seed: u32) -> (Catalog, Preferences) {
  var dice = random.new(seed), shops = List<Shop>(), items = List<Item>(), wanted = Preferences {}
  for id in 0..3 {
    var made = shop(id, shipping: Money.units(dice.below(4) * 9), days: dice.below(5))
    if dice.below(4) > 0 { made.free_from = Money.units(dice.below(120)) }
    if dice.below(2) > 0 { made.minimum = Money.units(dice.below(70)) }
    shops.push(made)
  }

  for id in 0..3 {
    var offers = List<Offer>()
    for _ in 0..(if id == 0 { 3 } else { 2 }) {
      price = Money.units(dice.below(40))
      offers.push(offer(dice.below(3), price, of: 1 + dice.below(3), stock: min(3, dice.below(6))))
    }

    items.push(item(id, 1 + dice.below(4), offers))
    if dice.below(8) == 0 { wanted.pins[id] = dice.below(3) }
  }

  if dice.below(3) == 0 { wanted.max_parcels = 1 + dice.below(2) }
  if dice.below(4) == 0 { wanted.deadline = january(1 + dice.below(5)) }
  (catalog_of(shops, items), wanted)
}

// Places up to three orders, of any size. She then enters the stock again, as it was.
pub fn with_placed(catalog: Catalog, seed: u32) -> Catalog {
  var dice = random.new(~seed), later = copy catalog
  for id in 0..1 + dice.below(3) {
    seller = Shop { ..catalog.shops[dice.below(catalog.shops.size)], minimum: 0 }
    var lines = List<Line>()
    for listed in catalog.items {
      for position, sold in listed.offers {
        enough = listed.needed.ceil_div(sold.pack_size)
        packs = min(dice.below(enough + 1), sold.stock else enough)
        if sold.shop == seller.id and packs > 0 {
          lines.push(Line { item: listed, position, offer: sold, packs })
        }
      }
    }

    later.place(Order.at(seller, lines) else continue, id, january(1))
    for listed in catalog.items { later.put_item(listed) }
  }

  later
}

pub fn still_needed(listed: Item, placed: [Placed]) -> Int {
  lines = placed.flat_map(it => it.lines).filter(it => it.item == listed.id)
  max(0, listed.needed - lines.sum(it => it.pack_size * it.packs))
}

pub fn cents_spent(placed: [Placed]) -> Int {
  placed.sum(it => it.shipping.units + it.lines.sum(line => line.price.units * line.packs))
}

// What a purchase comes to, with any placed orders. `left_out` has the ids of the items that it
// goes without, in order.
pub data Outcome { left_out: List<Int>, cents: Int, parcels: Int }

pub fn Outcome.of(plan: Plan) -> Outcome {
  left_out = plan.unavailable.map(it => it.id)
  Outcome { left_out, cents: plan.total.units, parcels: plan.parcels() }
}

fn Outcome.rank(self) -> (Int, Int, Int) { (@left_out.size, @cents, @parcels) }

// Several can tie for best, by leaving out different items.
pub fn best_of(outcomes: [Outcome]) -> List<Outcome> {
  least = outcomes.map(it => it.rank()).min()
  var tied = List<Outcome>()
  for outcome in outcomes {
    if outcome.rank() == least and not tied.has(outcome) { tied.push(outcome) }
  }

  tied.sorted_by(it => it.left_out[..])
}

// Returns the best outcomes of any purchase that's made on January 1, and gets the `keeping` items.
pub fn best(catalog: Catalog, wanted: Preferences, keeping: [Int] = []) -> List<Outcome> {
  var purchases = 1, outcomes = List<Outcome>()
  for sold in catalog.items.flat_map(it => it.offers) { purchases *= choices_of(sold) }
  for code in 0..purchases {
    if score(catalog, wanted, code) is some(found) { outcomes.push(found) }
  }

  best_of(outcomes.filter(it => not it.left_out.any(id => keeping.has(id))))
}

fn choices_of(sold: Offer) -> Int { 1 + (sold.stock else panic("every stock is given")) }

// `code` has a digit for each offer, which is how many packs are bought.
fn score(catalog: Catalog, wanted: Preferences, code: Int) -> Outcome? {
  var digits = code, left_out = List<Int>(), cents = [0; 3], is_used = [false; 3]
  for needed in catalog.items {
    var units = 0
    for sold in needed.offers {
      packs = digits % choices_of(sold)
      digits /= choices_of(sold)
      if packs == 0 { continue }
      if wanted.pins.get(needed.id) is some(trusted) and trusted != sold.shop { return none }
      units += packs * sold.pack_size
      cents[sold.shop] += packs * sold.price.units
      is_used[sold.shop] = true
    }

    short = still_needed(needed, catalog.placed)
    if 0 < units < short { return none }
    if units < short { left_out.push(needed.id) }
  }

  var total = cents_spent(catalog.placed), parcels = catalog.placed.size
  for at, seller in catalog.shops {
    if not is_used[at] { continue }
    if cents[at] < seller.minimum.units { return none }
    if wanted.deadline is some(last) and 1 + seller.days > last.day { return none }
    is_free = seller.free_from is some(threshold) and cents[at] >= threshold.units
    total += cents[at] + if is_free { 0 } else { seller.shipping.units }
    parcels += 1
    if wanted.max_parcels is some(cap) and parcels > cap { return none }
  }

  Outcome { left_out, cents: total, parcels }
}
