// A third model of the search, for larger needs. For each choice of how every shop is used, it
// tries every count of every offer, and gives up only on a purchase that plainly can't be the
// cheapest. Like the others, it shares no code with the search or the rules.
import ../rules/catalog { Item, Offer, Shop }
import ../rules/placed { Placed }
import ../rules/preferences { Preferences }
import ./outcomes { still_needed }

// How a shop is used: the goods that it has to be sent, and its shipping. None is for no order.
data Terms { goods: Int, shipping: Int }

fn terms_at(seller: Shop, wanted: Preferences) -> List<Terms?> {
  var all: List<Terms?> = [none]
  if wanted.deadline is some(last) and 1 + seller.days > last.day { return all }
  all.push(Terms { goods: seller.minimum.units, shipping: seller.shipping.units })
  if seller.free_from is some(threshold) {
    all.push(Terms { goods: max(threshold, seller.minimum).units, shipping: 0 })
  }

  all
}

// Returns the least that the rest of these items can cost from three shops on January 1, if that's
// under `ceiling` cents.
pub fn cheapest(
  shops: [Shop],
  items: [Item],
  wanted: Preferences,
  ceiling: Int,
  placed: [Placed] = [],
) -> Int? {
  var least = ceiling
  for first in terms_at(shops[0], wanted) {
    for second in terms_at(shops[1], wanted) {
      for third in terms_at(shops[2], wanted) {
        terms = [first, second, third]
        parcels = terms.count(it => it is not none)
        if parcels > 0 and wanted.max_parcels is some(cap) and placed.size + parcels > cap {
          continue
        }

        var model = Model { steps: steps_for(items, terms, wanted, placed), least }
        shipping = terms.sum(it => it?.shipping else 0)
        lacks = [0, 1, 2].map(seller => round_up(terms[seller]?.goods else 0, seller, items))
        model.buy(0, 0, [lacks[0], lacks[1], lacks[2]], shipping)
        least = model.least
      }
    }
  }

  if least < ceiling { least } else { none }
}

// A shop whose prices are all in quarters can't be sent 10.10 of goods without being sent 10.25.
fn round_up(cents: Int, seller: Int, items: [Item]) -> Int {
  var coin = 0
  for sold in items.flat_map(it => it.offers) {
    if sold.shop == seller { coin = coin.gcd(sold.price.units) }
  }

  if coin == 0 { cents } else { cents.ceil_div(coin) * coin }
}

// Each item's offers follow a step that starts it, and one more of those ends the list.
type Step = start(needed: Int) | choose(Offer)

fn steps_for(items: [Item], terms: [Terms?], wanted: Preferences, placed: [Placed]) -> List<Step> {
  var steps = List<Step>()
  for listed in items.sorted_by(it => -it.offers.sum(sold => sold.price.units)) {
    steps.push(:start(still_needed(listed, placed)))
    for sold in listed.offers {
      if wanted.pins.get(listed.id) is some(trusted) and trusted != sold.shop { continue }
      if terms[sold.shop] is not none { steps.push(:choose(sold)) }
    }
  }

  steps + [Step.start(0)]
}

pub const impossible = 1_000_000_000

type Model {
  steps: List<Step>,
  least: Int,
  reached_for: Map<(Int, Int, [Int; 3]), Int> = Map(),
  plain_costs: Map<(Int, Int, Int), Int> = Map(),
}

// `units` of the item in hand are still needed, and each shop still `lacks` some goods.
fn Model.buy(edit self, at: Int, units: Int, lacks: [Int; 3], cents: Int) {
  for set in 0..8 {
    lacked = [0, 1, 2].sum(seller => ((set >> seller) & 1) * lacks[seller])
    if cents + lacked + @plain_cost(at, units, set) >= @least { return }
  }

  if @reached_for.get((at, units, lacks)) is some(earlier) and earlier <= cents { return }
  @reached_for[(at, units, lacks)] = cents

  match copy @steps.get(at) {
    none => if lacks.sum() == 0 { @least = cents }
    some(:start(needed)) => if units == 0 { @buy(at + 1, needed, lacks, cents) }
    some(:choose(sold)) => {
      var packs = 0, left = units, after = lacks
      loop {
        @buy(at + 1, left, after, cents + packs * sold.price.units)
        if packs == sold.stock or (left == 0 and (after[sold.shop] == 0 or sold.price == 0)) {
          break
        }

        packs += 1
        left = max(0, left - sold.pack_size)
        after[sold.shop] = max(0, after[sold.shop] - sold.price.units)
      }
    }
  }
}

// Returns the least that the rest of the list costs outside a `set` of shops, which has a bit for
// each.
fn Model.plain_cost(edit self, at: Int, units: Int, set: Int) -> Int {
  if @plain_costs.get((at, units, set)) is some(known) { return known }
  least = match copy @steps.get(at) {
    none => 0
    some(:start(needed)) => if units == 0 { @plain_cost(at + 1, needed, set) } else { impossible }
    some(:choose(sold)) => {
      price = if (set >> sold.shop) & 1 == 1 { 0 } else { sold.price.units }
      var best = impossible
      for packs in 0..=min(units.ceil_div(sold.pack_size), sold.stock else units) {
        rest = @plain_cost(at + 1, max(0, units - packs * sold.pack_size), set)
        best = min(best, packs * price + rest)
      }

      best
    }
  }

  @plain_costs[(at, units, set)] = least
  least
}
