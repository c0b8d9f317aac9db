// A second model of the search, for lists that have too many purchases to try one by one. It tries
// every order that each shop could be sent, and keeps only the cheapest of the purchases that come
// to the same haul. Like the first, it shares no code with the search or the rules.
import random
import ../fixtures { catalog_of, item, january, offer, shop }
import ../rules/catalog { Catalog, Item, Offer, Shop }
import ../rules/money { Money }
import ../rules/placed { Placed }
import ../rules/preferences { Preferences }
import ./brute_force { Outcome, best_of, cents_spent, still_needed, with_placed }

// Returns up to six shops and six items. Most stock is unlimited, and some packs are so cheap that
// it takes dozens to reach a minimum or a threshold.
pub fn roomy_problem(seed: u32) -> (Catalog, Preferences) {
  var dice = random.new(seed), shops = List<Shop>(), items = List<Item>(), wanted = Preferences {}

  // Ids count down, so that one that's mistaken for a position is noticed.
  for at in 0..1 + dice.below(6) {
    var made = shop(9 - at, shipping: Money.units(dice.below(5) * 53), days: dice.below(5))
    if dice.below(4) > 0 { made.free_from = Money.units(dice.below(240)) }
    if dice.below(2) > 0 { made.minimum = Money.units(dice.below(160)) }
    shops.push(made)
  }

  for at in 0..1 + dice.below(6) {
    var offers = List<Offer>()
    for _ in 0..1 + dice.below(4) {
      price = Money.units(dice.below(if dice.below(3) == 0 { 12 } else { 60 }))
      var made = offer(shops[dice.below(shops.size)].id, price, of: 1 + dice.below(4))
      if dice.below(3) == 0 {
        made.stock = dice.below(if dice.below(2) == 0 { 3 } else { 30 })
      }

      offers.push(made)
    }

    items.push(item(7 - at, 1 + dice.below(6), offers))
    if dice.below(8) == 0 { wanted.pins[7 - at] = offers[0].shop }
  }

  if dice.below(3) == 0 { wanted.max_parcels = 1 + dice.below(3) }
  if dice.below(4) == 0 { wanted.deadline = january(1 + dice.below(5)) }
  (catalog_of(shops, items), wanted)
}

// How much has been bought of each item, counting no more than is needed.
type Units = List<Int>

data Haul { units: Units, parcels: Int }

// Returns the best outcomes of any purchase that's made on January 1, and gets the `keeping` items.
pub fn best(catalog: Catalog, wanted: Preferences, keeping: [Int] = []) -> List<Outcome> {
  items = catalog.items
  var cheapest = Map<Haul, Int>()
  cheapest[Haul { units: items.map(_ => 0), parcels: catalog.placed.size }] =
    cents_spent(catalog.placed)
  for seller in catalog.shops {
    if wanted.deadline is some(last) and 1 + seller.days > last.day { continue }
    orders = orders_at(seller, items, wanted)
    for haul, spent in copy cheapest {
      if wanted.max_parcels is some(cap) and haul.parcels >= cap { continue }
      for more, cents in orders {
        units = List.filled_by(items.size, at => min(items[at].needed, haul.units[at] + more[at]))
        keep_least(edit cheapest, Haul { units, parcels: haul.parcels + 1 }, spent + cents)
      }
    }
  }

  var outcomes = List<Outcome>()
  for haul, cents in cheapest {
    left_out = left_out_by(haul.units, items, catalog.placed) else continue
    outcomes.push(Outcome { left_out, cents, parcels: haul.parcels })
  }

  best_of(outcomes.filter(it => not it.left_out.any(id => keeping.has(id))))
}

fn keep_least<K: Key + Copy>(edit least: Map<K, Int>, take what: K, cents: Int) {
  edit known = least.get_or_insert(what, cents)
  known = min(known, cents)
}

// Returns none if only part of an item is bought.
fn left_out_by(units: Units, items: [Item], placed: [Placed]) -> List<Int>? {
  var left_out = List<Int>()
  for at, listed in items {
    short = still_needed(listed, placed)
    if 0 < units[at] < short { return none }
    if units[at] < short { left_out.push(listed.id) }
  }

  left_out
}

// Returns all that one order from this shop can bring, and the least that each costs with shipping.
fn orders_at(seller: Shop, items: [Item], wanted: Preferences) -> Map<Units, Int> {
  var orders = Map<Units, Int>()
  for (units, goods) in baskets_at(seller, items, wanted) {
    if units.sum() == 0 or goods < seller.minimum.units { continue }
    is_free = seller.free_from is some(threshold) and goods >= threshold.units
    keep_least(edit orders, units, goods + if is_free { 0 } else { seller.shipping.units })
  }

  orders
}

// Returns each basket's units and the cents of its goods. Packs are added until the stock runs out,
// or until one more could help with neither the item, nor the minimum, nor the shipping.
fn baskets_at(seller: Shop, items: [Item], wanted: Preferences) -> Set<(Units, Int)> {
  enough_goods = max(seller.minimum.units, seller.free_from?.units else 0)
  var baskets = Set<(Units, Int)>()
  baskets.add((items.map(_ => 0), 0))
  for at, listed in items {
    if wanted.pins.get(listed.id) is some(trusted) and trusted != seller.id { continue }
    for sold in listed.offers.filter(it => it.shop == seller.id) {
      for basket in copy baskets {
        var units = copy basket.0, goods = basket.1, packs = 0
        while packs != sold.stock {
          if units[at] == listed.needed and (goods >= enough_goods or sold.price == 0) { break }
          packs += 1
          units[at] = min(listed.needed, units[at] + sold.pack_size)
          goods += sold.price.units
          baskets.add((units, goods))
        }
      }
    }
  }

  baskets
}

test "on small lists, the two models agree" (seed: u32) {
  set_time_limit(120s)
  (catalog, wanted) = brute_force.small_problem(seed)
  for list in [catalog, with_placed(catalog, seed)] {
    expect best(list, wanted) == brute_force.best(list, wanted)
  }
}
