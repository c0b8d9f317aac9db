// A second model of the search, for lists that have too many purchases to try one by one. It tries
// every order that each shop could be sent, and keeps only the cheapest of the purchases that come
// to the same haul. Like the first, it shares no code with the search or the rules.
import ../rules/catalog { Catalog, Item, Shop }
import ../rules/placed { Placed }
import ../rules/preferences { Preferences }
import ./outcomes { Outcome, best_of, cents_spent, still_needed }

// How much has been bought of each item, counting no more than is needed.
type Units = List<Int>

data Haul { units: Units, parcels: Int }

// Returns the best outcomes of any purchase that's made on January 1, and gets the `keeping` items.
pub fn best(catalog: Catalog, wanted: Preferences, keeping: [Int] = []) -> List<Outcome> {
  items = catalog.items
  var cheapest = Map<Haul, Int>()
  cheapest[Haul { units: items.map(_ => 0), parcels: catalog.placed.size }] =
    cents_spent(catalog.placed)
  for seller in catalog.shops {
    if wanted.deadline is some(last) and 1 + seller.days > last.day { continue }
    orders = orders_at(seller, items, wanted)
    for haul, spent in copy cheapest {
      if wanted.max_parcels is some(cap) and haul.parcels >= cap { continue }
      for more, cents in orders {
        units = List.filled_by(items.size, at => min(items[at].needed, haul.units[at] + more[at]))
        keep_least(edit cheapest, Haul { units, parcels: haul.parcels + 1 }, spent + cents)
      }
    }
  }

  var outcomes = List<Outcome>()
  for haul, cents in cheapest {
    left_out = left_out_by(haul.units, items, catalog.placed) else continue
    outcomes.push(Outcome { left_out, cents, parcels: haul.parcels })
  }

  best_of(outcomes.filter(it => not it.left_out.any(id => keeping.has(id))))
}

fn keep_least<K: Key + Copy>(edit least: Map<K, Int>, take what: K, cents: Int) {
  edit known = least.get_or_insert(what, cents)
  known = min(known, cents)
}

// Returns none if only part of an item is bought.
fn left_out_by(units: Units, items: [Item], placed: [Placed]) -> List<Int>? {
  var left_out = List<Int>()
  for at, listed in items {
    short = still_needed(listed, placed)
    if 0 < units[at] < short { return none }
    if units[at] < short { left_out.push(listed.id) }
  }

  left_out
}

// Returns all that one order from this shop can bring, and the least that each costs with shipping.
fn orders_at(seller: Shop, items: [Item], wanted: Preferences) -> Map<Units, Int> {
  var orders = Map<Units, Int>()
  for (units, goods) in baskets_at(seller, items, wanted) {
    if units.sum() == 0 or goods < seller.minimum.units { continue }
    is_free = seller.free_from is some(threshold) and goods >= threshold.units
    keep_least(edit orders, units, goods + if is_free { 0 } else { seller.shipping.units })
  }

  orders
}

// Returns each basket's units and the cents of its goods. Packs are added until the stock runs out,
// or until one more could help with neither the item, nor the minimum, nor the shipping.
fn baskets_at(seller: Shop, items: [Item], wanted: Preferences) -> Set<(Units, Int)> {
  enough_goods = max(seller.minimum.units, seller.free_from?.units else 0)
  var baskets = Set<(Units, Int)>()
  baskets.add((items.map(_ => 0), 0))
  for at, listed in items {
    if wanted.pins.get(listed.id) is some(trusted) and trusted != seller.id { continue }
    for sold in listed.offers.filter(it => it.shop == seller.id) {
      for basket in copy baskets {
        var units = copy basket.0, goods = basket.1, packs = 0
        while packs != sold.stock {
          if units[at] == listed.needed and (goods >= enough_goods or sold.price == 0) { break }
          packs += 1
          units[at] = min(listed.needed, units[at] + sold.pack_size)
          goods += sold.price.units
          baskets.add((units, goods))
        }
      }
    }
  }

  baskets
}
