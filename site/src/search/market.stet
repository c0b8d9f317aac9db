// The catalog as the search sees it: only what can be used, in cents, with positions for ids.
import time { Date }
import ../rules/catalog { Catalog, Item, Offer, Shop }
import ../rules/placed { plenty }
import ../rules/plan { Plan }
import ../rules/preferences { Preferences }
import ./packs { Mix, Pack, cheapest_mix }

// An offer. `shop` is a position in the market's shops, and `position` in the item's offers.
pub data Source { shop: Size, position: Size, pack: Pack }

// An item. `item` is its position in the catalog, and `needed` is what's still to be ordered. If
// that's 0, it's only here as padding.
pub data Need { item: Size, needed: Int, sources: List<Source> }

// Every need here can be met in full from these shops.
pub data Market { shops: List<Shop>, needs: List<Need> }

// Leaves out shops that are too slow or whose minimum is out of reach, offers that a pin rules
// out, and items that the rest can't supply.
pub fn Market.of(catalog: Catalog, wanted: Preferences, today: Date) -> Market {
  shops = catalog.shops.filter(shop => wanted.is_in_time(shop, today))
  var market = Market { shops, needs: [] }
  for at, item in catalog.items {
    need = Need {
      item: at,
      needed: catalog.remainder(item),
      sources: sources_of(item, shops, wanted),
    }

    if need.can_be_met() { market.needs.push(need) }
  }

  // Losing a shop can lose an item, which can put another shop's minimum out of reach.
  loop {
    usable = market.positions().filter(shop => market.can_reach_minimum(shop))
    if usable.size == market.shops.size { return market }
    market = market.limited_to(usable)
  }
}

fn sources_of(item: Item, shops: [Shop], wanted: Preferences) -> List<Source> {
  var sources = List<Source>()
  for position, offer in item.offers {
    shop = shops.find_where(it => it.id == offer.shop) else continue
    if offer.stock == 0 or not wanted.pins_allow(item.id, offer.shop) { continue }
    sources.push(Source { shop, position, pack: pack_of(offer) })
  }

  sources
}

pub fn pack_of(offer: Offer) -> Pack {
  Pack { size: offer.pack_size, cents: offer.price.units, stock: offer.stock else plenty }
}

pub fn Need.packs(self) -> List<Pack> { @sources.map(source => source.pack) }

pub fn Need.cheapest(self) -> Mix {
  cheapest_mix(@packs(), @needed) else panic("a market's needs can be met")
}

// `counts` has the packs taken from each source.
pub fn Need.units_in(self, counts: [Int]) -> Int {
  var units = 0
  for at, source in @sources { units += counts[at] * source.pack.size }
  units
}

fn Need.can_be_met(self) -> Bool {
  not @sources.is_empty()
    and @sources.sum(source => min(@needed, source.pack.size * source.pack.stock)) >= @needed
}

pub fn Market.positions(self) -> List<Int> { List.filled_by(@shops.size, at => at) }

// Returns the positions of the shops that the plan orders from.
pub fn Market.shops_of(self, plan: Plan) -> List<Int> {
  @positions().filter(at => plan.orders.any(order => order.shop == @shops[at]))
}

fn Market.can_reach_minimum(self, shop: Int) -> Bool {
  minimum = @shops[shop].minimum.units
  on_sale = @needs.flat_map(need => need.sources.filter(source => source.shop == shop))
  on_sale.sum(source => min(minimum, source.pack.cents * source.pack.stock)) >= minimum
}

// Returns the market that has only the shops at these positions.
pub fn Market.limited_to(self, lineup: [Int]) -> Market {
  needs = @needs.map(need => {
    sources = need.sources.filter_map(source => some(Source {
      ..source,
      shop: try lineup.find(source.shop),
    }))

    Need { ..need, sources }
  })

  Market { shops: lineup.map(at => @shops[at]), needs: needs.filter(need => need.can_be_met()) }
}
