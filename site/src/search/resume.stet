// Takes up the baskets that were left when she placed one.
import time { Date }
import ../rules/catalog { Catalog }
import ../rules/order { Line }
import ../rules/placed { KeptLine }
import ../rules/plan { Plan }
import ../rules/preferences { Preferences }
import ./cart { Cart }
import ./market { Market }
import ./polish { polish }

// Returns the plan that has those baskets, less anything that the placed order has made needless.
// Returns none if they won't do, as when a day has passed and one would now be late.
pub fn resume(catalog: Catalog, kept: [KeptLine], wanted: Preferences, today: Date) -> Plan? {
  claim if result is some(plan) { plan.catalog == catalog }

  if kept.is_empty() { return none }
  var lines = List<Line>()
  for one in kept {
    item = try catalog.item(one.item)
    offer = try item.offers.get(one.position)
    lines.push(Line { item, position: one.position, offer, packs: one.packs })
  }

  plan = try Plan.of(catalog, lines)
  if not wanted.are_met_by(plan, today) { return none }

  whole = Market.of(catalog, wanted, today)
  used = whole.positions().filter(at => plan.orders.any(order => order.shop == whole.shops[at]))
  market = whole.limited_to(used)
  var cart = Cart(market)
  for at, need in market.needs {
    id = catalog.items[need.item].id
    cart.set(market, at, need.sources.map(source => plan.packs_of(id, source.position)))
  }

  polish(edit cart, market)
  Plan.of(catalog, cart.lines(market, catalog)) else panic("the search broke a rule")
}
