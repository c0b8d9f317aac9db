// Takes up the kept baskets, which are the others from when she last placed one.
import time { Date }
import ../rules/catalog { Catalog }
import ../rules/order { Line }
import ../rules/placed { KeptLine }
import ../rules/plan { Plan, is_all_or_nothing }
import ../rules/preferences { Preferences }
import ./budget { Budget, full_effort }
import ./cart { Cart }
import ./lineups { lineups }
import ./market { Market }
import ./polish { polish }
import ./search { improve_within, most_shops }

// Returns the plan that has those baskets, less anything that the placed order has made needless.
// Returns none if they won't do, as when a day has passed and one would now be late.
pub fn resume(catalog: Catalog, kept: [KeptLine], wanted: Preferences, today: Date) -> Plan? {
  claim if result is some(plan) { plan.catalog == catalog }

  if kept.is_empty() { return none }
  var lines = List<Line>()
  for one in kept {
    item = try catalog.item(one.item)
    offer = try item.offers.get(one.position)
    lines.push(Line { item, position: one.position, offer, packs: one.packs })
  }

  // If she left out a line, these baskets may have just the other part of its item.
  plan = try Plan.of(catalog, lines.filter(line => is_all_or_nothing(catalog, lines, line.item)))
  if not wanted.are_met_by(plan, today) { return none }

  whole = Market.of(catalog, wanted, today)
  market = whole.limited_to(whole.shops_of(plan))
  var cart = Cart(market)
  for at, need in market.needs {
    id = catalog.items[need.item].id
    cart.set(market, at, need.sources.map(source => plan.packs_of(id, source.position)))
  }

  polish(edit cart, market)
  Plan.of(catalog, cart.lines(market, catalog)) else panic("the search broke a rule")
}

// The kept baskets lack any lines that she left out. This returns the best plan found that has all
// of their items, given the `fresh` plan from a new search.
pub fn build_on(kept_plan: Plan, fresh: Plan, wanted: Preferences, today: Date) -> Plan {
  proved require fresh.catalog == kept_plan.catalog
  claim result.catalog == kept_plan.catalog

  if not fresh.is_better_than(kept_plan) { return kept_plan }
  if fresh.has_items_of(kept_plan) { return fresh }
  improve_keeping_items(kept_plan, wanted, today)
}

// Only tries shops that can supply every item that the plan gets, and always tries the plan's own.
fn improve_keeping_items(plan: Plan, wanted: Preferences, today: Date) -> Plan {
  claim result.catalog == plan.catalog

  whole = Market.of(plan.catalog, wanted, today)
  var candidates =
    lineups(whole, most_shops(whole, plan.catalog, wanted), also: whole.shops_of(plan))
  candidates.retain(lineup => can_supply(whole.limited_to(lineup.shops), plan))

  var budget = Budget.of(full_effort)
  improve_within(plan, whole, candidates, edit budget)
}

fn can_supply(market: Market, plan: Plan) -> Bool {
  met = market.needs.map(need => plan.catalog.items[need.item].id)
  plan.catalog.items.all(
    item => met.has(item.id) or plan.lacks(item.id) or plan.catalog.remainder(item) == 0
  )
}
