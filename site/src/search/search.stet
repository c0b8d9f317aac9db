// Looks for a cheap plan. Nothing in this folder has to be trusted, since `Plan.of` checks its
// answer.
import time { Date }
import ../rules/catalog { Catalog }
import ../rules/plan { Plan }
import ../rules/preferences { Preferences }
import ./assign { Progress }
import ./budget { Budget, full_effort }
import ./cart { Cart }
import ./exhaust { exhaust }
import ./goals { explore }
import ./lineups { Lineup, lineups }
import ./market { Market }
import ./polish { polish }

// A list is small if it has no more than this to choose from.
const small_items = 10
const small_offers = 60

pub fn search(
  catalog: Catalog,
  wanted: Preferences,
  today: Date,
  effort: Int = full_effort,
) -> Plan {
  var budget = Budget.of(effort)
  improve(Plan.buy_nothing(catalog), wanted, today, edit budget)
}

// Starts from a plan that meets the preferences. The better that is, the less has to be tried.
pub fn improve(take best: Plan, wanted: Preferences, today: Date, edit budget: Budget) -> Plan {
  claim result.catalog == old best.catalog

  whole = Market.of(best.catalog, wanted, today)
  candidates = lineups(whole, most_shops(whole, best.catalog, wanted))
  improve_within(best, whole, candidates, edit budget)
}

// Placed orders count toward her cap.
internal fn most_shops(whole: Market, catalog: Catalog, wanted: Preferences) -> Int {
  cap = wanted.max_parcels else return whole.shops.size
  max(0, cap - catalog.placed.size)
}

// Tries just these sets of shops, and leaves in `budget` what it doesn't spend.
internal fn improve_within(
  take best: Plan,
  whole: Market,
  candidates: [Lineup],
  edit budget: Budget,
) -> Plan {
  claim result.catalog == old best.catalog

  if whole.needs.size <= small_items and whole.needs.sum(it => it.sources.size) <= small_offers {
    // Even with no effort, this gets as much of the list as it can, and gives a total to beat.
    _ = try_each(edit best, whole, candidates, 0, explore)
    budget.to_exhaust = try_each(edit best, whole, candidates, budget.to_exhaust, exhaust)

    // With effort to spare, it has tried everything.
    if budget.to_exhaust > 0 { return best }
  }

  budget.to_explore = try_each(edit best, whole, candidates, budget.to_explore, explore)
  best
}

// Looks for a better plan in each lineup, and returns how much of the effort is left.
fn try_each(
  edit best: Plan,
  whole: Market,
  candidates: [Lineup],
  effort: Int,
  look_in: fn(Market, edit Progress),
) -> Int {
  claim best.catalog == old best.catalog

  catalog = copy best.catalog
  outstanding = catalog.items.count(item => catalog.remainder(item) > 0)
  out_of_reach = outstanding - whole.needs.count(need => need.needed > 0)
  var effort_left = effort
  for lineup in candidates {
    unavailable = out_of_reach + lineup.unmet
    gets_more = unavailable < best.unavailable.size
    if unavailable > best.unavailable.size or (effort_left <= 0 and not gets_more) { break }

    market = whole.limited_to(lineup.shops)
    ceiling = if gets_more { Int.max_value() } else { total_to_beat(best, lineup) }
    var progress = Progress { ceiling, effort: effort_left }
    look_in(market, edit progress)
    effort_left = progress.effort

    var cart = progress.best else continue
    polish(edit cart, market)
    best = Plan.of(catalog, cart.lines(market, catalog)) else panic("the search broke a rule")
  }

  max(0, effort_left)
}

// The obvious plan, to compare with: each item where it's cheapest, topped up to any minimums.
pub fn cheapest_of_each(catalog: Catalog, wanted: Preferences, today: Date) -> Plan? {
  claim if result is some(plan) { plan.catalog == catalog }

  market = Market.of(catalog, wanted, today)
  var cart = Cart.cheapest_of_each(market)
  if not cart.meet_minimums(market) { return none }
  Plan.of(catalog, cart.lines(market, catalog))
}

// A tie will do, if it takes fewer parcels.
fn total_to_beat(best: Plan, lineup: Lineup) -> Int {
  best.still_to_order().units + if lineup.shops.size < best.orders.size { 1 } else { 0 }
}
