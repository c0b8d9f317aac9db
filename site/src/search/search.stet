// Looks for a cheap plan. Nothing in this folder has to be trusted, since `Plan.of` checks its
// answer.
import time { Date }
import ../rules/catalog { Catalog }
import ../rules/plan { Plan }
import ../rules/preferences { Preferences }
import ./assign { Progress }
import ./cart { Cart }
import ./exhaust { exhaust }
import ./goals { explore }
import ./lineups { Lineup, lineups }
import ./market { Market }
import ./polish { polish }

// Forty items from six shops seldom need a third of this.
pub const full_effort = 20_000_000

// A list is small if it has no more than this to choose from.
const small_items = 10
const small_offers = 60

pub fn search(
  catalog: Catalog,
  wanted: Preferences,
  today: Date,
  effort: Int = full_effort,
) -> Plan {
  var patience = 2 * effort
  improve(Plan.buy_nothing(catalog), wanted, today, effort, edit patience)
}

// Starts from a plan that meets the preferences. The better that is, the less has to be tried. With
// `keeps_items`, it only tries shops that can supply every item that this plan gets, and always
// tries the plan's own.
//
// On a small list it first tries everything, for as long as half of `patience` lasts. That's effort
// which several searches can share, since most need very little of it.
pub fn improve(
  take best: Plan,
  wanted: Preferences,
  today: Date,
  effort: Int,
  edit patience: Int,
  keeps_items: Bool = false,
) -> Plan {
  claim result.catalog == old best.catalog

  whole = Market.of(best.catalog, wanted, today)
  room = wanted.max_parcels.map(cap => max(0, cap - best.catalog.placed.size))
  own = if keeps_items { some(whole.shops_of(best)) } else { none }
  var candidates = lineups(whole, room else whole.shops.size, also: own)
  if keeps_items {
    candidates.retain(lineup => can_supply(whole.limited_to(lineup.shops), best))
  }

  if whole.needs.size <= small_items and whole.needs.sum(it => it.sources.size) <= small_offers {
    // Even with no effort, this gets as much of the list as it can, and gives a total to beat.
    _ = try_each(edit best, whole, candidates, 0, explore)
    allowed = patience / 2
    left = try_each(edit best, whole, candidates, allowed, exhaust)
    patience -= allowed - max(0, left)
    if left > 0 { return best }
  }

  _ = try_each(edit best, whole, candidates, effort, explore)
  best
}

fn can_supply(market: Market, plan: Plan) -> Bool {
  met = market.needs.map(need => plan.catalog.items[need.item].id)
  plan.catalog.items.all(
    item => met.has(item.id) or plan.lacks(item.id) or plan.catalog.remainder(item) == 0
  )
}

// Looks for a better plan in each lineup, and returns how much of the effort is left.
fn try_each(
  edit best: Plan,
  whole: Market,
  candidates: [Lineup],
  effort: Int,
  look_in: fn(Market, edit Progress),
) -> Int {
  claim best.catalog == old best.catalog

  catalog = copy best.catalog
  outstanding = catalog.items.count(item => catalog.remainder(item) > 0)
  out_of_reach = outstanding - whole.needs.count(need => need.needed > 0)
  var effort_left = effort
  for lineup in candidates {
    unavailable = out_of_reach + lineup.unmet
    gets_more = unavailable < best.unavailable.size
    if unavailable > best.unavailable.size or (effort_left <= 0 and not gets_more) { break }

    market = whole.limited_to(lineup.shops)
    ceiling = if gets_more { Int.max_value() } else { total_to_beat(best, lineup) }
    var progress = Progress { ceiling, effort: effort_left }
    look_in(market, edit progress)
    effort_left = progress.effort

    var cart = progress.best else continue
    polish(edit cart, market)
    best = Plan.of(catalog, cart.lines(market, catalog)) else panic("the search broke a rule")
  }

  effort_left
}

// The obvious plan, to compare with: each item where it's cheapest, topped up to any minimums.
pub fn cheapest_of_each(catalog: Catalog, wanted: Preferences, today: Date) -> Plan? {
  claim if result is some(plan) { plan.catalog == catalog }

  market = Market.of(catalog, wanted, today)
  var cart = Cart.cheapest_of_each(market)
  if not cart.meet_minimums(market) { return none }
  Plan.of(catalog, cart.lines(market, catalog))
}

// A tie will do, if it takes fewer parcels.
fn total_to_beat(best: Plan, lineup: Lineup) -> Int {
  best.still_to_order().units + if lineup.shops.size < best.orders.size { 1 } else { 0 }
}
