// Looks for a cheap plan. Nothing in this folder has to be trusted, since `Plan.of` checks its
// answer.
import time { Date }
import ../rules/catalog { Catalog }
import ../rules/plan { Plan }
import ../rules/preferences { Preferences }
import ./cart { Cart }
import ./lineups { lineups }
import ./market { Market }

pub fn search(catalog: Catalog, wanted: Preferences, today: Date) -> Plan {
  whole = Market.of(catalog, wanted, today)
  var best = Plan.buy_nothing(catalog)
  for lineup in lineups(whole, wanted.max_parcels else whole.shops.size) {
    market = whole.limited_to(lineup.shops)
    var cart = Cart.cheapest_of_each(market)
    if not cart.meet_minimums(market) { continue }
    plan = Plan.of(catalog, cart.lines(market, catalog)) else panic("the search broke a rule")
    if plan.is_better_than(best) { best = plan }
  }

  best
}
