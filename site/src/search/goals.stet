// Decides, for each shop in a market, whether to pay for shipping or to reach for free shipping.
import ../rules/catalog { Shop }
import ../rules/order { shipping_for }
import ./assign { Progress, assign }
import ./bound { Bound, Goal, may_beat, rounds, tighten }
import ./cart { Cart }
import ./market { Market }
import ./ways { Way, ways_to_meet }

type Explorer { market: Market, ways: List<List<Way>> }

// Looks for carts that order from all of the market's shops.
pub fn explore(market: Market, edit progress: Progress) {
  progress.effort -= 200 * market.needs.size
  var plain = Cart.cheapest_of_each(market)
  if plain.cents_at.sum() >= progress.ceiling or not plain.meet_minimums(market) { return }
  progress.consider(plain, market)

  explorer = Explorer {
    market,
    ways: market.needs.map(need => ways_to_meet(need, market.shops.size)),
  }

  // Until a shop is decided, it's given the best of both: its minimum, and no shipping.
  undecided = market.shops.map(shop => Goal { target: shop.minimum.units, fee: 0 })
  bound = explorer.bound_for(undecided, market.shops.map(_ => 0.0), edit progress)
  explorer.decide(0, undecided, bound, edit progress)
}

fn Explorer.decide(self, shop: Int, goals: [Goal], bound: Bound, edit progress: Progress) {
  if progress.effort <= 0 or not may_beat(bound.cents, progress.ceiling) { return }
  if shop == goals.size { return assign(@market, @ways, goals, bound, edit progress) }

  var branches = List<(List<Goal>, Bound)>()
  for goal in goals_at(@market.shops[shop]) {
    var decided: List<Goal> = goals
    decided[shop] = goal
    branches.push((decided, @bound_for(decided, bound.discounts, edit progress)))
  }

  branches.sort_by(branch => branch.1.cents)
  for (decided, tighter) in branches { @decide(shop + 1, decided, tighter, edit progress) }
}

fn Explorer.bound_for(self, goals: [Goal], start: [F64], edit progress: Progress) -> Bound {
  progress.effort -= rounds * @ways.sum(choices => choices.size)
  tighten(@ways, goals, start, progress.ceiling)
}

pub fn goals_at(shop: Shop) -> List<Goal> {
  least = Goal { target: shop.minimum.units, fee: shipping_for(shop, shop.minimum).units }
  if shop.free_from is some(threshold) and least.fee > 0 {
    return [least, Goal { target: threshold.units, fee: 0 }]
  }

  [least]
}
