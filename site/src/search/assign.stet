// Picks a way to buy each item, so that every basket meets its goal, by branch and bound.
import ./bound { Bound, Goal, discounted, may_beat }
import ./cart { Cart }
import ./market { Market }
import ./ways { Way }

// No one set of goals may use up more of the search's effort than this.
const max_effort = 1_500_000

// This limits the recursion. On a longer list, the clearest choices are made outright.
const max_open_choices = 200

// The best cart so far, the total in cents that the next has to be under, and how much effort is
// left.
pub data Progress { best: Cart? = none, ceiling: Int, effort: Int }

pub fn Progress.consider(edit self, cart: Cart, market: Market) {
  if cart.total(market) is some(total) and total < @ceiling {
    @best = cart
    @ceiling = total
  }
}

// `regret` is how much taking this way raises the bound.
data Option { way: Way, regret: F64 }

// The options for one need, least regret first.
data Choice { need: Size, options: List<Option> }

// `reach[depth]` has the most that the choices from that depth on can add to each basket.
type Walk {
  market: Market,
  goals: List<Goal>,
  discounts: List<F64>,
  choices: List<Choice>,
  reach: List<List<Int>>,
  stop_at: Int,
}

pub fn assign(
  market: Market,
  ways: [List<Way>],
  goals: [Goal],
  bound: Bound,
  edit progress: Progress,
) {
  // The closest calls go last, where backtracking gets to them soonest.
  ceiling = progress.ceiling
  all = List
    .filled_by(ways.size, need => choice_for(need, ways[need], bound, ceiling))
    .sorted_by(choice => -(choice.options.get(1)?.regret else F64(ceiling)))
  settled = max(all.count(choice => choice.options.size == 1), all.size - max_open_choices)

  var cart = Cart(market)
  for choice in all[..settled] { cart.set(market, choice.need, choice.options[0].way.counts) }

  choices = all[settled..]
  reach = reach_of(choices, goals.size)
  stop_at = progress.effort - max_effort
  walk = Walk { market, goals, discounts: bound.discounts, choices, reach, stop_at }
  walk.descend(0, bound.cents, edit cart, edit progress)
}

fn choice_for(need: Size, ways: [Way], bound: Bound, ceiling: Int) -> Choice {
  var options = ways.map(way => Option { way, regret: discounted(way, bound.discounts) })
  options.sort_by(option => option.regret)
  least = options[0].regret
  for edit option in options { option.regret -= least }
  options.retain(option => option.regret == 0.0 or may_beat(bound.cents + option.regret, ceiling))
  Choice { need, options }
}

fn reach_of(choices: [Choice], shop_count: Int) -> List<List<Int>> {
  var reach = List.filled(choices.size + 1, List.filled(shop_count, 0))
  for depth, choice in reverse choices {
    for shop in 0..shop_count {
      most = choice.options.map(option => option.way.cents_at(shop)).max() else 0
      reach[depth][shop] = reach[depth + 1][shop] + most
    }
  }

  reach
}

fn Walk.descend(self, depth: Int, bound: F64, edit cart: Cart, edit progress: Progress) {
  progress.effort -= @goals.size
  if not may_beat(bound + @misfit(depth, cart), progress.ceiling) { return }
  choice = @choices.get(depth) else return @finish(cart, edit progress)

  for option in choice.options {
    if progress.effort < @stop_at or not may_beat(bound + option.regret, progress.ceiling) {
      return
    }

    cart.set(@market, choice.need, option.way.counts)
    @descend(depth + 1, bound + option.regret, edit cart, edit progress)
    cart.clear(@market, choice.need)
  }
}

// The bound takes each basket to land right on its target. This is what it leaves out for those
// that are already over, and for those that will have to be topped up.
fn Walk.misfit(self, depth: Int, cart: Cart) -> F64 {
  var cents = 0.0
  for shop, goal in @goals {
    over = cart.cents_at[shop] - goal.target
    short = -over - @reach[depth][shop]
    if over > 0 { cents += F64(over) * @discounts[shop] }
    if short > 0 { cents += F64(short) * (1.0 - @discounts[shop]) }
  }

  cents
}

// Fills the baskets that are still short with spare packs.
fn Walk.finish(self, take cart: Cart, edit progress: Progress) {
  progress.effort -= 50 * @market.needs.size
  for shop, goal in @goals {
    if not cart.top_up(@market, shop, goal.target) { return }
  }

  progress.consider(cart, @market)
}
