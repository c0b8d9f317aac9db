// Tries every count of every offer, by branch and bound. That's too slow for a long list, but on a
// small one it finds the splits that ways.stet leaves out. If any effort is left at the end, then
// no cart that orders from all of the market's shops is under the ceiling.
import ./assign { Progress }
import ./bound { Goal, may_beat, rounds, tighten }
import ./cart { Cart }
import ./floor { Floor, Step, steps_of }
import ./goals { goals_at }
import ./market { Market }
import ./ways { Way, ways_to_meet }

// `least_goods` is what the list costs before shipping. `ways` only serve to find good discounts.
type Exhauster { market: Market, least_goods: Int, ways: List<List<Way>>, steps: List<Step> }

pub fn exhaust(market: Market, edit progress: Progress) {
  progress.effort -= 200 * market.needs.size
  least_goods = Cart.cheapest_of_each(market).cents_at.sum()
  if least_goods >= progress.ceiling { return }

  ways = market.needs.map(need => ways_to_meet(need, market.shops.size))
  progress.effort -= 200 * ways.sum(choices => choices.size)
  exhauster = Exhauster { market, least_goods, ways, steps: steps_of(market) }
  exhauster.decide([], edit progress)
}

// `goals` has those of the first shops.
fn Exhauster.decide(self, goals: [Goal], edit progress: Progress) {
  progress.effort -= 10
  least = max(@least_goods, goals.sum(goal => goal.target)) + goals.sum(goal => goal.fee)
  if progress.effort <= 0 or least >= progress.ceiling { return }

  shop = @market.shops.get(goals.size) else return @meet(goals, edit progress)
  for goal in goals_at(shop) { @decide(goals + [goal], edit progress) }
}

fn Exhauster.meet(self, goals: [Goal], edit progress: Progress) {
  best = tighten(@ways, goals, goals.map(_ => 0.0), progress.ceiling)
  all_discounts = variations_of(best.discounts)

  // The floors are paid for first, since a need in the thousands makes them large.
  progress.effort -= rounds * @ways.sum(choices => choices.size)
  progress.effort -= 3 * all_discounts.size * @steps.sum(step => step.needed)
  if progress.effort <= 0 { return }

  floors = all_discounts.map(discounts => Floor(@steps, discounts))
  var walk = Walk { market: @market, steps: @steps, floors, counts: Cart(@market).counts }
  start = Place { step: 0, units: 0, gaps: goals.map(goal => goal.target) }
  walk.descend(start, goals.sum(goal => goal.fee), edit progress)
}

// The best discounts at the start stop being so as a basket fills up or falls behind.
fn variations_of(best: [F64]) -> List<List<F64>> {
  var all: List<List<F64>> = [best]
  for extreme in [0.0, 1.0] {
    all.push(best.map(_ => extreme))
    for shop in 0..best.size {
      varied = List.filled_by(best.size, at => if at == shop { extreme } else { best[at] })
      if not all.has(varied) { all.push(varied) }
    }
  }

  all
}

// All that the steps before this one leave to do: the units of the item in hand, and the cents that
// each basket is short of its target.
data Place { step: Int, units: Int, gaps: List<Int> }

// `reached_for` has the least that each place has been reached for. Where prices tie, very many
// purchases lead to the same one.
type Walk {
  market: Market,
  steps: List<Step>,
  floors: List<Floor>,
  counts: List<List<Int>>,
  reached_for: Map<Place, Int> = Map(),
}

// A count of packs, and the least that the whole cart can come to with it.
data Option { packs: Int, next: Place, bound: F64 }

fn Walk.descend(edit self, place: Place, cents: Int, edit progress: Progress) {
  step = copy @steps.get(place.step) else return @finish(edit progress)
  if @reached_for.get(place) is some(earlier) and earlier <= cents { return }
  @reached_for[place] = cents

  for option in @options_at(place, cents, edit progress) {
    if progress.effort <= 0 or not may_beat(option.bound, progress.ceiling) { return }
    @counts[step.need][step.source] = option.packs
    @descend(option.next, cents + option.packs * step.pack.cents, edit progress)
  }
}

// Returns the counts that may beat the ceiling, likeliest first. They go up to where one more pack
// would help neither the item nor the basket.
fn Walk.options_at(self, place: Place, cents: Int, edit progress: Progress) -> List<Option> {
  step = @steps[place.step]
  (pack, gap) = (step.pack, place.gaps[step.shop])
  units = if step.is_first { step.needed } else { place.units }
  for_basket = if pack.cents == 0 { 0 } else { gap.ceil_div(pack.cents) }
  most = min(pack.stock, max(units.ceil_div(pack.size), for_basket))
  progress.effort -= 100 + most * (@floors.size + 5)
  if progress.effort <= 0 { return [] }

  var options = List<Option>(), gaps = copy place.gaps
  for packs in 0..=most {
    gaps[step.shop] = max(0, gap - packs * pack.cents).ceil_div(step.grain) * step.grain
    if gaps[step.shop] > step.reach { continue }

    left = max(0, units - packs * pack.size)
    var rest = 0.0
    for floor in @floors { rest = max(rest, floor.after(place.step, left, gaps)) }
    bound = F64(cents + packs * pack.cents) + rest
    if not may_beat(bound, progress.ceiling) { continue }
    next = Place { step: place.step + 1, units: left, gaps: copy gaps }
    options.push(Option { packs, next, bound })
  }

  options.sort_by(option => option.bound)
  options
}

fn Walk.finish(self, edit progress: Progress) {
  progress.effort -= 50 * @market.needs.size
  var cart = Cart(@market)
  for need, counts in @counts { cart.set(@market, need, counts) }
  progress.consider(cart, @market)
}
