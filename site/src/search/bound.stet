// A lower bound on the cost of giving every shop's basket a certain size, by Lagrangian relaxation.
//
// Pretend that each shop takes some fraction off its prices, and is paid that same fraction of its
// target in advance. A basket that reaches its target is then no dearer than it really is. So
// buying each item where it now looks cheapest costs no more than any real answer, whatever the
// discounts are. Good discounts make that bound tight, and show which items are worth moving.
import ./ways { Way }

pub const rounds = 40

// A basket has to hold `target` cents of goods, and then pays `fee` for shipping.
pub data Goal { target: Int, fee: Int }

// Floats are safe here, since a bound only steers the search, and is never shown as a total.
pub data Bound { cents: F64, discounts: List<F64> }

// Whether a total of at least `bound` may be under `ceiling`, with room for rounding.
pub fn may_beat(bound: F64, ceiling: Int) -> Bool { bound < F64(ceiling) - 0.9 }

pub fn discounted(way: Way, discounts: [F64]) -> F64 {
  var cents = 0.0
  for share in way.shares { cents += F64(share.cents) * (1.0 - discounts[share.shop]) }
  cents
}

// Improves on the discounts in `start`, and stops early if `ceiling` is shown to be unbeatable.
pub fn tighten(ways: [List<Way>], goals: [Goal], start: [F64], ceiling: Int) -> Bound {
  var best = Bound { cents: -1.0, discounts: start }, pace = 1.0
  var discounts: List<F64> = start
  for _ in 0..rounds {
    (cents, gaps) = relax(ways, goals, discounts)
    if cents > best.cents { best = Bound { cents, discounts } } else { pace *= 0.8 }

    steepness = gaps.sum(gap => gap * gap)
    if steepness == 0.0 or not may_beat(cents, ceiling) { break }
    step = pace * (F64(ceiling) - cents) / steepness
    for shop, gap in gaps {
      discounts[shop] = (discounts[shop] + step * gap).clamp(0.0, 1.0)
    }
  }

  best
}

// Returns the bound at these discounts, and how far each basket falls short of its target. A gap
// is zero if the shop's discount can move no further to close it.
fn relax(ways: [List<Way>], goals: [Goal], discounts: [F64]) -> (F64, List<F64>) {
  var cents = 0.0, gaps = goals.map(goal => F64(goal.target))
  for choices in ways {
    way = choices.min_by(it => discounted(it, discounts)) else panic("every need has a way")
    cents += discounted(way, discounts)
    for share in way.shares { gaps[share.shop] -= F64(share.cents) }
  }

  for shop, goal in goals {
    cents += F64(goal.fee) + discounts[shop] * F64(goal.target)
    if discounts[shop] == (if gaps[shop] < 0.0 { 0.0 } else { 1.0 }) { gaps[shop] = 0.0 }
  }

  (cents, gaps)
}
