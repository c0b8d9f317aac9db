// A lower bound on what's left to pay, partway through a list. It's the bound in bound.stet, worked
// out in advance for each offer and each number of units, so that it leaves out no way to buy.
import ./market { Market }
import ./packs { Pack }

const impossible = 1e30

// One offer to decide on. `is_first` and `is_last` give its place among its item's offers. The
// shop's later offers can add at most `reach` cents to its basket, in multiples of `grain`.
pub data Step {
  need: Size,
  needed: Int,
  source: Size,
  shop: Size,
  pack: Pack,
  is_first: Bool,
  is_last: Bool,
  reach: Int,
  grain: Int,
}

// Dear packs come first, which leaves the cheap ones to land each basket on its target. The steps
// are made from the last, since each describes those after it.
pub fn steps_of(market: Market) -> List<Step> {
  var steps = List<Step>(), reach = market.shops.map(_ => 0), grain = market.shops.map(_ => 0)
  averages = market.needs.map(need => need.sources.sum(it => it.pack.cents) / need.sources.size)
  for at in cheapest_first(averages) {
    need = market.needs[at]
    for rank, source in cheapest_first(need.sources.map(it => it.pack.cents)) {
      (shop, pack) = (need.sources[source].shop, need.sources[source].pack)
      steps.push(Step {
        need: at,
        needed: need.needed,
        source,
        shop,
        pack,
        is_first: rank == need.sources.size - 1,
        is_last: rank == 0,
        reach: reach[shop],
        grain: max(1, grain[shop]),
      })

      reach[shop] += pack.cents * pack.stock
      grain[shop] = grain[shop].gcd(pack.cents)
    }
  }

  steps.reversed()
}

fn cheapest_first(prices: [Int]) -> List<Int> {
  List.filled_by(prices.size, at => at).sorted_by(at => prices[at])
}

// `rest[step][units]` is the least that the later steps cost at these discounts, if that step
// leaves its item so many units short.
pub type Floor { discounts: List<F64>, rest: List<List<F64>> }

pub fn Floor.new(steps: [Step], discounts: [F64]) -> Floor {
  var rest = List<List<F64>>(), costs: List<F64> = [0.0]
  for step in reverse steps {
    if step.is_last {
      costs = [costs[costs.size - 1]] + List.filled(step.needed, impossible)
    }

    rest.push(costs)
    allow_pack(edit costs, step.pack, F64(step.pack.cents) * (1.0 - discounts[step.shop]))
  }

  Floor { discounts, rest: rest.reversed() }
}

// Lowers the cost of each number of units. Batches of 1, 2, 4 and so on make up any count of packs.
fn allow_pack(edit costs: List<F64>, pack: Pack, price: F64) {
  var left = min(pack.stock, costs.size.ceil_div(pack.size)), batch = 1
  while left > 0 {
    for units in reverse 1..costs.size {
      costs[units] =
        min(costs[units], costs[max(0, units - batch * pack.size)] + F64(batch) * price)
    }

    left -= batch
    batch = min(left, 2 * batch)
  }
}

// `gaps` has the cents that each basket is still short of its target.
pub fn Floor.after(self, step: Int, units: Int, gaps: [Int]) -> F64 {
  var cents = @rest[step][units]
  for shop, discount in @discounts { cents += discount * F64(gaps[shop]) }
  cents
}
