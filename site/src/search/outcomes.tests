// What the slow models start from, and how they give their answers. The models call no code of the
// search or the rules, so what's been placed is added up here again.
import ../rules/catalog { Item }
import ../rules/placed { Placed }
import ../rules/plan { Plan }

pub fn still_needed(listed: Item, placed: [Placed]) -> Int {
  lines = placed.flat_map(it => it.lines).filter(it => it.item == listed.id)
  max(0, listed.needed - lines.sum(it => it.pack_size * it.packs))
}

pub fn cents_spent(placed: [Placed]) -> Int {
  placed.sum(it => it.shipping.units + it.lines.sum(line => line.price.units * line.packs))
}

// What a purchase comes to, with any placed orders. `left_out` has the ids of the items that it
// goes without, in order.
pub data Outcome { left_out: List<Int>, cents: Int, parcels: Int }

// Tests use this to compare a real plan with a model's answer. No model calls it.
pub fn Outcome.of(plan: Plan) -> Outcome {
  left_out = plan.unavailable.map(it => it.id)
  Outcome { left_out, cents: plan.total.units, parcels: plan.parcels() }
}

fn Outcome.rank(self) -> (Int, Int, Int) { (@left_out.size, @cents, @parcels) }

// Several can tie for best, by leaving out different items.
pub fn best_of(outcomes: [Outcome]) -> List<Outcome> {
  least = outcomes.map(it => it.rank()).min()
  var tied = List<Outcome>()
  for outcome in outcomes {
    if outcome.rank() == least and not tied.has(outcome) { tied.push(outcome) }
  }

  tied.sorted_by(it => it.left_out[..])
}
