// What the plan saves over the obvious one, which buys each item where it's cheapest.
import ../rules/money { Money }
import ../rules/plan { Plan }

pub spec fn is_saving(amount: Money?, chosen: Plan, obvious: Plan?) -> Bool {
  if amount is some(saved) {
    obvious is some(other)
      and other.unavailable == chosen.unavailable
      and chosen.total + saved == other.total
  }
}

pub fn saving_over(chosen: Plan, obvious: Plan?) -> Money? {
  claim is_saving(result, chosen, obvious)

  other = try obvious
  if other.unavailable != chosen.unavailable or other.total <= chosen.total { return none }
  other.total - chosen.total
}
