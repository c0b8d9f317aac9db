// The plans that the searches found. Every figure on the page is a pool's best for its own
// preferences, so the figures agree with each other, even where one search was luckier than
// another.
import time { Date }
import ../rules/catalog { Catalog }
import ../rules/plan { Plan }
import ../rules/preferences { Preferences, suits }

// Of plans that tie, the earliest wins.
pub type Pool {
  pub readonly catalog: Catalog,
  pub readonly today: Date,
  pub readonly plans: List<Plan>,
}
  claim every plan in @plans { plan.catalog == @catalog }
  // Buying nothing meets any preferences, so there's always a best plan.
  claim any plan in @plans { plan.orders.is_empty() }

pub fn Pool.of(catalog: Catalog, today: Date, take plans: List<Plan>) -> Pool {
  proved require every plan in plans { plan.catalog == catalog }
  claim result.catalog == catalog and result.today == today
  claim every plan in old plans { result.plans.has(plan) }

  plans.push(Plan.buy_nothing(catalog))
  Pool { catalog, today, plans }
}

pub fn Pool.add(edit self, take plan: Plan) {
  proved require plan.catalog == @catalog
  claim @catalog == old @catalog and @today == old @today
  claim @plans == old @plans + [old plan]

  @plans.push(plan)
}

// Returns the pool with these plans ahead of its own.
pub fn Pool.led_by(self, take leaders: List<Plan>) -> Pool {
  proved require every plan in leaders { plan.catalog == @catalog }
  claim result.catalog == @catalog and result.today == @today
  claim result.plans == old leaders + @plans

  Pool { catalog: @catalog, today: @today, plans: leaders + @plans }
}

pub fn Pool.best(self, wanted: Preferences) -> Plan {
  claim @has_as_best(result, wanted)
  claim never panics

  @plans[wanted.choose(@plans, @today) else panic("buying nothing meets any preferences")]
}

// It suits her, and no other plan that does gets more of the list, or as much of it for less.
pub spec fn Pool.has_as_best(self, plan: Plan, wanted: Preferences) -> Bool {
  @plans.has(plan) and suits(plan, wanted, @today) and every other in @plans {
    if suits(other, wanted, @today) { is_no_worse(plan, other) }
  }
}

pub spec fn is_no_worse(plan: Plan, other: Plan) -> Bool {
  plan.unavailable.size < other.unavailable.size
    or (plan.unavailable.size == other.unavailable.size and plan.total <= other.total)
}
