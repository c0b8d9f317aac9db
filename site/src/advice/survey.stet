// Runs the searches that a report needs, and sorts their plans by whether they may be shown.
import time { Date }
import ../rules/catalog { Catalog }
import ../rules/placed { KeptLine }
import ../rules/plan { Plan }
import ../rules/preferences { Preferences }
import ../search/budget { SharedBudget }
import ../search/resume { build_on, resume }
import ../search/search { improve, search }
import ./pool { Pool }

// `pool` has the plans that may be shown, and `passed_over` has the others from `search_all`.
// `fresh` is what a new search finds for her preferences, with no thought for any kept baskets, and
// `best_kept` is the best plan found that has all of those baskets' items.
pub type Survey {
  pub readonly wanted: Preferences,
  pub readonly pool: Pool,
  passed_over: List<Plan> = [],
  fresh: Plan,
  best_kept: Plan?,
  searched: List<Preferences>,
  shared: SharedBudget = SharedBudget(),
}
  claim @fresh.catalog == @pool.catalog
  claim every plan in @passed_over { plan.catalog == @pool.catalog }

// Searches under her own preferences. `obvious` buys each item where it's cheapest.
pub fn Survey.start(
  catalog: Catalog,
  wanted: Preferences,
  today: Date,
  kept: [KeptLine],
  obvious: Plan?,
) -> Survey {
  proved require if obvious is some(plan) { plan.catalog == catalog }
  claim result.wanted == wanted and result.pool.catalog == catalog and result.pool.today == today
  claim if obvious is some(plan) { result.pool.plans.has(plan) }
  claim if resume(catalog, kept, wanted, today) returns some(plan) { result.pool.plans.has(plan) }

  kept_plan = resume(catalog, kept, wanted, today)
  fresh = search(catalog, wanted, today)
  best_kept = kept_plan.map(plan => build_on(plan, fresh, wanted, today))
  allowed_fresh = if is_passed_over(fresh, best_kept, wanted, today) { none } else { some(fresh) }

  // The earliest of these wins a tie, so the kept baskets only give way to a better plan. None but
  // the fresh one can give up their items, since the obvious plan gets all that can be had.
  opening = [kept_plan, best_kept, allowed_fresh, obvious].filter_map(plan => plan)
  Survey { wanted, pool: Pool.of(catalog, today, opening), fresh, best_kept, searched: [wanted] }
}

// Under a cap, placing a basket can make it cheaper to give up an item that's half paid for, and
// get another. Placing mustn't lose her an item, so such a plan isn't allowed to win.
fn is_passed_over(plan: Plan, best_kept: Plan?, wanted: Preferences, today: Date) -> Bool {
  best_kept is some(rival)
    and plan.is_better_than(rival)
    and wanted.are_met_by(plan, today)
    and not plan.has_items_of(rival)
}

// Searches under each of these other preferences, unless that has been done.
pub fn Survey.search_all(edit self, variants: [Preferences]) {
  claim @pool.catalog == old @pool.catalog and @pool.today == old @pool.today
  claim @wanted == old @wanted and every plan in old @pool.plans { @pool.plans.has(plan) }

  for variant in variants {
    if @searched.has(variant) { continue }
    @searched.push(variant)
    var budget = @shared.lend(variants.size)
    found = improve(@pool.best(variant), variant, @pool.today, edit budget)
    @shared.take_back(budget)
    @add(found)
  }
}

// It goes after the others, so it loses a tie.
fn Survey.add(edit self, take plan: Plan) {
  proved require plan.catalog == @pool.catalog
  claim @pool.catalog == old @pool.catalog and @pool.today == old @pool.today
  claim every other in old @pool.plans { @pool.plans.has(other) }
  claim @pool.plans.has(old plan) or @passed_over.has(old plan)

  if is_passed_over(plan, @best_kept, @wanted, @pool.today) {
    @passed_over.push(plan)
  } else {
    @pool.add(plan)
  }
}

// Returns the plans that she could get by dropping or loosening a preference. That gives up the
// kept baskets and searches afresh, so every plan counts, and the kept ones no longer win a tie.
// The fresh plan does, and after it those that were passed over.
pub fn Survey.afresh(self) -> Pool {
  claim result.plans == [@fresh] + @passed_over + @pool.plans
  claim result.catalog == @pool.catalog and result.today == @pool.today

  @pool.led_by([@fresh] + @passed_over)
}
