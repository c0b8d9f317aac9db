// The best plan that was found, and what each preference costs.
//
// A preference is priced by searching again without it, and with it alone. The plans from all those
// searches go in one pool, and every figure is the pool's best for its own preferences. So the
// figures agree with each other, even where one search was luckier than another. After she places a
// basket, some plans may not be shown, but they still count toward what a preference costs.
import time { Date }
import ../rules/catalog { Catalog }
import ../rules/money { Money }
import ../rules/placed { KeptLine }
import ../rules/plan { Plan }
import ../rules/preferences { Parcels, Preference, Preferences, is_set, suits }
import ../search/budget { SharedBudget }
import ../search/resume { build_on, resume }
import ../search/search { cheapest_of_each, improve, search }
import ./costs {
  Cost, cost_against, costs_of_each, costs_of_each_alone, is_believable, is_no_gain,
  prices_alone_at, prices_at,
}
import ./ladder {
  Rung, caps_to_offer, describes, has_as_rung, is_tighter, loosens, make_a_ladder, may_offer,
  rung_for,
}
import ./pool { Pool, is_no_worse }
import ./saving { is_saving, saving_over }

// `costs` has what dropping each preference would save, and `costs_alone` what it would cost if it
// were her only one. `saving` is against buying each item where it's cheapest.
pub type Report {
  pub readonly wanted: Preferences,
  pub readonly today: Date,
  pub readonly plan: Plan,
  pub readonly costs: Map<Preference, Cost>,
  costs_alone: Map<Preference, Cost>,
  pub readonly cost_of_all: Cost,
  pub readonly ladder: List<Rung>,
  pub readonly saving: Money?,
}
  // The plan that's shown keeps to her pins, her cap on parcels and her deadline.
  claim suits(@plan, @wanted, @today)
  // Each preference that she has set is priced, and no other.
  claim every one: Preference { @costs.has(one) == is_set(@wanted, one) }
  claim every _, price in @costs { is_believable(price, @plan) }
  claim is_believable(@cost_of_all, @plan)
  claim every one: Preference { @costs_alone.has(one) == is_set(@wanted, one) }
  claim every _, price in @costs_alone { is_no_gain(price) }
  claim if @saving is some(saved) { saved > 0 }
  // Her own cap is on the ladder, with the figures of the plan that's shown, and so is no cap.
  claim any rung in @ladder { rung.cap == @wanted.max_parcels }
  claim every rung in @ladder {
    if rung.cap == @wanted.max_parcels { describes(rung, @plan) }
  }
  claim any rung in @ladder { rung.cap is none }
  // No cap is below the number of placed orders, unless it's hers.
  claim every rung in @ladder { may_offer(rung.cap, @plan.catalog, @wanted) }
  // The caps get tighter down the ladder, and a tighter one never does better.
  claim every at, lower in @ladder {
    every above in 0..at {
      higher = @ladder[above]
      is_tighter(lower.cap, higher.cap)
        and (higher.unavailable < lower.unavailable
          or (higher.unavailable == lower.unavailable and higher.total <= lower.total))
    }
  }

// Returns what a preference costs on its own, unless that's just what dropping it would save.
pub fn Report.cost_alone(self, one: Preference) -> Cost? {
  claim (result is none) == (@costs_alone.get(one) == @costs.get(one))
  claim if result is some(price) { @costs_alone.get(one) == price }

  alone = try @costs_alone.get(one)
  if alone == @costs.get(one) { none } else { alone }
}

// `kept` has the baskets that were left when she placed one, if she has changed nothing since.
pub fn Report.of(
  catalog: Catalog,
  wanted: Preferences,
  today: Date,
  kept: [KeptLine] = [],
) -> Report {
  claim result.plan.catalog == catalog and result.wanted == wanted and result.today == today

  // However the search fares, she does no worse than by buying each item where it's cheapest.
  claim if cheapest_of_each(catalog, wanted, today) returns some(plain) {
    if suits(plain, wanted, today) { is_no_worse(result.plan, plain) }
  }

  // Nor does she do worse than with the baskets that were left.
  claim if resume(catalog, kept, wanted, today) returns some(left) {
    if suits(left, wanted, today) { is_no_worse(result.plan, left) }
  }

  // A saving is the difference from buying each item where it's cheapest, for the same items.
  claim if cheapest_of_each(catalog, wanted, today) returns plain {
    is_saving(result.saving, result.plan, plain)
  }

  // The first plan wins a tie, so the baskets that were left only change for a better plan.
  left = resume(catalog, kept, wanted, today)
  found = search(catalog, wanted, today)
  built = left.map(plan => build_on(plan, found, wanted, today))
  var survey = Survey {
    wanted,
    left: built,
    pool: Pool.of(catalog, today, []),
    passed_over: [found],
    searched: [wanted],
  }

  if left is some(plan) { survey.pool.add(plan) }
  if built is some(plan) { survey.pool.add(plan) }
  survey.add(found)
  obvious = cheapest_of_each(catalog, wanted, today)
  if obvious is some(plan) { survey.pool.add(plan) }

  survey.search_all(wanted.each().map(one => wanted.without(one)) + [Preferences {}])
  caps = caps_to_offer(survey.pool.best(wanted.without(:parcel_cap)), wanted)
  survey.search_all(caps.map(cap => Preferences { ..wanted, max_parcels: cap }))

  // If the best plan of all keeps to a preference anyway, there's nothing better to look for.
  freest = survey.pool.best(Preferences {})
  singles = wanted.each().map(one => wanted.only(one))
  survey.search_all(singles.filter(single => not single.are_met_by(freest, today)))
  report_on(survey, caps, obvious)
}

// `wanted` is what she has set, and `left` is the best plan with the items of the baskets that were
// left when she placed one. `passed_over` has what a new search found, and any plan that beats
// `left` by giving up one of those items.
type Survey {
  wanted: Preferences,
  left: Plan?,
  pool: Pool,
  passed_over: List<Plan>,
  searched: List<Preferences>,
  shared: SharedBudget = SharedBudget(),
}
  claim every plan in @passed_over { plan.catalog == @pool.catalog }

// Under a cap, placing a basket can make it cheaper to give up an item that's half paid for, and
// get another. Placing mustn't lose her an item, so such a plan isn't allowed to win.
fn Survey.add(edit self, take plan: Plan) {
  proved require plan.catalog == @pool.catalog
  claim @pool.catalog == old @pool.catalog and @pool.today == old @pool.today
  claim every other in old @pool.plans { @pool.plans.has(other) }
  claim @pool.plans.has(old plan) or @passed_over.has(old plan)

  if @left is some(left) and plan.is_better_than(left) and @wanted.are_met_by(plan, @pool.today) {
    if plan.unavailable.any(item => not left.lacks(item.id)) { return @passed_over.push(plan) }
  }

  @pool.add(plan)
}

// Dropping or loosening a preference gives up the baskets that were left, so then any plan may win,
// and a tie goes to the new search.
fn Survey.afresh(self) -> Pool {
  claim result.plans == @passed_over + @pool.plans
  claim result.catalog == @pool.catalog and result.today == @pool.today

  @pool.led_by(@passed_over)
}

fn Survey.search_all(edit self, variants: [Preferences]) {
  claim @pool.catalog == old @pool.catalog and @pool.today == old @pool.today
  claim @wanted == old @wanted
  claim every plan in old @pool.plans { @pool.plans.has(plan) }

  for variant in variants {
    if @searched.has(variant) { continue }
    @searched.push(variant)
    var budget = @shared.lend(variants.size)
    found = improve(@pool.best(variant), variant, @pool.today, edit budget)
    @shared.take_back(budget)
    @add(found)
  }
}

fn report_on(survey: Survey, caps: [Parcels?], obvious: Plan?) -> Report {
  proved require make_a_ladder(caps, survey.wanted)
  proved require every cap in caps { may_offer(cap, survey.pool.catalog, survey.wanted) }
  claim result.wanted == survey.wanted and result.today == survey.pool.today
  claim survey.pool.has_as_best(result.plan, survey.wanted)
  claim every one, price in result.costs {
    prices_at(survey.afresh(), price, result.plan, survey.wanted.without(one))
  }

  // If she has just one preference, it's already on its own.
  claim if result.costs.size == 1 {
    result.costs_alone == result.costs
  } else {
    every one, price in result.costs_alone {
      prices_alone_at(survey.afresh(), price, survey.wanted.only(one))
    }
  }

  claim prices_at(survey.afresh(), result.cost_of_all, result.plan, Preferences {})
  claim every rung in result.ladder {
    if is_tighter(survey.wanted.max_parcels, rung.cap) {
      has_as_rung(survey.afresh(), rung, survey.wanted)
    } else {
      has_as_rung(survey.pool, rung, survey.wanted)
    }
  }

  claim is_saving(result.saving, result.plan, obvious)

  wanted = survey.wanted
  plan = survey.pool.best(wanted)
  afresh = survey.afresh()
  costs = costs_of_each(afresh, plan, wanted)
  Report {
    wanted,
    today: survey.pool.today,
    costs_alone: if costs.size == 1 { costs } else { costs_of_each_alone(afresh, wanted) },
    costs,
    cost_of_all: cost_against(afresh, plan, Preferences {}),
    ladder: caps.map(cap => if loosens(cap, wanted) {
      rung_for(afresh, wanted, cap)
    } else {
      rung_for(survey.pool, wanted, cap)
    }),
    saving: saving_over(plan, obvious),
    plan,
  }
}
