// The best plan that was found, and what each preference costs.
//
// A preference is priced by searching again without it, and with it alone. After she places a
// basket, some plans may not be shown, but they still count toward what a preference costs.
import time { Date }
import ../rules/catalog { Catalog }
import ../rules/money { Money }
import ../rules/placed { KeptLine }
import ../rules/plan { Plan }
import ../rules/preferences { Parcels, Preference, Preferences, is_set, suits }
import ../search/resume { resume }
import ../search/search { cheapest_of_each }
import ./costs {
  Cost, cost_against, costs_of_each, costs_of_each_alone, is_believable, is_no_gain,
  prices_alone_at, prices_at,
}
import ./ladder {
  Rung, caps_to_offer, describes, has_as_rung, is_tighter, loosens, make_a_ladder, may_offer,
  rung_for,
}
import ./pool { is_no_worse }
import ./saving { is_saving, saving_over }
import ./survey { Survey }

// `costs` has what dropping each preference would save, and `costs_alone` what it would cost if it
// were her only one. `saving` is against buying each item where it's cheapest.
pub type Report {
  pub readonly wanted: Preferences,
  pub readonly today: Date,
  pub readonly plan: Plan,
  pub readonly costs: Map<Preference, Cost>,
  costs_alone: Map<Preference, Cost>,
  pub readonly cost_of_all: Cost,
  pub readonly ladder: List<Rung>,
  pub readonly saving: Money?,
}
  // The plan that's shown keeps to her pins, her cap on parcels and her deadline.
  claim suits(@plan, @wanted, @today)
  // Each preference that she has set is priced, and no other.
  claim every one: Preference { @costs.has(one) == is_set(@wanted, one) }
  claim every _, price in @costs { is_believable(price, @plan) }
  claim is_believable(@cost_of_all, @plan)
  claim every one: Preference { @costs_alone.has(one) == is_set(@wanted, one) }
  claim every _, price in @costs_alone { is_no_gain(price) }
  claim if @saving is some(saved) { saved > 0 }
  // Her own cap is on the ladder, with the figures of the plan that's shown, and so is no cap.
  claim any rung in @ladder { rung.cap == @wanted.max_parcels }
  claim every rung in @ladder {
    if rung.cap == @wanted.max_parcels { describes(rung, @plan) }
  }
  claim any rung in @ladder { rung.cap is none }
  // No cap is below the number of placed orders, unless it's hers.
  claim every rung in @ladder { may_offer(rung.cap, @plan.catalog, @wanted) }
  // The caps get tighter down the ladder, and a tighter one never does better.
  claim every at, lower in @ladder {
    every above in 0..at {
      higher = @ladder[above]
      is_tighter(lower.cap, higher.cap)
        and (higher.unavailable < lower.unavailable
          or (higher.unavailable == lower.unavailable and higher.total <= lower.total))
    }
  }

// Returns what a preference costs on its own, unless that's just what dropping it would save.
pub fn Report.cost_alone(self, one: Preference) -> Cost? {
  claim (result is none) == (@costs_alone.get(one) == @costs.get(one))
  claim if result is some(price) { @costs_alone.get(one) == price }

  alone = try @costs_alone.get(one)
  if alone == @costs.get(one) { none } else { alone }
}

// `kept` has the other baskets from when she last placed one, if she has changed nothing since.
pub fn Report.of(
  catalog: Catalog,
  wanted: Preferences,
  today: Date,
  kept: [KeptLine] = [],
) -> Report {
  claim result.plan.catalog == catalog and result.wanted == wanted and result.today == today

  // However the search fares, she does no worse than by buying each item where it's cheapest.
  claim if cheapest_of_each(catalog, wanted, today) returns some(plain) {
    if suits(plain, wanted, today) { is_no_worse(result.plan, plain) }
  }

  // Nor does she do worse than with the kept baskets.
  claim if resume(catalog, kept, wanted, today) returns some(kept_plan) {
    if suits(kept_plan, wanted, today) { is_no_worse(result.plan, kept_plan) }
  }

  // A saving is the difference from buying each item where it's cheapest, for the same items.
  claim if cheapest_of_each(catalog, wanted, today) returns plain {
    is_saving(result.saving, result.plan, plain)
  }

  obvious = cheapest_of_each(catalog, wanted, today)
  var survey = Survey.start(catalog, wanted, today, kept, obvious)
  survey.search_all(wanted.each().map(one => wanted.without(one)) + [Preferences {}])
  caps = caps_to_offer(survey.pool.best(wanted.without(:parcel_cap)), wanted)
  survey.search_all(caps.map(cap => Preferences { ..wanted, max_parcels: cap }))

  // If the best plan of all keeps to a preference anyway, there's nothing better to look for.
  freest = survey.pool.best(Preferences {})
  singles = wanted.each().map(one => wanted.only(one))
  survey.search_all(singles.filter(single => not single.are_met_by(freest, today)))

  // The kept plan is still in the pool, so the pool's best is no worse. Saying so speeds the proof.
  prove if resume(catalog, kept, wanted, today) returns some(plan) { survey.pool.plans.has(plan) }
  report_on(survey, caps, obvious)
}

// Reads each figure off the survey's plans.
fn report_on(survey: Survey, caps: [Parcels?], obvious: Plan?) -> Report {
  proved require make_a_ladder(caps, survey.wanted)
  proved require every cap in caps { may_offer(cap, survey.pool.catalog, survey.wanted) }
  claim result.wanted == survey.wanted and result.today == survey.pool.today
  claim survey.pool.has_as_best(result.plan, survey.wanted)
  claim every one, price in result.costs {
    prices_at(survey.afresh(), price, result.plan, survey.wanted.without(one))
  }

  // If she has just one preference, it's already on its own.
  claim if result.costs.size == 1 {
    result.costs_alone == result.costs
  } else {
    every one, price in result.costs_alone {
      prices_alone_at(survey.afresh(), price, survey.wanted.only(one))
    }
  }

  claim prices_at(survey.afresh(), result.cost_of_all, result.plan, Preferences {})
  claim every rung in result.ladder {
    if is_tighter(survey.wanted.max_parcels, rung.cap) {
      has_as_rung(survey.afresh(), rung, survey.wanted)
    } else {
      has_as_rung(survey.pool, rung, survey.wanted)
    }
  }

  claim is_saving(result.saving, result.plan, obvious)

  wanted = survey.wanted
  plan = survey.pool.best(wanted)
  afresh = survey.afresh()
  costs = costs_of_each(afresh, plan, wanted)
  Report {
    wanted,
    today: survey.pool.today,
    costs_alone: if costs.size == 1 { costs } else { costs_of_each_alone(afresh, wanted) },
    costs,
    cost_of_all: cost_against(afresh, plan, Preferences {}),
    ladder: caps.map(cap => if loosens(cap, wanted) {
      rung_for(afresh, wanted, cap)
    } else {
      rung_for(survey.pool, wanted, cap)
    }),
    saving: saving_over(plan, obvious),
    plan,
  }
}
