// The best plan that was found, and what each preference costs.
//
// A preference is priced by searching again without it, and with it alone. The plans from all those
// searches go in one pool, and every figure is the pool's best for its own preferences. So the
// figures agree with each other, even where one search was luckier than another. After she places a
// basket, some plans may not be shown, but they still count toward what a preference costs.
import time { Date }
import ../rules/catalog { Catalog, Item }
import ../rules/money { Money }
import ../rules/placed { KeptLine }
import ../rules/plan { Plan, lack_the_same }
import ../rules/preferences { Parcels, Preference, Preferences, is_set, suits }
import ../search/budget { SharedBudget }
import ../search/resume { build_on, resume }
import ../search/search { cheapest_of_each, improve, search }

// Totals for different items can't be compared, so a preference that loses items costs those.
// Under a cap on parcels, it may gain others in their place.
pub type Cost = money(Money) | items(lost: List<Item>, gained: List<Item>)

// How the list would come out under some cap on parcels.
pub data Rung { cap: Parcels?, total: Money, unavailable: Int }

// `costs` has what dropping each preference would save, and `costs_alone` what it would cost if it
// were her only one. `saving` is against buying each item where it's cheapest.
pub type Report {
  pub readonly wanted: Preferences,
  pub readonly today: Date,
  pub readonly plan: Plan,
  pub readonly costs: Map<Preference, Cost>,
  costs_alone: Map<Preference, Cost>,
  pub readonly cost_of_all: Cost,
  pub readonly ladder: List<Rung>,
  pub readonly saving: Money?,
}
  // The plan that's shown keeps to her pins, her cap on parcels and her deadline.
  claim suits(@plan, @wanted, @today)
  // Each preference that she has set is priced, and no other.
  claim every one: Preference { @costs.has(one) == is_set(@wanted, one) }
  claim every _, price in @costs { is_believable(price, @plan) }
  claim is_believable(@cost_of_all, @plan)
  claim every one: Preference { @costs_alone.has(one) == is_set(@wanted, one) }
  claim every _, price in @costs_alone { is_no_gain(price) }
  claim if @saving is some(saved) { saved > 0 }
  // Her own cap is on the ladder, with the figures of the plan that's shown, and so is no cap.
  claim any rung in @ladder { rung.cap == @wanted.max_parcels }
  claim every rung in @ladder {
    if rung.cap == @wanted.max_parcels { describes(rung, @plan) }
  }
  claim any rung in @ladder { rung.cap is none }
  // No cap is below the number of placed orders, unless it's hers.
  claim every rung in @ladder { may_offer(rung.cap, @plan.catalog, @wanted) }
  // The caps get tighter down the ladder, and a tighter one never does better.
  claim every at, lower in @ladder {
    every above in 0..at {
      higher = @ladder[above]
      is_tighter(lower.cap, higher.cap)
        and (higher.unavailable < lower.unavailable
          or (higher.unavailable == lower.unavailable and higher.total <= lower.total))
    }
  }

spec fn describes(rung: Rung, plan: Plan) -> Bool {
  rung.total == plan.total and rung.unavailable == plan.unavailable.size
}

spec fn is_tighter(cap: Parcels?, other: Parcels?) -> Bool {
  cap is some(fewer) and if other is some(more) { fewer < more }
}

spec fn make_a_ladder(caps: [Parcels?], wanted: Preferences) -> Bool {
  caps.has(none) and caps.has(wanted.max_parcels) and every at, cap in caps {
    every above in 0..at { is_tighter(cap, caps[above]) }
  }
}

spec fn may_offer(cap: Parcels?, catalog: Catalog, wanted: Preferences) -> Bool {
  cap == wanted.max_parcels or if cap is some(most) { most >= catalog.placed.size }
}

// A preference is never said to save her money, or to gain items without losing any.
spec fn is_no_gain(price: Cost) -> Bool {
  match price {
    :money(extra) => extra >= 0
    :items(lost, _) => not lost.is_empty()
  }
}

// Nor is it said to lose her an item that she's getting, or to gain one that she isn't.
spec fn is_believable(price: Cost, shown: Plan) -> Bool {
  is_no_gain(price)
    and if price is :items(lost, gained) {
      (every item in lost { shown.unavailable.has(item) })
        and every item in gained { not shown.unavailable.has(item) }
    }
}

// Returns what a preference costs on its own, unless that's just what dropping it would save.
pub fn Report.cost_alone(self, one: Preference) -> Cost? {
  claim (result is none) == (@costs_alone.get(one) == @costs.get(one))
  claim if result is some(price) { @costs_alone.get(one) == price }

  alone = try @costs_alone.get(one)
  if alone == @costs.get(one) { none } else { alone }
}

// `kept` has the baskets that were left when she placed one, if she has changed nothing since.
pub fn Report.of(
  catalog: Catalog,
  wanted: Preferences,
  today: Date,
  kept: [KeptLine] = [],
) -> Report {
  claim result.plan.catalog == catalog and result.wanted == wanted and result.today == today

  // However the search fares, she does no worse than by buying each item where it's cheapest.
  claim if cheapest_of_each(catalog, wanted, today) returns some(plain) {
    if suits(plain, wanted, today) { is_no_worse(result.plan, plain) }
  }

  // Nor does she do worse than with the baskets that were left.
  claim if resume(catalog, kept, wanted, today) returns some(left) {
    if suits(left, wanted, today) { is_no_worse(result.plan, left) }
  }

  // A saving is the difference from buying each item where it's cheapest, for the same items.
  claim if cheapest_of_each(catalog, wanted, today) returns plain {
    is_saving(result.saving, result.plan, plain)
  }

  // The first plan wins a tie, so the baskets that were left only change for a better plan.
  left = resume(catalog, kept, wanted, today)
  found = search(catalog, wanted, today)
  built = left.map(plan => build_on(plan, found, wanted, today))
  var pool = Pool {
    catalog,
    today,
    wanted,
    left: built,
    plans: [Plan.buy_nothing(catalog)],
    passed_over: [found],
    searched: [wanted],
  }

  if left is some(plan) { pool.plans.push(plan) }
  if built is some(plan) { pool.plans.push(plan) }
  pool.add(found)
  obvious = cheapest_of_each(catalog, wanted, today)
  if obvious is some(plan) { pool.plans.push(plan) }

  pool.search_all(wanted.each().map(one => wanted.without(one)) + [Preferences {}])
  caps = caps_to_offer(pool.best(wanted.without(:parcel_cap)), wanted)
  pool.search_all(caps.map(cap => Preferences { ..wanted, max_parcels: cap }))

  // If the best plan of all keeps to a preference anyway, there's nothing better to look for.
  freest = pool.best(Preferences {})
  singles = wanted.each().map(one => wanted.only(one))
  pool.search_all(singles.filter(single => not single.are_met_by(freest, today)))
  prove if left is some(plan) { pool.plans.has(plan) }
  pool.report(wanted, caps, obvious)
}

// `wanted` is what she has set, and `left` is the best plan with the items of the baskets that were
// left when she placed one. `passed_over` has what a new search found, and any plan that beats
// `left` by giving up one of those items.
type Pool {
  catalog: Catalog,
  today: Date,
  wanted: Preferences,
  left: Plan?,
  plans: List<Plan>,
  passed_over: List<Plan> = [],
  searched: List<Preferences>,
  shared: SharedBudget = SharedBudget(),
}
  claim every plan in @plans { plan.catalog == @catalog }
  claim every plan in @passed_over { plan.catalog == @catalog }
  claim any plan in @plans { plan.orders.is_empty() }

// It suits her, and no other plan that does gets more of the list, or as much of it for less.
spec fn Pool.has_as_best(self, plan: Plan, wanted: Preferences) -> Bool {
  @plans.has(plan) and suits(plan, wanted, @today) and every other in @plans {
    if suits(other, wanted, @today) { is_no_worse(plan, other) }
  }
}

spec fn is_no_worse(plan: Plan, other: Plan) -> Bool {
  plan.unavailable.size < other.unavailable.size
    or (plan.unavailable.size == other.unavailable.size and plan.total <= other.total)
}

// Under a cap, placing a basket can make it cheaper to give up an item that's half paid for, and
// get another. Placing mustn't lose her an item, so such a plan isn't allowed to win.
fn Pool.add(edit self, take plan: Plan) {
  proved require plan.catalog == @catalog
  claim @catalog == old @catalog and @today == old @today
  claim every other in old @plans { @plans.has(other) }
  claim @plans.has(old plan) or @passed_over.has(old plan)

  if @left is some(left) and plan.is_better_than(left) and @wanted.are_met_by(plan, @today) {
    if plan.unavailable.any(item => not left.lacks(item.id)) { return @passed_over.push(plan) }
  }

  @plans.push(plan)
}

// Dropping or loosening a preference gives up the baskets that were left, so then any plan may win,
// and a tie goes to the new search.
fn Pool.afresh(self) -> Pool {
  claim result.plans == @passed_over + @plans
  claim result.catalog == @catalog and result.today == @today

  Pool { ..self, left: none, plans: @passed_over + @plans, passed_over: [] }
}

fn Pool.search_all(edit self, variants: [Preferences]) {
  claim @catalog == old @catalog and @today == old @today
  claim every plan in old @plans { @plans.has(plan) }

  for variant in variants {
    if @searched.has(variant) { continue }
    @searched.push(variant)
    var budget = @shared.lend(variants.size)
    start = @best(variant)
    found = improve(start, variant, @today, edit budget)
    @shared.take_back(budget)
    @add(found)
  }
}

fn Pool.report(self, wanted: Preferences, caps: [Parcels?], obvious: Plan?) -> Report {
  proved require make_a_ladder(caps, wanted)
  proved require every cap in caps { may_offer(cap, @catalog, wanted) }
  claim result.wanted == wanted and result.today == @today and @has_as_best(result.plan, wanted)
  claim every one, price in result.costs {
    @afresh().prices_at(price, result.plan, wanted.without(one))
  }

  // If she has just one preference, it's already on its own.
  claim if result.costs.size == 1 {
    result.costs_alone == result.costs
  } else {
    every one, price in result.costs_alone { @afresh().prices_alone_at(price, wanted.only(one)) }
  }

  claim @afresh().prices_at(result.cost_of_all, result.plan, Preferences {})
  claim every rung in result.ladder {
    if is_tighter(wanted.max_parcels, rung.cap) {
      @afresh().has_as_rung(rung, wanted)
    } else {
      @has_as_rung(rung, wanted)
    }
  }

  claim is_saving(result.saving, result.plan, obvious)

  plan = @best(wanted)
  afresh = @afresh()
  costs = afresh.costs(plan, wanted)
  Report {
    wanted,
    today: @today,
    costs_alone: if costs.size == 1 { costs } else { afresh.costs_alone(wanted) },
    costs,
    cost_of_all: afresh.price(plan, Preferences {}),
    ladder: caps.map(cap => if loosens(cap, wanted) {
      afresh.rung(wanted, cap)
    } else {
      @rung(wanted, cap)
    }),
    saving: saving(plan, obvious),
    plan,
  }
}

fn Pool.costs(self, shown: Plan, wanted: Preferences) -> Map<Preference, Cost> {
  proved require @plans.has(shown) and suits(shown, wanted, @today)
  claim every one: Preference { result.has(one) == is_set(wanted, one) }
  claim every one, price in result {
    is_believable(price, shown) and @prices_at(price, shown, wanted.without(one))
  }

  Map.of(wanted.each(), one => (one, @price(shown, wanted.without(one))))
}

fn Pool.costs_alone(self, wanted: Preferences) -> Map<Preference, Cost> {
  claim every one: Preference { result.has(one) == is_set(wanted, one) }
  claim every one, price in result {
    is_no_gain(price) and @prices_alone_at(price, wanted.only(one))
  }

  Map.of(wanted.each(), one => (one, @price_alone(wanted.only(one))))
}

spec fn Pool.prices_at(self, price: Cost, shown: Plan, looser: Preferences) -> Bool {
  any other in @plans {
    @has_as_best(other, looser) and is_difference(price, shown, other)
  }
}

spec fn is_difference(price: Cost, shown: Plan, other: Plan) -> Bool {
  match price {
    :money(extra) => shown.unavailable == other.unavailable and other.total + extra == shown.total
    :items(lost, gained) => {
      lost == shown.unavailable.filter(item => not other.unavailable.has(item))
        and gained == other.unavailable.filter(item => not shown.unavailable.has(item))
    }
  }
}

fn Pool.price(self, shown: Plan, looser: Preferences) -> Cost {
  proved require @plans.has(shown) and suits(shown, looser, @today)
  claim is_believable(result, shown) and @prices_at(result, shown, looser)

  cost(shown, @best(looser))
}

spec fn Pool.prices_alone_at(self, price: Cost, single: Preferences) -> Bool {
  any plan in @plans {
    @has_as_best(plan, single) and @prices_at(price, plan, Preferences {})
  }
}

fn Pool.price_alone(self, single: Preferences) -> Cost {
  claim is_no_gain(result) and @prices_alone_at(result, single)

  @price(@best(single), Preferences {})
}

fn Pool.best(self, wanted: Preferences) -> Plan {
  claim @has_as_best(result, wanted)
  claim never panics

  @plans[wanted.choose(@plans, @today) else panic("buying nothing meets any preferences")]
}

spec fn Pool.has_as_rung(self, rung: Rung, wanted: Preferences) -> Bool {
  any plan in @plans {
    @has_as_best(plan, Preferences { ..wanted, max_parcels: rung.cap }) and describes(rung, plan)
  }
}

fn Pool.rung(self, wanted: Preferences, cap: Parcels?) -> Rung {
  claim result.cap == cap and @has_as_rung(result, wanted)

  plan = @best(Preferences { ..wanted, max_parcels: cap })
  Rung { cap, total: plan.total, unavailable: plan.unavailable.size }
}

fn loosens(cap: Parcels?, wanted: Preferences) -> Bool {
  own = wanted.max_parcels else return false
  (cap else return true) > own
}

// A cap above what the uncapped plan uses would change nothing, and one below the number of placed
// orders can't be kept. So those are listed only if they're hers.
fn caps_to_offer(uncapped: Plan, wanted: Preferences) -> List<Parcels?> {
  claim make_a_ladder(result, wanted)
  claim every cap in result { may_offer(cap, uncapped.catalog, wanted) }

  (fewest, most) = (max(1, uncapped.catalog.placed.size), uncapped.parcels())
  var caps: List<Parcels?> = [none]
  if wanted.max_parcels is some(cap) and cap > most { caps.push(cap) }
  for cap in reverse fewest..=most {
    invariant caps.has(wanted.max_parcels) or (wanted.max_parcels is some(own) and own <= cap)

    caps.push(cap)
  }

  if wanted.max_parcels is some(cap) and cap < fewest { caps.push(cap) }
  caps
}

fn cost(chosen: Plan, without: Plan) -> Cost {
  proved require chosen.catalog == without.catalog and is_no_worse(without, chosen)
  claim is_believable(result, chosen)
  claim is_difference(result, chosen, without)
  claim if result is :money(extra) {
    without.total + extra == chosen.total
      and every item in chosen.unavailable { without.lacks(item.id) }
  }

  lost = chosen.unavailable.filter(item => not without.lacks(item.id))
  gained = without.unavailable.filter(item => not chosen.lacks(item.id))
  if not lost.is_empty() { return :items(lost, gained) }
  proof lack_the_same(chosen, without)
  :money(chosen.total - without.total)
}

spec fn is_saving(amount: Money?, chosen: Plan, obvious: Plan?) -> Bool {
  if amount is some(saved) {
    obvious is some(other)
      and other.unavailable == chosen.unavailable
      and chosen.total + saved == other.total
  }
}

fn saving(chosen: Plan, obvious: Plan?) -> Money? {
  claim is_saving(result, chosen, obvious)

  other = try obvious
  if other.unavailable != chosen.unavailable or other.total <= chosen.total { return none }
  other.total - chosen.total
}
