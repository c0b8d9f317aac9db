// The best plan that was found, and what each preference costs.
//
// A preference is priced by searching again without it. The plans from all those searches go in
// one pool, and every figure is the pool's best for its own preferences. So the figures agree with
// each other, even where one search was luckier than another.
import time { Date }
import ../rules/catalog { Catalog, Item }
import ../rules/money { Money }
import ../rules/plan { Plan }
import ../rules/preferences { Parcels, Preference, Preferences, suits }
import ../search/search { cheapest_of_each, full_effort, improve, search }

// Totals for different items can't be compared, so a preference that loses items costs those.
pub type Cost = money(Money) | items(List<Item>)

// How the list would come out under some cap on parcels.
pub data Rung { cap: Parcels?, total: Money, unavailable: Int }

// `saving` is against buying each item where it's cheapest.
pub type Report {
  pub readonly wanted: Preferences,
  pub readonly today: Date,
  pub readonly plan: Plan,
  pub readonly costs: Map<Preference, Cost>,
  pub readonly cost_of_all: Cost,
  pub readonly ladder: List<Rung>,
  pub readonly saving: Money?,
}
  // The plan that's shown keeps to her pins, her cap on parcels and her deadline.
  claim suits(@plan, @wanted, @today)

pub fn Report.of(catalog: Catalog, wanted: Preferences, today: Date) -> Report {
  claim result.plan.catalog == catalog and result.wanted == wanted and result.today == today

  first = search(catalog, wanted, today)
  var pool = Pool { catalog, today, plans: [Plan.buy_nothing(catalog), first], searched: [wanted] }
  pool.search_all(wanted.each().map(one => wanted.without(one)) + [Preferences {}])
  caps = caps_to_offer(pool.best(wanted.without(:parcel_cap)), wanted)
  pool.search_all(caps.map(cap => Preferences { ..wanted, max_parcels: cap }))

  plan = pool.best(wanted)
  Report {
    wanted,
    today,
    costs: Map.of(wanted.each(), one => (one, cost(plan, pool.best(wanted.without(one))))),
    cost_of_all: cost(plan, pool.best(Preferences {})),
    ladder: caps.map(cap => pool.rung(wanted, cap)),
    saving: saving(plan, cheapest_of_each(catalog, wanted, today)),
    plan,
  }
}

type Pool { catalog: Catalog, today: Date, plans: List<Plan>, searched: List<Preferences> }
  claim every plan in @plans { plan.catalog == @catalog }

// The searches share their effort, so that many pins don't mean a long wait.
fn Pool.search_all(edit self, variants: [Preferences]) {
  claim @catalog == old @catalog and @today == old @today

  for variant in variants {
    if @searched.has(variant) { continue }
    @searched.push(variant)
    effort = full_effort / variants.size.ceil_div(3)
    @plans.push(improve(@best(variant), variant, @today, effort))
  }
}

fn Pool.best(self, wanted: Preferences) -> Plan {
  @plans[wanted.choose(@plans, @today) else panic("buying nothing meets any preferences")]
}

fn Pool.rung(self, wanted: Preferences, cap: Parcels?) -> Rung {
  plan = @best(Preferences { ..wanted, max_parcels: cap })
  Rung { cap, total: plan.total, unavailable: plan.unavailable.size }
}

// A cap above what the uncapped plan uses would change nothing, so it's listed only if it's hers.
fn caps_to_offer(uncapped: Plan, wanted: Preferences) -> List<Parcels?> {
  var caps: List<Parcels?> = [none]
  if wanted.max_parcels is some(cap) and cap > uncapped.orders.size { caps.push(cap) }
  for cap in reverse 1..=uncapped.orders.size { caps.push(cap) }
  caps
}

fn cost(chosen: Plan, without: Plan) -> Cost {
  claim if result is :money(extra) {
    without.total + extra == chosen.total
      and every item in chosen.unavailable { without.lacks(item.id) }
  }

  lost = chosen.unavailable.filter(item => not without.lacks(item.id))
  if lost.is_empty() { :money(chosen.total - without.total) } else { :items(lost) }
}

fn saving(chosen: Plan, obvious: Plan?) -> Money? {
  other = try obvious
  if other.unavailable != chosen.unavailable or other.total <= chosen.total { return none }
  other.total - chosen.total
}
