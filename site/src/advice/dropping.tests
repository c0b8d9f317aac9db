// At each step of a checkout, a preference costs what she finds when she really drops it.
import random
import ../fixtures { catalog_of, item, january, offer, project_of, shop }
import ../rules/catalog { Item, Offer }
import ../rules/money { Money }
import ../rules/order { Line }
import ../rules/plan { Plan }
import ../rules/preferences { Preference, Preferences }
import ../rules/project { Project }
import ./checkout { place, plan_for, report_for }
import ./costs { Cost }
import ./report { Report }

// The cap is usually too tight for the list. Each offer has one pack, and its own bit in the odd
// cents of its price, so no two purchases tie.
fn capped_project(edit dice: random.Rng) -> Project {
  (round, slow) = (1 << 14, dice.below(5))
  shops = List.filled_by(
    5,
    id => shop(id, shipping: Money.units(round), days: if id == slow { 9 } else { 1 }),
  )
  var items = List<Item>(), wanted = Preferences { max_parcels: 2 + dice.below(2) }
  for id in 0..7 {
    var offers = List<Offer>()
    for at in 0..1 + dice.below(2) {
      cents = round * dice.below(9) + (1 << (2 * id + at))
      offers.push(offer(dice.below(5), Money.units(cents), stock: 1))
    }

    items.push(item(id, 1 + dice.below(offers.size), offers))
    if dice.below(5) == 0 { wanted.pins[id] = offers[0].shop }
  }

  if dice.below(3) == 0 { wanted.deadline = january(5) }
  project_of(catalog_of(shops, items), wanted)
}

fn plan_without(take project: Project, dropped: [Preference]) -> Plan {
  for one in dropped {
    match one {
      :pin(id) => project.toggle_pin(id, project.wanted.pins.get(id) else panic("it's pinned"))
      :parcel_cap => project.cap_parcels(none)
      :deadline => project.set_deadline(none)
    }
  }

  plan_for(project)
}

fn change_between(with_it: Plan, without: Plan) -> Cost {
  if with_it.unavailable == without.unavailable { return :money(with_it.total - without.total) }
  lost = with_it.unavailable.filter(it => not without.unavailable.has(it))
  :items(lost, without.unavailable.filter(it => not with_it.unavailable.has(it)))
}

fn expect_true_costs(project: Project, report: Report) {
  all = project.wanted.each()
  freest = plan_without(project, all)
  expect report.cost_of_all == change_between(report.plan, freest)
  for one, price in report.costs {
    expect price == change_between(report.plan, plan_without(project, [one]))
    alone = plan_without(project, all.filter(other => other != one))
    expect (report.cost_alone(one) else price) == change_between(alone, freest)
  }

  // Only a tighter cap than hers may do better than it showed.
  for rung in report.ladder {
    var raised = copy project
    raised.cap_parcels(rung.cap)
    plan = plan_for(raised)
    expect (rung.unavailable, rung.total) == (plan.unavailable.size, plan.total)
    if rung.cap == project.wanted.max_parcels { break }
  }
}

test "whatever has been placed, each cost is what dropping that preference changes" (seed: u32) {
  set_time_limit(240s)
  var dice = random.new(seed), project = capped_project(edit dice)
  loop {
    report = report_for(project)
    expect_true_costs(project, report)
    if report.plan.orders.is_empty() { return }

    at = dice.below(report.plan.orders.size)
    var left_out = List<Line>()
    for line in report.plan.orders[at].lines[1..] {
      if dice.below(2) == 0 { left_out.push(line) }
    }

    place(edit project, report.plan, at, left_out: left_out)
  }
}

// The other half of item 2 and all of item 3 cost the same, and there's only room for one of them.
test "a cost names the half-paid item that a new search would give up on a tie" {
  items = [
    item(1, 1, [offer(1, 10.00)]),
    item(2, 2, [offer(1, 2.00, stock: 1), offer(3, 3.00, stock: 1)]),
    item(3, 1, [offer(2, 3.00)]),
  ]
  var project =
    Project(catalog_of([shop(1, shipping: 9.00, free_from: 12.00), shop(2), shop(3)], items))
  project.cap_parcels(2)
  project.toggle_pin(1, 1)
  first = plan_for(project)
  place(edit project, first, 0)

  report = report_for(project)
  expect report.costs.get(:pin(1)) == :items([items[2]], [project.catalog.items[1]])
  expect_true_costs(project, report)
}
