import ../drawn { hard_list, roomy_problem, small_problem, with_placed }
import ../fixtures { catalog_of, item, january, offer, shop, with_order }
import ../search/brute_force
import ../search/outcomes { Outcome }
import ../search/shop_by_shop

const tape = item(1, 1, [offer(1, 1.00), offer(2, 3.50), offer(3, 4.00)])
const glue = item(2, 1, [offer(2, 9.00), offer(3, 2.25)])
const wire = item(3, 1, [offer(1, 7.00)])
const shops = [shop(1, days: 9), shop(2), shop(3, shipping: 1.00)]

test "each preference is priced with the others kept, and then all together" {
  wanted = Preferences {
    pins: Map.of([glue], it => (it.id, 2)),
    deadline: january(12),
    max_parcels: 5,
  }

  report = Report.of(catalog_of(shops, [tape, glue]), wanted, january(8))
  expect report.plan.total == 12.50
  expect report.costs.get(:pin(2)) == :money(5.75)
  expect report.costs.get(:deadline) == :money(2.50)
  expect report.costs.get(:parcel_cap) == :money(0)
  expect wanted.each().all(one => report.cost_alone(one) is none)
  expect report.cost_of_all == :money(8.25)
  expect report.ladder.map(rung => rung.cap else 0) == [0, 5, 1]
}

test "a preference that only costs something beside another is free on its own" {
  sellers = [shop(1, days: 9), shop(2), shop(3)]
  nails = item(4, 1, [offer(1, 1.00), offer(2, 1.00), offer(3, 1.75)])
  screws = item(5, 1, [offer(1, 2.00), offer(3, 2.00)])
  wanted = Preferences { deadline: january(12), max_parcels: 1 }
  report = Report.of(catalog_of(sellers, [nails, screws]), wanted, january(8))
  for one in wanted.each() {
    expect report.costs.get(one) == :money(0.75) and report.cost_alone(one) == :money(0)
  }
}

test "a preference that loses an item isn't passed off as a saving" {
  report =
    Report.of(catalog_of(shops, [tape, wire]), Preferences { deadline: january(12) }, january(8))
  expect report.costs.get(:deadline) == :items([wire], [])
}

test "the saving counts the shipping on each item's cheapest shop" {
  sellers = [shop(1, shipping: 4.00), shop(3, shipping: 1.00)]
  expect Report.of(catalog_of(sellers, [tape, glue]), Preferences {}, january(8)).saving == 1.00
  expect Report.of(catalog_of(shops, [tape, glue]), Preferences {}, january(8)).saving is none
}

test "a preference is blamed only for the items that dropping it would bring back" {
  (sold_out, nails) = (item(4, 1, [offer(2, 1.00, stock: 0)]), item(5, 1, [offer(2, 1.00)]))
  wanted = Preferences { pins: Map.of([nails], it => (it.id, 3)), deadline: january(12) }
  report = Report.of(catalog_of(shops, [tape, wire, sold_out, nails]), wanted, january(8))
  expect report.plan.unavailable == [wire, sold_out, nails]
  expect report.costs.get(:deadline) == :items([wire], [])
  expect report.costs.get(:pin(5)) == :items([nails], [])
  expect report.cost_of_all == :items([wire, nails], [])
}

// Returns what a preference may be said to cost, given the best outcomes without it. There's a
// choice only if it does make things worse, and those outcomes leave out different items.
fn fair_costs(plan: Plan, without: [Outcome]) -> List<Cost> {
  if without.has(Outcome.of(plan)) { return [:money(0)] }
  without.map(other => {
    regained = plan.unavailable.filter(it => not other.left_out.has(it.id))
    given_up = plan.catalog.items.filter(it => other.left_out.has(it.id) and not plan.lacks(it.id))
    if not regained.is_empty() { return Cost.items(regained, given_up) }
    Cost.money(Money.units(plan.total.units - other.cents))
  })
}

// With no preferences she gets all that can be had, so one on its own never gains an item.
fn is_cost_of(price: Cost, alone: Outcome, freest: Outcome) -> Bool {
  lost_ids = alone.left_out.filter(id => not freest.left_out.has(id))
  match price {
    :money(extra) => lost_ids.is_empty() and extra.units == alone.cents - freest.cents
    :items(lost, gained) => lost.map(it => it.id) == lost_ids and gained.is_empty()
  }
}

// `best` gives a model's best outcomes under some preferences.
fn expect_exact_report(
  catalog: Catalog,
  wanted: Preferences,
  best: fn(Preferences) -> List<Outcome>,
) {
  report = Report.of(catalog, wanted, january(1))
  expect best(wanted).has(Outcome.of(report.plan))
  freest = best(Preferences {})[0]
  expect fair_costs(report.plan, best(Preferences {})).has(report.cost_of_all)
  expect report.costs.keys() == wanted.each()
  for one, price in report.costs {
    expect fair_costs(report.plan, best(wanted.without(one))).has(price)
    alone = report.cost_alone(one) else price
    expect best(wanted.only(one)).any(it => is_cost_of(alone, it, freest))
    expect report.cost_alone(one) != price and (report.costs.size > 1 or alone == price)
  }

  for rung in report.ladder {
    capped = best(Preferences { ..wanted, max_parcels: rung.cap })
    expect rung.unavailable == capped[0].left_out.size and rung.total.units == capped[0].cents
  }
}

test "on small lists, each cost and each rung is what trying everything gives" (seed: u32) {
  set_time_limit(120s)
  (catalog, wanted) = small_problem(seed)
  expect_exact_report(catalog, wanted, variant => brute_force.best(catalog, variant))
}

test "with unlimited stock, each cost and each rung is what trying every order gives" (seed: u32) {
  set_time_limit(240s)
  (catalog, wanted) = roomy_problem(seed)
  expect_exact_report(catalog, wanted, variant => shop_by_shop.best(catalog, variant))
}

test "with orders placed, each cost and each rung is what trying every order gives" (seed: u32) {
  set_time_limit(240s)
  (fresh, wanted) = roomy_problem(seed)
  catalog = with_placed(fresh, seed)
  expect_exact_report(catalog, wanted, variant => shop_by_shop.best(catalog, variant))
}

test "the caps go down to the number of placed orders, and hers may be lower" {
  once = with_order(catalog_of(shops, [tape, glue, wire]), tape, 0, 1)
  catalog = with_order(once, glue, 1, 1)
  (cap, rungs) = each((5, [0, 5, 3, 2]), (2, [0, 3, 2]), (1, [0, 3, 2, 1]))
  report = Report.of(catalog, Preferences { max_parcels: cap }, january(8))
  expect report.ladder.map(rung => rung.cap else 0) == rungs
  expect report.plan.total == if cap == 5 { 11.25 } else { 4.25 }
}

test "on a list that's too hard to search in full, the figures still agree with each other" {
  set_time_limit(120s)
  catalog = hard_list(250, 12)
  pins = Map.of(catalog.items[..4], it => (it.id, it.offers[0].shop))
  report = Report.of(catalog, Preferences { pins, max_parcels: 9 }, january(8))
  expect report.plan.unavailable.is_empty()
  expect report.costs.all((_, price) => price is :money(extra) and extra >= 0)

  outcomes = report.ladder.map(rung => (rung.unavailable, rung.total))
  expect outcomes == outcomes.sorted()
  expect report.ladder.first_where(rung => rung.cap == 9)?.total == report.plan.total
}

// Each item has one cheap pack at a small shop. The search runs out before it has tried them all.
test "a search that runs out of effort doesn't lose to buying each item where it's cheapest" {
  set_time_limit(120s)
  sellers = List.filled_by(20, id => shop(id, shipping: 0.01))
  items =
    List.filled_by(300, id => item(id, 2, [offer(0, 9.00), offer(1 + id % 19, 1.00, stock: 1)]))
  report = Report.of(catalog_of(sellers, items), Preferences {}, january(8))
  expect report.plan.total == 3000.20
}

test "the largest and smallest entries that the forms take are totaled exactly" {
  dearest = List.filled_by(1000, id => item(id, 999_999, [offer(1, 99_999.99)]))
  others = [item(1000, 1, [offer(2, 0.01, of: 1_000_000)]), item(1001, 1, [offer(3, 0)])]
  sellers = [shop(1), shop(2, minimum: 100_000), shop(3, shipping: 0.01)]
  report = Report.of(catalog_of(sellers, dearest + others), Preferences {}, january(8))
  expect report.plan.total == 99_999_890_100_010.01
}
