import ../fixtures { catalog_of, item, january, offer, shop }
import ../search/brute_force
import ./big_lists { hard_list }

const tape = item(1, 1, [offer(1, 1.00), offer(2, 3.50), offer(3, 4.00)])
const glue = item(2, 1, [offer(2, 9.00), offer(3, 2.25)])
const wire = item(3, 1, [offer(1, 7.00)])
const shops = [shop(1, days: 9), shop(2), shop(3, shipping: 1.00)]

test "each preference is priced with the others kept, and then all together" {
  wanted = Preferences {
    pins: Map.of([glue], it => (it.id, 2)),
    deadline: january(12),
    max_parcels: 5,
  }

  report = Report.of(catalog_of(shops, [tape, glue]), wanted, january(8))
  expect report.plan.total == 12.50
  expect report.costs.get(:pin(2)) == :money(5.75)
  expect report.costs.get(:deadline) == :money(2.50)
  expect report.costs.get(:parcel_cap) == :money(0)
  expect report.cost_of_all == :money(8.25)
  expect report.ladder.map(rung => rung.cap else 0) == [0, 5, 1]
}

test "a preference that loses an item isn't passed off as a saving" {
  report =
    Report.of(catalog_of(shops, [tape, wire]), Preferences { deadline: january(12) }, january(8))
  expect report.costs.get(:deadline) == :items([wire])
}

test "the saving counts the shipping on each item's cheapest shop" {
  sellers = [shop(1, shipping: 4.00), shop(3, shipping: 1.00)]
  expect Report.of(catalog_of(sellers, [tape, glue]), Preferences {}, january(8)).saving == 1.00
  expect Report.of(catalog_of(shops, [tape, glue]), Preferences {}, january(8)).saving is none
}

test "on small lists, each cost and each rung is what trying everything gives" (seed: u32) {
  set_time_limit(120s)
  (catalog, wanted) = brute_force.small_problem(seed)
  report = Report.of(catalog, wanted, january(1))
  chosen = brute_force.best(catalog, wanted)
  for one, price in report.costs {
    without = brute_force.best(catalog, wanted.without(one))
    match price {
      :money(extra) => expect without.0 == chosen.0 and extra.units == chosen.1 - without.1
      :items(_) => expect without <= chosen and chosen.0 > 0
    }
  }

  for rung in report.ladder {
    (left_out, cents, _) =
      brute_force.best(catalog, Preferences { ..wanted, max_parcels: rung.cap })
    expect rung.unavailable == left_out and rung.total.units == cents
  }
}

test "on a list that's too hard to search in full, the figures still agree with each other" {
  set_time_limit(120s)
  catalog = hard_list(250, 12)
  pins = Map.of(catalog.items[..4], it => (it.id, it.offers[0].shop))
  report = Report.of(catalog, Preferences { pins, max_parcels: 9 }, january(8))
  expect report.plan.unavailable.is_empty()
  expect report.costs.all((_, price) => price is :money(extra) and extra >= 0)

  outcomes = report.ladder.map(rung => (rung.unavailable, rung.total))
  expect outcomes == outcomes.sorted()
  expect report.ladder.first_where(rung => rung.cap == 9)?.total == report.plan.total
}

test "the largest and smallest entries that the forms take are totaled exactly" {
  dearest = List.filled_by(1000, id => item(id, 999_999, [offer(1, 99_999.99)]))
  others = [item(1000, 1, [offer(2, 0.01, of: 1_000_000)]), item(1001, 1, [offer(3, 0)])]
  sellers = [shop(1), shop(2, minimum: 100_000), shop(3, shipping: 0.01)]
  report = Report.of(catalog_of(sellers, dearest + others), Preferences {}, january(8))
  expect report.plan.total == 99_999_890_100_010.01
}
