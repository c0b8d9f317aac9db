import ../fixtures { catalog_of, item, offer, shop }

const screws = item(1, 25, [offer(1, 2.00, of: 10, stock: 2), offer(2, 0.30)])
const glue = item(2, 1, [offer(2, 4.15)])

const shelf =
  catalog_of([shop(1, shipping: 3.00, minimum: 4.00), shop(2, shipping: 1.10)], [screws, glue])

fn buy(what: Item, position: Size, packs: Int) -> Line {
  Line { item: what, position, offer: what.offers[position], packs }
}

fn plan_of(lines: [Line]) -> Plan {
  Plan.of(shelf, lines) else panic("these lines keep the rules")
}

test "an item can be split between two shops" {
  plan = plan_of([buy(glue, 0, 1), buy(screws, 0, 2), buy(screws, 1, 5)])
  expect plan.orders.map(order => "{order.shop.name}: {order.total}")
    == ["Shop 1: 7.00", "Shop 2: 6.75"]
  expect plan.goods() == 9.65 and plan.shipping() == 4.10 and plan.total == 13.75
  expect plan.unavailable.is_empty() and plan.units_of(1) == 25 and plan.packs_of(1, 1) == 5
}

test "an item that isn't bought is flagged" {
  expect plan_of([buy(glue, 0, 1)]).unavailable == [screws]
  expect plan_of([]) == Plan.buy_nothing(shelf)
}

test "a proposal that's one unit short, or under a minimum, is refused" {
  expect Plan.of(shelf, [buy(screws, 0, 2), buy(screws, 1, 4)]) is none
  expect Plan.of(shelf, [buy(screws, 0, 1), buy(screws, 1, 15)]) is none
}

test "stock can't be exceeded, even by two lines that each fit" {
  expect Plan.of(shelf, [buy(screws, 0, 3)]) is none
  expect Plan.of(shelf, [buy(screws, 0, 2), buy(screws, 0, 1)]) is none
}

test "a price that nobody offered is refused" {
  expect Plan.of(shelf, [Line { ..buy(glue, 0, 1), offer: offer(2, 4.14) }]) is none
}

test "a line from an unknown shop is refused, and not just left out" {
  expect Plan.of(shelf, [Line { ..buy(glue, 0, 1), offer: offer(9, 4.15) }]) is none
}

test "a fuller plan beats a cheaper one, and otherwise the cheaper wins" {
  all_at_one = plan_of([buy(glue, 0, 1), buy(screws, 1, 25)])
  split = plan_of([buy(glue, 0, 1), buy(screws, 0, 2), buy(screws, 1, 5)])
  expect split.is_better_than(plan_of([buy(glue, 0, 1)]))
  expect all_at_one.is_better_than(split) and not split.is_better_than(all_at_one)
  expect not split.is_better_than(split)
}
