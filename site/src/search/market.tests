import ../fixtures { catalog_of, item, january, offer, shop }

fn needs_met(catalog: Catalog, wanted: Preferences) -> List<Int> {
  Market.of(catalog, wanted, january(8)).needs.map(need => catalog.items[need.item].id)
}

test "stock is pooled across shops, unless a pin or the deadline rules one out" {
  split = item(1, 5, [offer(1, 1.00, stock: 3), offer(2, 1.00, stock: 2)])
  catalog = catalog_of([shop(1), shop(2, days: 9)], [split, item(2, 1, [offer(1, 1.00)])])
  expect needs_met(catalog, Preferences {}) == [1, 2]
  expect needs_met(catalog, Preferences { deadline: january(16) }) == [2]
  expect needs_met(catalog, Preferences { pins: Map.of([split], it => (it.id, 1)) }) == [2]
}

test "a minimum that's out of reach can put another out of reach" {
  shared = item(1, 2, [offer(1, 5.00, stock: 1), offer(2, 9.00, stock: 1)])
  items = [shared, item(2, 1, [offer(2, 1.00, stock: 1)]), item(3, 1, [offer(3, 1.00)])]
  catalog = catalog_of([shop(1, minimum: 5.01), shop(2, minimum: 10.00), shop(3)], items)
  expect needs_met(catalog, Preferences {}) == [3]
}
