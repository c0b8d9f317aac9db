import ../fixtures { catalog_of, item, offer, shop }

test "putting a shop or an item again replaces it where it stands" {
  var catalog = catalog_of([shop(1), shop(2)], [item(1, 5, []), item(2, 5, [])])
  catalog.put_shop(shop(1, shipping: 4.50))
  catalog.put_item(item(1, 9, []))
  expect catalog.shops == [shop(1, shipping: 4.50), shop(2)]
  expect catalog.items == [item(1, 9, []), item(2, 5, [])]
}

test "a removed shop takes its offers along, and a late edit can't bring them back" {
  glue = item(1, 1, [offer(1, 2.00), offer(2, 3.00)])
  var catalog = catalog_of([shop(1), shop(2)], [glue])
  catalog.remove_shop(1)
  expect catalog.shops == [shop(2)] and catalog.items[0].offers == [offer(2, 3.00)]
  catalog.put_item(glue)
  expect catalog.items[0].offers == [offer(2, 3.00)]
}

test "a saved catalog reads back, unless its ids clash" {
  catalog = catalog_of([shop(1), shop(2)], [item(7, 1, [offer(1, 0.10, stock: 3)])])
  saved = json.encode(catalog)
  expect json.try_decode<Catalog>(saved) == catalog
  expect json.try_decode<Catalog>(saved.replace(`"id":2`, `"id":1`)) is none
}

test "two items can't be read with the same id" {
  saved = json.encode(catalog_of([], [item(7, 1, []), item(8, 1, [])]))
  expect json.try_decode<Catalog>(saved.replace(`"id":8`, `"id":7`)) is none
}

test "a saved offer from an unknown shop is dropped, and the rest of the catalog is kept" {
  glue = item(7, 1, [offer(9, 1.00), offer(1, 2.00)])
  saved = json.encode(SavedCatalog { shops: [shop(1)], items: [glue] })
  expect json.try_decode<Catalog>(saved) == catalog_of([shop(1)], [item(7, 1, [offer(1, 2.00)])])
}

expect supply([], 10) == 0
expect supply([offer(1, 1, of: 3, stock: 2), offer(2, 1, stock: 1)], 10) == 7
expect supply([offer(1, 1, of: 3)], 10) == 10
