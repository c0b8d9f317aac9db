import ../fixtures { catalog_of, item, january, offer, shop }
import ../rules/preferences { Preferences }

test "an order is topped up to its minimum with the cheapest spare packs in stock" {
  items = [item(1, 1, [offer(1, 3.00, stock: 5)]), item(2, 1, [offer(1, 1.10, stock: 2)])]
  catalog = catalog_of([shop(1, shipping: 2.00, minimum: 8.00), shop(2, shipping: 9.00)], items)
  market = Market.of(catalog, Preferences {}, january(8))

  var cart = Cart.cheapest_of_each(market)
  expect cart.total(market) is none
  expect cart.meet_minimums(market)
  expect cart.lines(market, catalog).map(line => line.packs) == [2, 2]
  expect cart.total(market) == 1020 and cart.packs_at == [4, 0]
  expect not cart.top_up(market, 0, 1721) and cart.top_up(market, 0, 1720)
}
