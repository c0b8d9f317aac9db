import ../fixtures { item, offer, shop }
import ./money { Price }

fn line(price: Price, packs: Int, shop_id: Int = 1) -> Line {
  sold = offer(shop_id, price)
  Line { item: item(1, 1, [sold]), position: 0, offer: sold, packs }
}

test "shipping is free at the threshold, and not a cent below it" {
  seller = shop(1, shipping: 4.95, free_from: 30.00)
  expect Order.at(seller, [line(0.10, 300)])?.total == 30.00
  below = Order.at(seller, [line(0.10, 299), line(0.09, 1)]) else panic("it has no minimum")
  expect below.total == 34.94 and below.short_of_free() == 0.01
}

test "a shop with no threshold always charges for shipping" {
  order = Order.at(shop(1, shipping: 3.00), [line(999.99, 3)]) else panic("it has no minimum")
  expect order.total == 3002.97 and order.short_of_free() is none
}

test "shipping doesn't count toward a minimum order" {
  seller = shop(1, shipping: 5.00, minimum: 10.00)
  expect Order.at(seller, [line(9.99, 1)]) is none
  expect Order.at(seller, [line(5.00, 2)])?.total == 15.00
}

test "an order can't be empty, or hold another shop's goods" {
  expect Order.at(shop(1), []) is none
  expect Order.at(shop(1), [line(1.00, 1), line(1.00, 1, shop_id: 2)]) is none
}

test "the lines that are left have to earn free shipping and meet the minimum by themselves" {
  seller = shop(1, shipping: 5.00, free_from: 30.00, minimum: 10.00)
  prices: List<Price> = [10.00, 20.00, 9.99]
  lines = List.filled_by(3, position => Line { ..line(prices[position], 1), position })
  order = Order.at(seller, lines) else panic("it's over the minimum")
  ids = lines.map(it => it.id())
  expect order.without([]) == order and order.total == 39.99
  expect order.without([ids[2]])?.total == 30.00
  expect order.without([ids[0]])?.total == 34.99
  expect order.without([ids[1], ids[2]])?.total == 15.00
  expect order.without([ids[0], ids[1]]) is none
}

test "an order can't be left with no lines, even at a shop with no minimum" {
  order = Order.at(shop(1), [line(1.00, 1)]) else panic("it has no minimum")
  expect order.without([order.lines[0].id()]) is none
}
