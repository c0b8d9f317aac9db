// Short ways to build the values that tests need.
import time
import ./rules/catalog { Catalog, Days, Item, Offer, Quantity, Shop, Stock }
import ./rules/money { Price }

pub fn january(day: Int) -> time.Date { time.Date.of(2027, 1, day) else panic("not in January") }

pub fn shop(
  id: Int,
  shipping: Price = 0,
  free_from: Price? = none,
  minimum: Price = 0,
  days: Days = 3,
) -> Shop {
  Shop { id, name: "Shop {id}", shipping, free_from, minimum, days }
}

pub fn offer(shop_id: Int, price: Price, of: Quantity = 1, stock: Stock? = none) -> Offer {
  Offer { shop: shop_id, pack_size: of, price, stock }
}

pub fn item(id: Int, needed: Quantity, offers: [Offer]) -> Item {
  Item { id, name: "Item {id}", needed, offers }
}

pub fn catalog_of(shops: [Shop], items: [Item]) -> Catalog {
  var made = Catalog()
  for one in shops { made.put_shop(one) }
  for one in items { made.put_item(one) }
  made
}
