// Short ways to build the values that tests need.
import time
import ./rules/catalog { Catalog, Days, Item, Offer, Quantity, Shop, Stock }
import ./rules/money { Price }
import ./rules/order { Line, Order }
import ./rules/preferences { Preferences }
import ./rules/project { Project }

pub fn january(day: Int) -> time.Date { time.Date.of(2027, 1, day) else panic("not in January") }

pub fn shop(
  id: Int,
  shipping: Price = 0,
  free_from: Price? = none,
  minimum: Price = 0,
  days: Days = 3,
) -> Shop {
  Shop { id, name: "Shop {id}", shipping, free_from, minimum, days }
}

pub fn offer(shop_id: Int, price: Price, of: Quantity = 1, stock: Stock? = none) -> Offer {
  Offer { shop: shop_id, pack_size: of, price, stock }
}

pub fn item(id: Int, needed: Quantity, offers: [Offer]) -> Item {
  Item { id, name: "Item {id}", needed, offers }
}

pub fn catalog_of(shops: [Shop], items: [Item]) -> Catalog {
  var made = Catalog()
  for one in shops { made.put_shop(one) }
  for one in items { made.put_item(one) }
  made
}

pub fn project_of(catalog: Catalog, wanted: Preferences) -> Project {
  var made = Project(catalog)
  for pinned, trusted in wanted.pins { made.toggle_pin(pinned, trusted) }
  made.cap_parcels(wanted.max_parcels)
  made.set_deadline(wanted.deadline)
  expect made.wanted == wanted
  made
}

// Places an order on January 1, for packs of the item's offer at this position.
pub fn with_order(take catalog: Catalog, listed: Item, position: Size, packs: Int) -> Catalog {
  line = Line { item: listed, position, offer: listed.offers[position], packs }
  seller = catalog.shop(line.offer.shop) else panic("an offer's shop exists")
  order = Order.at(seller, [line]) else panic("the order is under its minimum")
  catalog.place(order, catalog.placed.size, january(1))
  catalog
}
