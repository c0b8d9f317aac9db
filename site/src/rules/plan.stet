// A whole set of orders. The search only proposes what to buy, and the page only shows Plans, so
// the claims here hold for everything that the shopper sees.
import ./catalog { Catalog, Item, ItemId }
import ./money { Money }
import ./order { Line, Order }

pub type Plan {
  pub readonly catalog: Catalog,
  pub readonly orders: List<Order>,
  pub readonly unavailable: List<Item>,
  pub readonly total: Money,
}
  // Each item is bought in at least the quantity needed, or is flagged as unavailable.
  claim every item in @catalog.items {
    units_ordered(@orders, item.id) >= item.needed or @unavailable.has(item)
  }
  // No money goes on an item that she's told she won't get.
  claim every item in @unavailable { units_ordered(@orders, item.id) == 0 }
  // No offer's stock is exceeded, however its packs are spread over lines.
  claim every item in @catalog.items {
    every position in 0..item.offers.size {
      if item.offers[position].stock is some(stock) {
        packs_ordered(@orders, item.id, position) <= stock
      }
    }
  }
  // The shops, the items and the prices are those that she typed in.
  claim every order in @orders {
    @catalog.shops.has(order.shop) and every line in order.lines {
      line.packs >= 1
        and @catalog.items.has(line.item)
        and line.item.offers.get(line.position) == line.offer
    }
  }
  // Each shop gets one order at most.
  claim every i in 0..@orders.size {
    every j in 0..i { @orders[i].shop.id != @orders[j].shop.id }
  }
  claim @total.units == @orders.sum(order => order.total.units)

spec fn units_ordered(orders: [Order], item: ItemId) -> Int {
  orders.sum(order => order.lines.sum(line => if line.item.id == item {
    line.offer.pack_size * line.packs
  } else {
    0
  }))
}

spec fn packs_ordered(orders: [Order], item: ItemId, position: Int) -> Int {
  orders.sum(
    order => order.lines.sum(line => if line.item.id == item and line.position == position {
      line.packs
    } else {
      0
    })
  )
}

// Sorts the lines into an order for each shop. Returns none if they break a rule.
pub fn Plan.of(catalog: Catalog, lines: [Line]) -> Plan? {
  claim if result is some(plan) { plan.catalog == catalog }

  orders = try orders_for(catalog, lines)
  if not orders.all(order => order.lines.all(line => is_on_offer(catalog, line))) { return none }
  if not catalog.items.all(item => is_all_or_nothing(orders, item)) { return none }
  if not catalog.items.all(item => is_in_stock(orders, item)) { return none }

  unavailable = catalog.items.filter(item => units_in(orders, item.id) == 0)
  Plan { catalog, orders, unavailable, total: Money.units(orders.sum(order => order.total.units)) }
}

// The plan that's always possible.
pub fn Plan.buy_nothing(catalog: Catalog) -> Plan {
  Plan { catalog, orders: [], unavailable: catalog.items, total: 0 }
}

fn orders_for(catalog: Catalog, lines: [Line]) -> List<Order>? {
  claim if result is some(orders) {
    every i in 0..orders.size {
      catalog.shops.has(orders[i].shop)
        and every j in 0..i { orders[i].shop.id != orders[j].shop.id }
    }
  }

  var orders = List<Order>()
  for at, shop in catalog.shops {
    invariant every order in orders { catalog.shops[..at].has(order.shop) }

    basket = lines.filter(line => line.offer.shop == shop.id)
    if not basket.is_empty() { orders.push(try Order.at(shop, basket)) }
  }

  orders
}

fn is_on_offer(catalog: Catalog, line: Line) -> Bool {
  line.packs >= 1
    and catalog.items.has(line.item)
    and line.item.offers.get(line.position) == line.offer
}

fn is_all_or_nothing(orders: [Order], item: Item) -> Bool {
  units = units_in(orders, item.id)
  units == 0 or units >= item.needed
}

fn is_in_stock(orders: [Order], item: Item) -> Bool {
  for position, offer in item.offers {
    if offer.stock is some(stock) and packs_in(orders, item.id, position) > stock { return false }
  }

  true
}

fn units_in(orders: [Order], item: ItemId) -> Int {
  orders.sum(order => order.lines.sum(line => if line.item.id == item { line.units() } else { 0 }))
}

fn packs_in(orders: [Order], item: ItemId, position: Int) -> Int {
  orders.sum(
    order => order.lines.sum(line => if line.item.id == item and line.position == position {
      line.packs
    } else {
      0
    })
  )
}

pub fn Plan.units_of(self, item: ItemId) -> Int { units_in(@orders, item) }

pub fn Plan.packs_of(self, item: ItemId, position: Int) -> Int { packs_in(@orders, item, position) }

pub fn Plan.lacks(self, item: ItemId) -> Bool { @unavailable.any(other => other.id == item) }

pub fn Plan.goods(self) -> Money { @orders.sum(order => order.goods) }

pub fn Plan.shipping(self) -> Money { @orders.sum(order => order.shipping) }

// Getting more of the list comes first, then paying less, and then having fewer parcels.
pub fn Plan.is_better_than(self, other: Plan) -> Bool {
  if @unavailable.size != other.unavailable.size {
    return @unavailable.size < other.unavailable.size
  }

  if @total != other.total { return @total < other.total }
  @orders.size < other.orders.size
}
