// A whole set of orders. The search only proposes what to buy, and the page only shows Plans, so
// the claims here hold for everything that the shopper sees.
//
// `orders` are those still to be placed. The catalog has the others, and `total` counts both.
import time { Date }
import ./catalog { Catalog, Item, ItemId, Shop, units_placed }
import ./money { Money }
import ./order { Line, Order }
import ./placed { cents_paid }

part proofs/plan

pub type Plan {
  pub readonly catalog: Catalog,
  pub readonly orders: List<Order>,
  pub readonly unavailable: List<Item>,
  pub readonly total: Money,
}
  // Counting placed orders, each item is bought in at least the quantity needed, or is flagged as
  // unavailable.
  claim every item in @catalog.items {
    units_placed(@catalog.placed, item.id) + units_ordered(@orders, item.id) >= item.needed
      or @unavailable.has(item)
  }
  // No more money goes on an item that she's told she won't get.
  claim every item in @unavailable { units_ordered(@orders, item.id) == 0 }
  // An item that she has ordered in full is never flagged.
  claim every item in @unavailable { units_placed(@catalog.placed, item.id) < item.needed }
  // Only items on her list are flagged, and each just once, so they can be counted.
  claim @unavailable == @catalog.items.filter(item => goes_without(@catalog, @orders, item))
  // No offer's stock is exceeded, however its packs are spread over lines.
  claim every item in @catalog.items {
    every position in 0..item.offers.size {
      if item.offers[position].stock is some(stock) {
        packs_ordered(@orders, item.id, position) <= stock
      }
    }
  }
  // The shops, the items and the prices are those that she typed in.
  claim every order in @orders {
    @catalog.shops.has(order.shop) and every line in order.lines { was_entered(@catalog, line) }
  }
  // Each shop gets one new order at most.
  claim every i in 0..@orders.size {
    every j in 0..i { @orders[i].shop.id != @orders[j].shop.id }
  }
  claim @total.units
    == @catalog.placed.sum(order => cents_paid(order)) + @orders.sum(order => order.total.units)

spec fn goes_without(catalog: Catalog, orders: [Order], item: Item) -> Bool {
  units_ordered(orders, item.id) == 0 and units_placed(catalog.placed, item.id) < item.needed
}

spec fn units_ordered(orders: [Order], item: ItemId) -> Int {
  orders.sum(order => units_listed(order.lines, item))
}

spec fn packs_ordered(orders: [Order], item: ItemId, position: Int) -> Int {
  orders.sum(order => packs_listed(order.lines, item, position))
}

pub spec fn units_listed(lines: [Line], item: ItemId) -> Int {
  lines.sum(line => if line.item.id == item { line.offer.pack_size * line.packs } else { 0 })
}

pub spec fn packs_listed(lines: [Line], item: ItemId, position: Int) -> Int {
  lines.sum(line => if line.item.id == item and line.position == position { line.packs } else { 0 })
}

spec fn keeps_the_rules(catalog: Catalog, lines: [Line]) -> Bool {
  (every line in lines { was_entered(catalog, line) })
    and (every item in catalog.items {
      buy_all_or_none(catalog, lines, item) and fit_stock(lines, item)
    })
    and every shop in catalog.shops { meet_minimum(lines, shop) }
}

spec fn was_entered(catalog: Catalog, line: Line) -> Bool {
  line.packs >= 1
    and catalog.items.has(line.item)
    and line.item.offers.get(line.position) == line.offer
}

spec fn buy_all_or_none(catalog: Catalog, lines: [Line], item: Item) -> Bool {
  units = units_listed(lines, item.id)
  units == 0 or units_placed(catalog.placed, item.id) + units >= item.needed
}

spec fn fit_stock(lines: [Line], item: Item) -> Bool {
  every position, offer in item.offers {
    if offer.stock is some(stock) { packs_listed(lines, item.id, position) <= stock }
  }
}

spec fn meet_minimum(lines: [Line], shop: Shop) -> Bool {
  basket = lines.filter(line => line.offer.shop == shop.id)
  basket.is_empty() or basket.sum(line => line.offer.price.units * line.packs) >= shop.minimum.units
}

// Each order has just the lines for its shop, and each line's shop has an order.
spec fn hold_just(orders: [Order], lines: [Line]) -> Bool {
  (every order in orders {
    order.lines == lines.filter(line => line.offer.shop == order.shop.id)
  })
    and every line in lines {
      any order in orders { order.shop.id == line.offer.shop }
    }
}

// Sorts the lines into an order for each shop. Returns none if they break a rule.
pub fn Plan.of(catalog: Catalog, lines: [Line]) -> Plan? {
  claim (result is not none) == keeps_the_rules(catalog, lines)
  claim if result is some(plan) { plan.catalog == catalog }
  claim if result is some(plan) { hold_just(plan.orders, lines) }

  // She's never told that she can't have an item that the proposal buys.
  claim if result is some(plan) {
    every item in plan.unavailable { units_listed(lines, item.id) == 0 }
  }

  if not lines.all(line => is_on_offer(catalog, line)) { return none }
  if not catalog.items.all(item => is_all_or_nothing(catalog, lines, item)) { return none }
  if not catalog.items.all(item => is_in_stock(lines, item)) { return none }
  orders = try orders_for(catalog, lines)
  proof nothing_is_lost(orders, lines)

  unavailable =
    catalog.items.filter(item => units_in(lines, item.id) == 0 and catalog.remainder(item) > 0)
  total = catalog.paid() + Money.units(orders.sum(order => order.total.units))
  Plan { catalog, orders, unavailable, total }
}

// The plan that's always possible.
pub fn Plan.buy_nothing(catalog: Catalog) -> Plan {
  unavailable = catalog.items.filter(item => catalog.remainder(item) > 0)
  Plan { catalog, orders: [], unavailable, total: catalog.paid() }
}

fn orders_for(catalog: Catalog, lines: [Line]) -> List<Order>? {
  proved require every line in lines {
    any shop in catalog.shops { shop.id == line.offer.shop }
  }

  claim if result is some(orders) {
    every i in 0..orders.size {
      catalog.shops.has(orders[i].shop)
        and every j in 0..i { orders[i].shop.id != orders[j].shop.id }
    }
  }

  claim if result is some(orders) { hold_just(orders, lines) }
  claim (result is not none) == every shop in catalog.shops { meet_minimum(lines, shop) }

  var orders = List<Order>()
  for at, shop in catalog.shops {
    invariant every order in orders { catalog.shops[..at].has(order.shop) }

    invariant every line in lines {
      if any done in catalog.shops[..at] { done.id == line.offer.shop } {
        any order in orders { order.shop.id == line.offer.shop }
      }
    }

    basket = lines.filter(line => line.offer.shop == shop.id)
    if not basket.is_empty() { orders.push(try Order.at(shop, basket)) }
  }

  orders
}

fn is_on_offer(catalog: Catalog, line: Line) -> Bool {
  line.packs >= 1
    and catalog.items.has(line.item)
    and line.item.offers.get(line.position) == line.offer
}

pub fn is_all_or_nothing(catalog: Catalog, lines: [Line], item: Item) -> Bool {
  claim result == buy_all_or_none(catalog, lines, item)

  units = units_in(lines, item.id)
  units == 0 or catalog.ordered(item.id) + units >= item.needed
}

fn is_in_stock(lines: [Line], item: Item) -> Bool {
  claim result == fit_stock(lines, item)

  for position, offer in item.offers {
    if offer.stock is some(stock) and packs_in(lines, item.id, position) > stock { return false }
  }

  true
}

fn units_in(lines: [Line], item: ItemId) -> Int {
  claim result == units_listed(lines, item)

  lines.sum(line => if line.item.id == item { line.units() } else { 0 })
}

pub fn packs_in(lines: [Line], item: ItemId, position: Int) -> Int {
  claim result == packs_listed(lines, item, position)

  lines.sum(line => if line.item.id == item and line.position == position { line.packs } else { 0 })
}

pub fn Plan.units_of(self, item: ItemId) -> Int {
  claim result == units_ordered(@orders, item)

  @orders.sum(order => units_in(order.lines, item))
}

pub fn Plan.packs_of(self, item: ItemId, position: Int) -> Int {
  claim result == packs_ordered(@orders, item, position)

  @orders.sum(order => packs_in(order.lines, item, position))
}

pub fn Plan.lacks(self, item: ItemId) -> Bool { @unavailable.any(other => other.id == item) }

// Whether it gets every item that the other plan gets.
pub fn Plan.has_items_of(self, other: Plan) -> Bool { @unavailable.all(it => other.lacks(it.id)) }

// If `other` lacks all that `plan` does, and no greater number, then they lack the same items.
pub proof fn lack_the_same(plan: Plan, other: Plan) {
  require plan.catalog == other.catalog, other.unavailable.size <= plan.unavailable.size
  require every item in plan.unavailable { other.lacks(item.id) }
  claim plan.unavailable == other.unavailable

  wider_filter(
    plan.catalog.items,
    item => goes_without(plan.catalog, plan.orders, item),
    item => goes_without(other.catalog, other.orders, item),
  )
}

pub fn Plan.goods(self) -> Money {
  claim result.units
    == @catalog.placed.sum(order => cents_paid(order) - order.shipping.units)
      + @orders.sum(order => order.goods.units)

  @catalog.placed.sum(order => order.goods()) + @orders.sum(order => order.goods)
}

pub fn Plan.shipping(self) -> Money {
  claim result.units
    == @catalog.placed.sum(order => order.shipping.units)
      + @orders.sum(order => order.shipping.units)
  claim @catalog.placed.sum(order => cents_paid(order) - order.shipping.units)
      + @orders.sum(order => order.goods.units)
      + result.units
    == @total.units

  @catalog.placed.sum(order => order.shipping) + @orders.sum(order => order.shipping)
}

pub fn Plan.still_to_order(self) -> Money {
  claim result.units == @orders.sum(order => order.total.units)

  @total - @catalog.paid()
}

pub fn Plan.parcels(self) -> Int { @catalog.placed.size + @orders.size }

pub fn Plan.is_all_ordered(self) -> Bool {
  claim if result {
    every item in @catalog.items { units_placed(@catalog.placed, item.id) >= item.needed }
  }

  @orders.is_empty() and @unavailable.is_empty()
}

// Returns when the last parcel is due, if the new orders are placed today.
pub fn Plan.last_arrival(self, today: Date) -> Date? {
  (@catalog.placed.map(it => it.arrives_on) + @orders.map(it => it.shop.arrival(today))).max()
}

// Getting more of the list comes first, then paying less, and then having fewer parcels.
pub fn Plan.is_better_than(self, other: Plan) -> Bool {
  if @unavailable.size != other.unavailable.size {
    return @unavailable.size < other.unavailable.size
  }

  if @total != other.total { return @total < other.total }
  @orders.size < other.orders.size
}
