// What the shopper has entered: the shops, the items she needs, the offers for each item, and the
// orders that she has placed.
import fields
import json { Json }
import time { Date }
import ./money { Money, Price }
import ./order { Line, Order }
import ./placed { OrderId, Placed, cents_paid }
import ./plan { packs_in, packs_listed, units_listed }

pub type ShopId = Int
pub type ItemId = Int
pub type Name = Text where not it.is_blank(), "Enter a name."
pub type Quantity = Int where 1 <= it <= 1_000_000, "Enter a whole number from 1 to 1,000,000."
pub type Stock = Int where 0 <= it <= 1_000_000, "Enter a whole number from 0 to 1,000,000."
pub type Days = Int where 0 <= it <= 365, "Enter from 0 to 365 days."

pub data Shop {
  key id: ShopId,
  name: Name,
  shipping: Price,
  free_from: Price? = none,
  minimum: Price = 0,
  days: Days,
}

pub fn Shop.arrival(self, today: Date) -> Date {
  today.plus_days(@days) else panic("delivery takes a year at most")
}

// `price` is for one pack, and `stock` counts packs. With no stock given, there's no limit.
pub data Offer { shop: ShopId, pack_size: Quantity, price: Price, stock: Stock? = none }

// `needed` and the offers' pack sizes are in the same `unit`, which is blank for pieces.
pub data Item {
  key id: ItemId,
  name: Name,
  needed: Quantity,
  unit: Text = "",
  offers: List<Offer> = [],
}

pub type Catalog {
  pub readonly shops: List<Shop>,
  pub readonly items: List<Item>,
  pub readonly placed: List<Placed>,
}
  // No two shops share an id, and no two items or placed orders do.
  claim every i in 0..@shops.size {
    every j in 0..i { @shops[i].id != @shops[j].id }
  }
  claim every i in 0..@items.size {
    every j in 0..i { @items[i].id != @items[j].id }
  }
  claim every i in 0..@placed.size {
    every j in 0..i { @placed[i].id != @placed[j].id }
  }
  // Every offer is from one of the shops.
  claim every item in @items {
    every offer in item.offers {
      any shop in @shops { shop.id == offer.shop }
    }
  }

// A catalog as it's saved, where it may be edited by hand. With no orders placed, it doesn't
// mention them.
pub data SavedCatalog { shops: List<Shop>, items: List<Item>, placed: List<Placed>? = none }

pub Shop is fields.Fields
pub Shop is Json
pub Offer is Json
pub Item is Json
pub SavedCatalog is Json

pub Catalog is StandIn {
  fn stand_in(self) -> SavedCatalog {
    placed = if @placed.is_empty() { none } else { some(@placed) }
    SavedCatalog { shops: @shops, items: @items, placed }
  }

  // An offer from an unknown shop is dropped, since refusing it would lose her the whole list.
  fn from_stand_in(take saved: SavedCatalog) -> Catalog? {
    placed = saved.placed else []
    (shops, items) = (saved.shops, saved.items)
    if has_repeat(shops.map(it => it.id)) or has_repeat(items.map(it => it.id)) { return none }
    if has_repeat(placed.map(it => it.id)) { return none }
    Catalog { items: items.map(item => sold_only_at(shops, item)), shops, placed }
  }
}

// So nothing is refused or dropped from a catalog that the page saved itself.
pub proof fn catalog_reads_back(catalog: Catalog) {
  claim Catalog.from_stand_in(catalog.stand_in()) == catalog
}

fn has_repeat(ids: [Int]) -> Bool {
  claim result == not ids.all_distinct(id => id)

  for at, id in ids {
    if ids[..at].has(id) { return true }
  }

  false
}

fn sold_only_at(shops: [Shop], item: Item) -> Item {
  Item { ..item, offers: item.offers.filter(offer => shops.any(shop => shop.id == offer.shop)) }
}

pub fn Catalog.new() -> Catalog { Catalog { shops: [], items: [], placed: [] } }

pub fn Catalog.shop(self, id: ShopId) -> Shop? { @shops.first_where(shop => shop.id == id) }

pub fn Catalog.item(self, id: ItemId) -> Item? { @items.first_where(item => item.id == id) }

// Whether a placed order has this item, which may since have been removed from the list.
pub fn Catalog.has_placed(self, item: ItemId) -> Bool {
  @placed.any(order => order.lines.any(line => line.item == item))
}

pub spec fn units_placed(placed: [Placed], item: ItemId) -> Int {
  placed.sum(order => order.lines.sum(line => if line.item == item {
    line.pack_size * line.packs
  } else {
    0
  }))
}

// Returns how much of the item is in placed orders.
pub fn Catalog.ordered(self, item: ItemId) -> Int {
  claim result == units_placed(@placed, item) and result >= 0

  @placed.sum(order => order.lines.sum(line => if line.item == item { line.units() } else { 0 }))
}

// Returns how much of the item is still to be ordered.
pub fn Catalog.remainder(self, item: Item) -> Int {
  claim result == max(0, item.needed - units_placed(@placed, item.id))

  max(0, item.needed - @ordered(item.id))
}

// Returns what the placed orders came to, with their shipping.
pub fn Catalog.paid(self) -> Money {
  claim result.units == @placed.sum(order => cents_paid(order))

  Money.units(@placed.sum(order => order.total().units))
}

// Replaces the shop that has this id, or else adds it.
pub fn Catalog.put_shop(edit self, shop: Shop) {
  claim @shops.has(shop) and @items == old @items and @placed == old @placed
  claim every other in old @shops { other.id == shop.id or @shops.has(other) }

  match @shops.find_where(other => other.id == shop.id) {
    some(at) => @shops[at] = shop
    none => @shops.push(shop)
  }
}

spec fn Catalog.known_offers(self, item: Item) -> [Offer] {
  item.offers.filter(offer => @shops.any(shop => shop.id == offer.shop))
}

// The item is there as she entered it, with every offer whose shop exists, in the order given.
pub spec fn Catalog.has_saved(self, item: Item) -> Bool {
  any listed in @items {
    listed == Item { ..item, offers: listed.offers } and listed.offers == @known_offers(item)
  }
}

// The same, but its offers may be in another order.
pub spec fn Catalog.has_in_any_order(self, item: Item) -> Bool {
  any listed in @items {
    listed == Item { ..item, offers: listed.offers }
      and is_permutation(listed.offers, @known_offers(item))
  }
}

// Replaces the item that has this id, or else adds it. Another tab may have removed a shop while
// the item was being edited, so offers from unknown shops are dropped.
pub fn Catalog.put_item(edit self, item: Item) {
  // Its offers are in the order given, unless it was there already and nothing has changed.
  claim @has_saved(item) or (self == old self and @has_in_any_order(item))
  claim @shops == old @shops and @placed == old @placed
  claim every other in old @items { other.id == item.id or @items.has(other) }

  saved = sold_only_at(@shops, item)
  match @items.find_where(other => other.id == item.id) {
    some(at) => if not is_same_item(@items[at], saved) { @items[at] = saved }
    none => @items.push(saved)
  }
}

// The form and a paste each put offers in their own order. That's no change to her list, and
// mustn't be saved as one, since the order settles ties and a basket's lines go by it.
fn is_same_item(a: Item, b: Item) -> Bool {
  a == Item { ..b, offers: a.offers } and in_order(a.offers) == in_order(b.offers)
}

fn in_order(offers: [Offer]) -> List<Offer> {
  offers.sorted_by(offer => (offer.shop, offer.pack_size, offer.price.units, offer.stock else -1))
}

pub fn Catalog.remove_item(edit self, id: ItemId) {
  claim @placed == old @placed and every item in @items { item.id != id }
  claim @shops == old @shops and every other in old @items { other.id == id or @items.has(other) }

  if @items.find_where(item => item.id == id) is some(at) { _ = @items.remove(at) }
}

// The shop's offers go with it.
pub fn Catalog.remove_shop(edit self, id: ShopId) {
  claim @placed == old @placed and every shop in @shops { shop.id != id }
  claim every other in old @shops { other.id == id or @shops.has(other) }

  // No item is lost or otherwise changed, and no other shop's offer.
  claim @items.size == old @items.size and every at, item in old @items {
    @items[at] == Item { ..item, offers: @items[at].offers }
      and every offer in item.offers { offer.shop == id or @items[at].offers.has(offer) }
  }

  if @shops.find_where(shop => shop.id == id) is some(at) { _ = @shops.remove(at) }
  @items = @items.map(item => Item { ..item, offers: item.offers.filter(it => it.shop != id) })
}

// Records the order, and takes its packs off any limited stock.
pub fn Catalog.place(edit self, order: Order, id: OrderId, today: Date) {
  require @placed.all(other => other.id != id)
  claim @placed == old @placed + [Placed.of(order, id, today)] and @shops == old @shops
  claim @items.size == old @items.size
    and every at, item in old @items { is_left_after(order, item, @items[at]) }
  claim every item: ItemId {
    units_placed(@placed, item) == units_placed(old @placed, item) + units_listed(order.lines, item)
  }

  @placed.push(Placed.of(order, id, today))
  @items = @items.map(item => left_after(order, item))
}

// Only the stock has changed, and by just the packs that were ordered.
pub spec fn is_left_after(order: Order, item: Item, left: Item) -> Bool {
  left == Item { ..item, offers: left.offers }
    and left.offers.size == item.offers.size
    and every position, offer in item.offers {
      stock = left.offers[position].stock
      left.offers[position] == Offer { ..offer, stock } and match offer.stock {
        some(had) =>
          stock is some(has) and has + packs_listed(order.lines, item.id, position) == had
        none => stock is none
      }
    }
}

fn left_after(order: Order, item: Item) -> Item {
  claim is_left_after(order, item, result)

  offers = List.filled_by(item.offers.size, position => {
    offer = item.offers[position]
    stock = offer.stock else return offer
    Offer { ..offer, stock: stock - packs_in(order.lines, item.id, position) }
  })

  Item { ..item, offers }
}

// Sets the stock of the line's offer to 0, where it stands.
pub fn Catalog.sell_out(edit self, line: Line) {
  require line.position < line.item.offers.size, @items.has(line.item)
  claim @has_sold_out(line) and @shops == old @shops and @placed == old @placed
  claim every other in old @items { other.id == line.item.id or @items.has(other) }

  at = @items.find_where(item => item.id == line.item.id) else panic("the item is on the list")
  @items[at].offers[line.position].stock = 0
}

// The line's item has each offer in its old place, and only the line's own has changed.
pub spec fn Catalog.has_sold_out(self, line: Line) -> Bool {
  any listed in @items {
    listed == Item { ..line.item, offers: listed.offers }
      and listed.offers.size == line.item.offers.size
      and every at, offer in line.item.offers {
        listed.offers[at] == if at == line.position { Offer { ..offer, stock: 0 } } else { offer }
      }
  }
}

// No stock is given back, since the shop may have sold it.
pub fn Catalog.cancel(edit self, id: OrderId) {
  claim @placed == (old @placed).filter(order => order.id != id)
  claim @shops == old @shops and @items == old @items

  @placed = @placed.filter(order => order.id != id)
}

// Returns how much of `needed` the offers could supply between them.
pub fn supply(offers: [Offer], needed: Int) -> Int {
  min(needed, offers.sum(offer => offer.pack_size * (offer.stock else needed)))
}
