// What the shopper has typed in: the shops, the items she needs, and the offers for each item.
import fields
import json { Json }
import ./money { Price }

pub type ShopId = Int
pub type ItemId = Int
pub type Name = Text where not it.is_blank(), "Enter a name."
pub type Quantity = Int where 1 <= it <= 1_000_000, "Enter a whole number from 1 to 1,000,000."
pub type Stock = Int where 0 <= it <= 1_000_000, "Enter a whole number from 0 to 1,000,000."
pub type Days = Int where 0 <= it <= 365, "Enter from 0 to 365 days."

pub data Shop {
  key id: ShopId,
  name: Name,
  shipping: Price,
  free_from: Price? = none,
  minimum: Price = 0,
  days: Days,
}

// `price` is for one pack, and `stock` counts packs. With no stock given, there's no limit.
pub data Offer { shop: ShopId, pack_size: Quantity, price: Price, stock: Stock? = none }

// `needed` and the offers' pack sizes are in the same `unit`, which is blank for pieces.
pub data Item {
  key id: ItemId,
  name: Name,
  needed: Quantity,
  unit: Text = "",
  offers: List<Offer> = [],
}

pub type Catalog { pub readonly shops: List<Shop>, pub readonly items: List<Item> }
  // No two shops share an id, and no two items do.
  // allow(slow-guard): One person's list has tens of shops at most.
  claim every i in 0..@shops.size {
    every j in 0..i { @shops[i].id != @shops[j].id }
  }
  // allow(slow-guard): One person's list has hundreds of items at most.
  claim every i in 0..@items.size {
    every j in 0..i { @items[i].id != @items[j].id }
  }

pub Shop is fields.Fields
pub Shop is Json
pub Offer is Json
pub Item is Json
pub Catalog is Json

pub fn Catalog.new() -> Catalog { Catalog { shops: [], items: [] } }

pub fn Catalog.shop(self, id: ShopId) -> Shop? { @shops.first_where(shop => shop.id == id) }

pub fn Catalog.item(self, id: ItemId) -> Item? { @items.first_where(item => item.id == id) }

// Replaces the shop that has this id, or else adds it.
pub fn Catalog.put_shop(edit self, shop: Shop) {
  claim @shops.has(shop) and @items == old @items

  match @shops.find_where(other => other.id == shop.id) {
    some(at) => @shops[at] = shop
    none => @shops.push(shop)
  }
}

// Replaces the item that has this id, or else adds it. Another tab may have removed a shop while
// the item was being edited, so offers from unknown shops are dropped.
pub fn Catalog.put_item(edit self, take item: Item) {
  item.offers.retain(offer => @shop(offer.shop) is not none)
  match @items.find_where(other => other.id == item.id) {
    some(at) => @items[at] = item
    none => @items.push(item)
  }
}

pub fn Catalog.remove_item(edit self, id: ItemId) {
  claim every item in @items { item.id != id }

  if @items.find_where(item => item.id == id) is some(at) { _ = @items.remove(at) }
}

// The shop's offers go with it.
pub fn Catalog.remove_shop(edit self, id: ShopId) {
  if @shops.find_where(shop => shop.id == id) is some(at) { _ = @shops.remove(at) }
  @items = @items.map(item => Item { ..item, offers: item.offers.filter(it => it.shop != id) })
}

// Returns how much of `needed` the offers could supply between them.
pub fn supply(offers: [Offer], needed: Quantity) -> Int {
  min(needed, offers.sum(offer => offer.pack_size * (offer.stock else needed)))
}
