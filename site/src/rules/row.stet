// Reads what one pasted line says about her list. Nothing here changes the list.
import unicode
import ./catalog { Catalog, Item, ItemId, Name, Offer, Quantity, Shop, Stock }
import ./cells { Cells, Refusal, is_same_name }
import ./money { Currency, Money, Price }

// `item` is the one that the row names, as it's now listed, or else a new one with no offers.
pub data Row { cells: Cells, item: Item, needed: Quantity?, offer: Offer? }

// If it doesn't, its offer has no limit, but that mustn't replace a stock that she has entered.
pub fn Row.gives_stock(self) -> Bool { not @cells.at(:stock).is_empty() }

// Its item is on the list as it stands, or has an id that's new.
pub spec fn Row.fits(self, catalog: Catalog) -> Bool {
  catalog.items.has(@item) or is_unused(@item.id, catalog)
}

// Its item is counted in any unit that it gives.
pub spec fn Row.has_right_unit(self) -> Bool {
  unit = @cells.at(:unit)
  unit.is_blank() or @item.unit == unit or is_counted_in(@item, unit)
}

// If its item is on the list, that's the only one with the name that it gives.
pub spec fn Row.has_right_name(self, catalog: Catalog) -> Bool {
  name = @cells.at(:item)
  if catalog.items.has(@item) {
    is_same_name(@item.name, name) and catalog.items.count(it => is_same_name(it.name, name)) == 1
  }
}

// Fails at the first cell that doesn't make sense. Items and shops are matched by name.
pub fn Row.read(cells: Cells, catalog: Catalog, currency: Currency) -> Row {
  claim if succeeds { result.cells == cells and result.fits(catalog) }
  claim if succeeds { result.has_right_unit() and result.has_right_name(catalog) }

  item = listed_item(cells, catalog) else new_item(cells, catalog)
  needed = read_quantity(cells.at(:needed))
  Row { cells, item, needed, offer: read_offer(cells, catalog, currency) }
}

fn listed_item(cells: Cells, catalog: Catalog) -> Item? {
  name = cells.at(:item)
  match catalog.items.filter(it => is_same_name(it.name, name)) {
    [only] => {
      check_unit(only, cells.at(:unit))
      only
    }
    [] => none
    else => fail Refusal { problem: "more than one of your items is called “{name}”" }
  }
}

fn new_item(cells: Cells, catalog: Catalog) -> Item {
  name = Name.of(cells.at(:item)) else fail Refusal { problem: "the item has no name" }
  needed = read_quantity(cells.at(:needed))
    else fail Refusal { problem: "a new item has to say how much is needed" }
  Item { id: unused_id(catalog), name, needed, unit: cells.at(:unit) }
}

spec fn is_unused(id: ItemId, catalog: Catalog) -> Bool {
  not catalog.has_placed(id) and every item in catalog.items { item.id != id }
}

fn unused_id(catalog: Catalog) -> ItemId {
  claim is_unused(result, catalog)

  // A list that was edited by hand may have the largest id there is, so the count wraps around.
  var id = catalog.items.map(it => it.id).max() else 1
  while catalog.item(id) is not none or catalog.has_placed(id) { id = id +% 1 }
  id
}

// Units aren't converted, so a row has to give its item's own unit or leave it blank.
fn check_unit(item: Item, unit: Str) {
  if unit.is_blank() or is_counted_in(item, unit) { return }
  own = if item.unit.is_blank() { "pieces" } else { "“{item.unit}”" }
  fail Refusal { problem: "the unit is “{unit}”, but {item.name} is counted in {own}" }
}

pub fn is_counted_in(item: Item, unit: Str) -> Bool {
  is_same_name(unit, if item.unit.is_blank() { "pieces" } else { item.unit })
}

// With no shop and no price, a row has no offer, and its pack size and stock aren't read.
fn read_offer(cells: Cells, catalog: Catalog, currency: Currency) -> Offer? {
  if cells.at(:shop).is_empty() and cells.at(:price).is_empty() { return none }
  Offer {
    shop: shop_named(catalog, cells.at(:shop)).id,
    price: price_in(currency, cells.at(:price)),
    pack_size: read_quantity(cells.at(:pack_size)) else 1,
    stock: read_stock(cells.at(:stock)),
  }
}

fn shop_named(catalog: Catalog, text: Str) -> Shop {
  match catalog.shops.filter(it => is_same_name(it.name, text)) {
    [only] => only
    [] => fail Refusal { problem: "“{text}” isn't one of your shops yet" }
    else => fail Refusal { problem: "more than one of your shops is called “{text}”" }
  }
}

// Returns none for a blank.
fn read_quantity(text: Str) -> Quantity? {
  if text.is_empty() { return none }
  if text.to_int() is some(number) and Quantity.of(number) is some(quantity) { return quantity }
  fail Refusal { problem: "“{text}” isn't a whole number from 1 to 1000000" }
}

fn read_stock(text: Str) -> Stock? {
  if text.is_empty() or is_same_name(text, "unlimited") { return none }
  if text.to_int() is some(number) and Stock.of(number) is some(stock) { return stock }
  fail Refusal { problem: "“{text}” isn't a number of packs in stock" }
}

fn price_in(currency: Currency, text: Str) -> Price {
  if sign_of(text) is some(sign) and sign != currency.sign {
    fail Refusal { problem: "the price is in “{sign}”, but your list is in {currency.code}" }
  }

  read_price(text) else fail Refusal { problem: "“{text}” isn't a price" }
}

// Takes "$4.50" or "4,50 €". It refuses "1,500", which could be either of two amounts.
fn read_price(text: Str) -> Price? {
  digits = unicode.trim(without_sign(text)).replace(",", ".")
  if digits.cut('.').1 is some(cents) and cents.size > 2 { return none }
  Price.of(try Money.read(digits))
}

fn sign_of(price: Str) -> Char? {
  chars = price.chars.list()
  ends = [try chars.first(), try chars.last()]
  ends.first_where(end => unicode.category(end) == :currency_symbol)
}

fn without_sign(price: Str) -> Str {
  sign = "{sign_of(price) else return price}"
  price.strip_prefix(sign) else price.strip_suffix(sign) else panic("a sign is at one end")
}
