// Reads offers that were copied from a spreadsheet.
import csv
import unicode
import ./catalog { Catalog, Item, ItemId, Name, Offer, Quantity, Shop, Stock }
import ./money { Currency, Money, Price }

pub const headings = ["Item", "Needed", "Shop", "Price", "Pack size", "Stock", "Unit"]

// A bare quote is usually a mark for inches.
const leniency = csv.Leniency { quotes: :allow_bare, trim_around_quotes: true }

pub data BadRow { line: Int, problem: Text }

type BadCell { problem: Text }

// What one row said. Unless it `gives_stock`, its offer's stock was left blank.
data Row { item: ItemId, name: Text, needed: Quantity?, offer: Offer?, gives_stock: Bool }

// Returns the catalog with these rows added, or fails at the first that doesn't make sense. Items
// and shops are matched by name, and a row replaces that shop's offer of the same pack size.
pub fn with_rows(take catalog: Catalog, text: Str, currency: Currency) -> Catalog {
  claim if succeeds { keeps_units(old catalog.items, result.items) }
  claim if succeeds {
    result.shops == old catalog.shops and result.placed == old catalog.placed
  }

  // A new item starts with nothing ordered.
  claim if succeeds { are_unordered(result, old catalog.items.size) }

  separator: csv.Separator = if text.has('\t') { '\t' } else { csv.guess_separator(text) }
  var rows_by_item = Map<ItemId, List<(Int, Row)>>()

  // Each line is read by itself, so that a quote that's left open can't swallow the next.
  for at, written in text.replace("\r\n", "\n").replace("\r", "\n").lines() {
    line = at + 1
    var reader = csv.reader(csv.repair(written, separator, leniency: leniency), separator)
    has_row = reader.next() catch _ { fail BadRow { line, problem: "its quotes don't match up" } }
    if not has_row { continue }

    cells = reader.row.map(cell => "{unicode.trim(cell)}")
    if cells.all(cell => cell.is_empty()) or is_heading(cells) { continue }
    if separator == ',' and cut_number(reader.row) is some(number) {
      fail BadRow { line, problem: "“{number}” could be one number or two" }
    }

    row = add_row(edit catalog, cells, currency) catch e {
      fail BadRow { line, problem: e.problem }
    }

    edit earlier_rows = rows_by_item.get_or_insert(row.item, [])
    for (earlier_line, earlier) in earlier_rows {
      if disagreement(row, earlier, earlier_line) is some(problem) { fail BadRow { line, problem } }
    }

    earlier_rows.push((line, row))
  }

  catalog
}

// Says how a row contradicts an earlier one for its item, on that line. A blank contradicts
// nothing.
fn disagreement(row: Row, earlier: Row, line: Int) -> Text? {
  differs = "of {row.name} differs from the one on line {line}"
  if row.needed is some(needed) and earlier.needed is some(other) and needed != other {
    return "the quantity needed {differs}"
  }

  (offer, rival) = (try row.offer, try earlier.offer)
  if not is_same_pack(offer, rival) { return none }
  if offer.price != rival.price {
    return "the price {differs}, for the same shop and pack size"
  }

  if row.gives_stock and earlier.gives_stock and offer.stock != rival.stock {
    return "the stock {differs}, for the same shop and pack size"
  }

  none
}

// Every item is still in its place, with its unit spelled as it was.
spec fn keeps_units(earlier: [Item], later: [Item]) -> Bool {
  earlier.size <= later.size
    and every at, item in earlier { later[at].id == item.id and later[at].unit == item.unit }
}

// No placed order has any of the items from this position on.
spec fn are_unordered(catalog: Catalog, from: Int) -> Bool {
  every at in from..catalog.items.size { not catalog.has_placed(catalog.items[at].id) }
}

// Each item still has an offer with the same stock, for each shop and pack size that it had.
spec fn keeps_stock(earlier: [Item], later: [Item]) -> Bool {
  earlier.size <= later.size and every at, item in earlier {
    every offer in item.offers {
      any kept in later[at].offers { kept == Offer { ..offer, price: kept.price } }
    }
  }
}

// Headings in another order aren't skipped, so that their columns can't be mistaken for these.
fn is_heading(cells: [Text]) -> Bool {
  cells.size <= headings.size and is_same_name(cells.join(","), headings[..cells.size].join(","))
}

// In "Alder, 4,50", only the first comma has a space after it, so the second may be part of a
// number.
fn cut_number(row: [Text]) -> Text? {
  price_column = 3
  for at in price_column..row.size - 1 {
    (cell, next) = (row[at], row[at + 1])
    if cell.starts_with(" ") and not cell.is_blank() and next.bytes.first() is some('0'..='9') {
      return "{cell.trim()},{next.trim()}"
    }
  }

  none
}

fn is_same_name(a: Str, b: Str) -> Bool { unicode.name_key(a) == unicode.name_key(b) }

fn is_counted_in(item: Item, unit: Str) -> Bool {
  is_same_name(unit, if item.unit.is_blank() { "pieces" } else { item.unit })
}

fn add_row(edit catalog: Catalog, take cells: List<Text>, currency: Currency) -> Row {
  claim keeps_units(old catalog.items, catalog.items)
  claim are_unordered(catalog, old catalog.items.size)
  claim catalog.shops == old catalog.shops and catalog.placed == old catalog.placed

  // A row that gives a unit can only add or change an item that's counted in that unit.
  claim if (old cells).get(6) is some(given) and not given.is_blank() {
    every listed in catalog.items {
      old catalog.items.has(listed) or listed.unit == given or is_counted_in(listed, given)
    }
  }

  // It can only change an item if it names that one, and no other.
  claim if (old cells).first() is some(given) {
    every listed in old catalog.items {
      catalog.items.has(listed)
        or (is_same_name(listed.name, given)
          and (old catalog.items).count(it => is_same_name(it.name, given)) == 1)
    }
  }

  // A row that gives no stock changes none.
  claim if ((old cells).get(5) else "") == "" { keeps_stock(old catalog.items, catalog.items) }

  cells.grow_by(max(0, headings.size - cells.size), "")
  [name, needed, shop, price, pack_size, stock, unit] = cells
    else fail BadCell { problem: "it has too many columns" }

  var item = item_named(catalog, name, needed, unit)
  var row = Row {
    item: item.id,
    name: item.name,
    needed: if needed.is_empty() { none } else { item.needed },
    offer: none,
    gives_stock: not stock.is_empty(),
  }

  if not (shop.is_empty() and price.is_empty()) {
    offer = Offer {
      shop: shop_named(catalog, shop).id,
      price: price_in(currency, price),
      pack_size: if pack_size.is_empty() { 1 } else { read_quantity(pack_size) },
      stock: read_stock(stock),
    }

    put_offer(edit item, offer, row.gives_stock)
    row.offer = offer
  }

  prove if stock.is_empty() {
    every listed in catalog.items {
      if listed.id == item.id {
        every had in listed.offers {
          any kept in item.offers { kept == Offer { ..had, price: kept.price } }
        }
      }
    }
  }

  catalog.put_item(item)
  row
}

fn is_same_pack(a: Offer, b: Offer) -> Bool { a.shop == b.shop and a.pack_size == b.pack_size }

// The item's form lets a shop have several offers of one size. Without a stock, each keeps its own.
fn put_offer(edit item: Item, offer: Offer, gives_stock: Bool) {
  claim every other in old item.offers { is_same_pack(other, offer) or item.offers.has(other) }
  claim if not gives_stock {
    every other in old item.offers {
      not is_same_pack(other, offer) or item.offers.has(Offer { ..other, price: offer.price })
    }
  }

  repriced =
    item.offers.filter(it => is_same_pack(it, offer)).map(it => Offer { ..it, price: offer.price })
  item.offers.retain(it => not is_same_pack(it, offer))
  if gives_stock or repriced.is_empty() {
    item.offers.push(offer)
  } else {
    item.offers.append(repriced)
  }
}

fn shop_named(catalog: Catalog, text: Str) -> Shop {
  match catalog.shops.filter(it => is_same_name(it.name, text)) {
    [only] => only
    [] => fail BadCell { problem: "“{text}” isn't one of your shops yet" }
    else => fail BadCell { problem: "more than one of your shops is called “{text}”" }
  }
}

fn item_named(catalog: Catalog, text: Str, needed: Str, unit: Str) -> Item {
  if catalog.items.count(it => is_same_name(it.name, text)) > 1 {
    fail BadCell { problem: "more than one of your items is called “{text}”" }
  }

  if catalog.items.first_where(it => is_same_name(it.name, text)) is some(known) {
    check_unit(known, unit)
    return if needed.is_empty() { known } else { Item { ..known, needed: read_quantity(needed) } }
  }

  name = Name.of(text) else fail BadCell { problem: "the item has no name" }
  if needed.is_empty() {
    fail BadCell { problem: "a new item has to say how much is needed" }
  }

  Item { id: unused_id(catalog), name, needed: read_quantity(needed), unit }
}

fn unused_id(catalog: Catalog) -> ItemId {
  claim not catalog.has_placed(result) and every item in catalog.items { item.id != result }

  var id = catalog.items.map(it => it.id).max() else 1
  while catalog.item(id) is not none or catalog.has_placed(id) { id = id +% 1 }
  id
}

// Units aren't converted, so a row has to give its item's own unit or leave it blank.
fn check_unit(item: Item, unit: Str) {
  if unit.is_blank() or is_counted_in(item, unit) { return }
  own = if item.unit.is_blank() { "pieces" } else { "“{item.unit}”" }
  fail BadCell { problem: "the unit is “{unit}”, but {item.name} is counted in {own}" }
}

fn read_quantity(text: Str) -> Quantity {
  if text.to_int() is some(number) and Quantity.of(number) is some(quantity) { return quantity }
  fail BadCell { problem: "“{text}” isn't a whole number from 1 to 1000000" }
}

fn read_stock(text: Str) -> Stock? {
  if text.is_empty() or is_same_name(text, "unlimited") { return none }
  if text.to_int() is some(number) and Stock.of(number) is some(stock) { return stock }
  fail BadCell { problem: "“{text}” isn't a number of packs in stock" }
}

fn price_in(currency: Currency, text: Str) -> Price {
  if sign_of(text) is some(sign) and sign != currency.sign {
    fail BadCell { problem: "the price is in “{sign}”, but your list is in {currency.code}" }
  }

  read_price(text) else fail BadCell { problem: "“{text}” isn't a price" }
}

// Takes "$4.50" or "4,50 €". It refuses "1,500", which could be either of two amounts.
fn read_price(text: Str) -> Price? {
  digits = unicode.trim(without_sign(text)).replace(",", ".")
  if digits.cut('.').1 is some(cents) and cents.size > 2 { return none }
  Price.of(try Money.read(digits))
}

fn sign_of(price: Str) -> Char? {
  chars = price.chars.list()
  ends = [try chars.first(), try chars.last()]
  ends.first_where(end => unicode.category(end) == :currency_symbol)
}

fn without_sign(price: Str) -> Str {
  sign = "{sign_of(price) else return price}"
  price.strip_prefix(sign) else price.strip_suffix(sign) else panic("a sign is at one end")
}
