import ../fixtures { catalog_of, item, offer, shop }
import ./catalog { Shop, Stock }
import ./cells { headings }
import ./money { Money, Price }

const typed_in =
  catalog_of([shop(1), shop(2)], [item(5, 3, [offer(1, 9.00), offer(1, 20.00, of: 3)])])

fn paste(catalog: Catalog, text: Str) -> Catalog { with_rows(catalog, text, :usd) }

test "rows add an item and its offers, under an optional heading" {
  text = "item\tneeded\tshop\tprice\r\n"
    + "Rope, blue\t20\tshop 1\t$4.50\t10\t3\tm\r\n\r\n"
    + "ROPE, BLUE\t\tShop 2\t0,55 $"
  offers = [offer(1, 4.50, of: 10, stock: 3), offer(2, 0.55)]
  expect paste(typed_in, text).items[1..]
    == [Item { id: 6, name: "Rope, blue", needed: 20, unit: "m", offers }]
}

test "a row replaces the offer of the same size, so pasting twice does no harm" {
  once = paste(typed_in, "Item 5, 4, Shop 1, 8.00")
  expect once.items == [item(5, 4, [offer(1, 20.00, of: 3), offer(1, 8.00)])]
  expect paste(once, "Item 5, 4, Shop 1, 8.00") == once
}

test "rows agree if their numbers do, however they're written, and names ignore case" {
  expect paste(typed_in, "10 mΩ,7,Shop 1,4,,02\n10 MΩ,07,shop 1,4.00,1,2").items[1..]
    == [Item { id: 6, name: "10 mΩ", needed: 7, offers: [offer(1, 4.00, stock: 2)] }]
}

test "a name can have a mark for inches" {
  expect paste(typed_in, `1/4" dowel, 2, Shop 1, 0.80`).items[1].name == `1/4" dowel`
}

test "a bad row is refused by its line" {
  bad = each(
    "Glue,1,Shop 9,2",
    "Glue,0,Shop 1,2",
    "Glue,,Shop 1,2",
    ",1,Shop 1,2",
    "Glue,1,Shop 1,-2",
    "Glue,1,Shop 1",
    "Glue,1,Shop 1,2,1.5",
    "Glue,1,Shop 1,2,1,lots",
    "Glue,1,Shop 1,2,1,1,g,more",
    `"Glue,1`,
    "Item,Needed,Shop,Pack size,Price",
  )
  expect paste(typed_in, "Tape,2\n{bad}") fails BadRow { line: 2, .. }
}

test "a row may spell out that its item is counted in pieces, but not abbreviate it" {
  expect paste(typed_in, "Item 5,,,,,,Pieces") == typed_in
  expect paste(typed_in, "Item 5,,,,,,pcs") fails BadRow { line: 1, .. }
}

test "a row in another unit is told so, even if its size isn't whole" {
  expect paste(typed_in, "Resin,500,,,,,ml\nRESIN,0.5,Shop 1,6.00,0.5,,l") fails BadRow {
    line: 2,
    problem: "the unit is “l”, but Resin is counted in “ml”",
  }
}

// Cells for the Unit column, and the unit that each one names.
table UnitCell | written: Str | meaning: Str {
  blank        | ""           | ""
  spaces       | "  "         | ""
  ml           | "ml"         | "ml"
  capital_ml   | " ML "       | "ml"
  litres       | "l"          | "l"
  pieces       | "Pieces"     | "pieces"
}

type Supply = resin | screws
data UnitRow { supply: Supply, needed: Quantity?, pack_size: Quantity?, unit: UnitCell }

// A long paste of random rows would nearly always be refused.
type Paste = List<UnitRow> where it.size <= 4

fn UnitRow.text(self) -> Text {
  needed = @needed.map(it => "{it}") else ""
  offered = @pack_size.map(it => "Shop 1,2.00,{it}") else ",,"
  "{@supply.name},{needed},{offered},,{@unit.written}"
}

// Returns the line of the first bad row, given the rows that earlier pastes added.
fn first_bad_line(accepted: [UnitRow], rows: [UnitRow]) -> Int? {
  for at, row in rows {
    first = (accepted + rows[..at]).first_where(it => it.supply == row.supply) else row
    own_unit = if first.unit.meaning == "" { "pieces" } else { first.unit.meaning }
    is_other_unit = row.unit.meaning != "" and row.unit.meaning != own_unit
    given = rows[..=at].filter(it => it.supply == row.supply).filter_map(it => it.needed)
    if first.needed is none or is_other_unit or Set.of(given).size > 1 { return at + 1 }
  }

  none
}

test "every pasted number stays in the unit that it was given in" (pastes: List<Paste>) {
  var catalog = catalog_of([shop(1)], []), accepted = List<UnitRow>()
  for rows in pastes {
    bad_line = first_bad_line(accepted, rows)
    catalog = paste(catalog, rows.map(row => row.text()).join("\n")) catch e {
      expect e.line == bad_line
      continue
    }

    expect bad_line is none
    accepted.extend(rows)
  }

  for supply in Supply.all {
    given = accepted.filter(row => row.supply == supply)
    first = given.first() else continue
    listed = catalog.items.first_where(it => it.name == supply.name) else panic("it wasn't added")
    expect listed.unit == first.unit.written.trim()
    expect listed.needed == given.filter_map(row => row.needed).last()
    expect Set.of(listed.offers.map(it => it.pack_size))
      == Set.of(given.filter_map(row => row.pack_size))
  }
}

test "a price with its sign in the middle isn't read as a hundred times as much" {
  expect paste(typed_in, "Glue\t1\tShop 1\t4€50") fails BadRow {
    line: 1,
    problem: "“4€50” isn't a price",
  }
}

test "a price of 4,50 in a row with commas doesn't become 4.00 for a pack of 50" {
  expect paste(typed_in, "Glue, 10, Shop 1, 4,50") fails BadRow {
    line: 1,
    problem: "“4,50” could be one number or two",
  }
}

type Cents = Int where 0 <= it <= 999
type Count = Int where 1 <= it <= 2000

test "a number with a comma in it is never read as two" (cents: Cents, size: Count, stock: Count) {
  price = Price.of(Money.units(cents)) else panic("it's under ten")
  numbers = [
    "{each("", "$")}{price}".replace(".", each(".", ",")),
    each("{size}", size.with_commas()),
    each("{stock}", stock.with_commas()),
  ]
  columns = each(1..=3)
  row = "Glue, 10, Shop 1, {numbers[..columns].join(", ")}"
  if numbers[..columns].any(number => number.has(',')) {
    expect paste(typed_in, row) fails BadRow { line: 1, .. }
    return
  }

  var meant = offer(1, price)
  if columns > 1 { meant.pack_size = size }
  if columns > 2 { meant.stock = stock }
  for separator in [", ", ",", ";", "\t"] {
    expect paste(typed_in, row.replace(", ", separator)).items[1].offers == [meant]
  }
}

test "a row for one of two items with the same name doesn't change the other" {
  resistors = [Item { id: 1, name: "10 mΩ", needed: 50 }, Item { id: 2, name: "10 MΩ", needed: 2 }]
  expect paste(catalog_of([shop(1)], resistors), "10 MΩ, 2, Shop 1, 0.10") fails BadRow {
    line: 1,
    problem: "more than one of your items is called “10 MΩ”",
  }
}

type Word = oak | elm
type Words = List<Word> where it.size <= 3

test "a row goes just to the one item and shop that it names" (items: Words, shops: Words) {
  before = catalog_of(
    List.filled_by(shops.size, id => Shop { ..shop(id), name: "{shops[id].name} shop" }),
    List.filled_by(items.size, id => Item { id, name: "{items[id].name} strip", needed: 1 }),
  )
  is_clear = items.count(it => it == :oak) <= 1 and shops.count(it => it == :oak) == 1
  after = paste(before, "Oak strip, 7, Oak shop, 2.00") catch _ {
    expect not is_clear
    return
  }

  expect is_clear
  changed = after.items.filter(it => not before.items.has(it))
  expect changed.size == 1 and changed[0] == after.items[items.find(:oak) else items.size]
  expect changed[0].needed == 7 and changed[0].offers.map(it => some(it.shop)) == [shops.find(:oak)]
}

test "an item can be pasted into a list that already has the largest id" {
  saved = catalog_of([], [item(Int.max_value(), 1, []), item(Int.min_value(), 1, [])])
  expect paste(saved, "Tape,2").items.size == 3
}

test "a pasted item is added after the others, whatever their ids" (ids: List<Int>) {
  before = catalog_of([], ids.map(id => item(id, 1, [])))
  after = paste(before, "Tape,2").items
  expect after[..after.size - 1] == before.items and after.last()?.name == "Tape"
}

// Cells for the Stock column, and the limit that each one sets.
table StockCell | written: Str  | limit: Stock? {
  blank         | ""            | none
  sold_out      | "0"           | 0
  two           | "2"           | 2
  unlimited     | " UNLIMITED " | none
}

type OneOrTwo = Int where 1 <= it <= 2

// There are few of these, so that rows often meet.
data Slot { item: OneOrTwo, shop: OneOrTwo, pack_size: OneOrTwo }

data OfferRow { slot: Slot, dollars: OneOrTwo, stock: StockCell }

fn OfferRow.text(self, needed: Str = "") -> Text {
  rest = if @stock == :blank and @slot.pack_size == 1 {
    ""
  } else {
    ",{@slot.pack_size},{@stock.written}"
  }

  "Item {@slot.item},{needed},Shop {@slot.shop},{@dollars}{rest}"
}

fn offers_in(catalog: Catalog, slot: Slot) -> List<Offer> {
  offers = catalog.items[slot.item - 1].offers
  offers.filter(it => it.shop == slot.shop and it.pack_size == slot.pack_size)
}

// The item's form lets a shop have several offers of one size, so this list may have those too.
fn typed_offers(rows: [OfferRow]) -> Catalog {
  items = [1, 2].map(id => {
    own = rows.filter(row => row.slot.item == id)
    item(id, 1, own.map(it => offer(it.slot.shop, 9, of: it.slot.pack_size, stock: it.stock.limit)))
  })

  catalog_of([shop(1), shop(2)], items)
}

test "a row changes the stock only if it gives one, and only of the offer that it names" (
  typed: List<OfferRow>,
  row: OfferRow,
  other: Slot,
) {
  before = typed_offers(typed)
  after = paste(before, row.text())
  expect other == row.slot or offers_in(after, other) == offers_in(before, other)

  had = offers_in(before, row.slot).map(it => it.stock)
  expect offers_in(after, row.slot).all(it => it.price.units == 100 * row.dollars)
  expect offers_in(after, row.slot).map(it => it.stock)
    == if row.stock == :blank and not had.is_empty() { had } else { [row.stock.limit] }
}

data NeedRow { offer: OfferRow, needed: OneOrTwo? }

type NeedRows = List<NeedRow> where it.size <= 5

fn NeedRow.text(self) -> Text { @offer.text(needed: @needed.map(it => "{it}") else "") }

fn NeedRow.holds_in(self, catalog: Catalog) -> Bool {
  [only] = offers_in(catalog, @offer.slot) else return false
  (@needed is none or catalog.items[@offer.slot.item - 1].needed == @needed)
    and only.price.units == 100 * @offer.dollars
    and (@offer.stock == :blank or only.stock == @offer.stock.limit)
}

// Whether all that the rows say is true of the list, once each has been pasted by itself.
fn can_all_hold(rows: [NeedRow]) -> Bool {
  var catalog = typed_offers([])
  for row in rows { catalog = paste(catalog, row.text()) }
  rows.all(row => row.holds_in(catalog))
}

test "all that a paste says comes true, or it's refused by two rows that clash" (rows: NeedRows) {
  text = "Item,Needed\n\n" + rows.map(row => row.text()).join("\n")
  first_line = 3
  after = paste(typed_offers([]), text) catch e {
    at = e.line - first_line
    named = e.problem.cut_text("on line ").1?.first_bytes(1).to_int() else panic("it names a line")
    expect can_all_hold(rows[..at])
    expect named < e.line and not can_all_hold([rows[named - first_line], rows[at]])
    return
  }

  expect rows.all(row => row.holds_in(after))
}

// Ways that a name or a unit may end, and what's read. With none, a quote is left open.
table Quoting | opening: Str | closing: Str | ending: Str? {
  plain       | ""           | ""           | ""
  inch_mark   | ""           | `"`          | `"`
  quoted      | `"`          | `"`          | ""
  doubled     | ` "`         | `,""" `      | `,"`
  left_open   | `"`          | ""           | none
  open_inches | ` "`         | `""`         | none
}

// With no `unit`, that cell is a bare inch mark.
data QuotedRow { name: Quoting, unit: Quoting? }

type QuotedRows = List<QuotedRow> where it.size <= 4

fn Quoting.around(self, text: Str) -> Text { "{@opening}{text}{@closing}" }

fn QuotedRow.is_sound(self) -> Bool { @name.ending is not none and @unit?.ending is not none }

fn QuotedRow.cells(self, number: Int) -> List<Text> {
  // An open name would be closed by a quote in its own line's unit.
  unit = if @name.ending is none { "m" } else { @unit?.around("m") else `"` }
  [@name.around("Rod {number}"), "1", "Shop 1", "2", "", "", unit]
}

test "each line becomes an item, or the first with an open quote is named" (rows: QuotedRows) {
  (separator, line_end) = (each(",", ", ", ";", "\t"), each("\n", "\r\n", "\r"))

  // Without headings, the guess at the separator can take semicolons for commas.
  var lines: List<Text> = if separator == ";" { [headings.join(";")] } else { [] }
  bad_line = rows.find_where(row => not row.is_sound()).map(at => lines.size + at + 1)
  for at, row in rows { lines.push(row.cells(at + 1).join(separator)) }
  after = paste(catalog_of([shop(1)], []), lines.join(line_end)) catch e {
    expect e.line == bad_line
    return
  }

  expect bad_line is none and after.items.size == rows.size
  for at, row in rows {
    expect after.items[at].name.strip_prefix("Rod {at + 1}") == row.name.ending
    expect after.items[at].unit.strip_prefix("m") == row.unit?.ending
  }
}

test "a row with several faults is refused for the first of them" {
  (row, problem) = each(
    ("Item 5,0,Shop 9,x,0,y,kg,more", "it has too many columns"),
    ("Item 5,0,Shop 9,x,0,y,kg", "the unit is “kg”, but Item 5 is counted in pieces"),
    (",0,Shop 9,x,0,y", "the item has no name"),
    ("Item 5,-1,Shop 9,x,0,y", "“-1” isn't a whole number from 1 to 1000000"),
    ("Item 5,1,Shop 9,x,0,y", "“Shop 9” isn't one of your shops yet"),
    ("Item 5,1,Shop 1,x,0,y", "“x” isn't a price"),
    ("Item 5,1,Shop 1,2,0,y", "“0” isn't a whole number from 1 to 1000000"),
    ("Item 5,1,Shop 1,2,1,y", "“y” isn't a number of packs in stock"),
  )
  expect paste(typed_in, row) fails BadRow { line: 1, problem }
}
