// Adds the rows that she pastes to her list. cells.stet splits them, and row.stet reads each one.
import ./catalog { Catalog, Item, ItemId, Offer, Quantity }
import ./cells { Cells, Refusal, is_same_name, lines_of, separator_of }
import ./money { Currency }
import ./row { Row, is_counted_in }

pub data BadRow { line: Int, problem: Text }

// Returns the catalog with these rows added, or fails at the first that doesn't make sense. Each
// row is read against the list as the earlier ones left it.
pub fn with_rows(take catalog: Catalog, text: Str, currency: Currency) -> Catalog {
  claim if succeeds { keeps_units(old catalog.items, result.items) }
  claim if succeeds {
    result.shops == old catalog.shops and result.placed == old catalog.placed
  }

  // A new item starts with nothing ordered.
  claim if succeeds { are_unordered(result, old catalog.items.size) }

  separator = separator_of(text)
  var statements = Statements {}
  for at, written in lines_of(text) {
    line = at + 1
    {
      cells = Cells.of(written, separator) else continue
      row = Row.read(cells, catalog, currency)
      statements.add(row, line)

      // So all of `add_row`'s claims apply to every row that's pasted.
      prove row.has_right_unit() and row.has_right_name(catalog)
      add_row(edit catalog, row)
    } catch e {
      fail BadRow { line, problem: e.problem }
    }
  }

  catalog
}

// Every item is still in its place, with its unit spelled as it was.
spec fn keeps_units(earlier: [Item], later: [Item]) -> Bool {
  earlier.size <= later.size
    and every at, item in earlier { later[at].id == item.id and later[at].unit == item.unit }
}

// No placed order has any of the items from this position on.
spec fn are_unordered(catalog: Catalog, from: Int) -> Bool {
  every at in from..catalog.items.size { not catalog.has_placed(catalog.items[at].id) }
}

// Each item still has an offer with the same stock, for each shop and pack size that it had.
spec fn keeps_stock(earlier: [Item], later: [Item]) -> Bool {
  earlier.size <= later.size and every at, item in earlier {
    every offer in item.offers {
      any now in later[at].offers { now == Offer { ..offer, price: now.price } }
    }
  }
}

fn add_row(edit catalog: Catalog, row: Row) {
  proved require row.fits(catalog)
  claim keeps_units(old catalog.items, catalog.items)
  claim are_unordered(catalog, old catalog.items.size)
  claim catalog.shops == old catalog.shops and catalog.placed == old catalog.placed

  // A row that gives a unit can only add or change an item that's counted in that unit.
  spec unit = row.cells.at(:unit)
  claim if row.has_right_unit() and not unit.is_blank() {
    every listed in catalog.items {
      old catalog.items.has(listed) or listed.unit == unit or is_counted_in(listed, unit)
    }
  }

  // It can only change an item if it names that one, and no other.
  spec name = row.cells.at(:item)
  claim if row.has_right_name(old catalog) {
    every listed in old catalog.items {
      catalog.items.has(listed)
        or (is_same_name(listed.name, name)
          and (old catalog.items).count(it => is_same_name(it.name, name)) == 1)
    }
  }

  // A row that gives no stock changes none.
  claim if row.cells.at(:stock) == "" { keeps_stock(old catalog.items, catalog.items) }

  var item = Item { ..row.item, needed: row.needed else row.item.needed }
  if row.offer is some(offer) { put_offer(edit item, offer, row.gives_stock()) }
  catalog.put_item(item)
}

// Replaces that shop's offer of the same pack size. The item's form lets a shop have several of one
// size, and without a stock, each keeps its own.
fn put_offer(edit item: Item, offer: Offer, gives_stock: Bool) {
  claim every other in old item.offers { is_same_pack(other, offer) or item.offers.has(other) }
  claim if not gives_stock {
    every other in old item.offers {
      not is_same_pack(other, offer) or item.offers.has(Offer { ..other, price: offer.price })
    }
  }

  repriced =
    item.offers.filter(it => is_same_pack(it, offer)).map(it => Offer { ..it, price: offer.price })
  item.offers.retain(it => not is_same_pack(it, offer))
  if gives_stock or repriced.is_empty() {
    item.offers.push(offer)
  } else {
    item.offers.append(repriced)
  }
}

fn is_same_pack(a: Offer, b: Offer) -> Bool { a.shop == b.shop and a.pack_size == b.pack_size }

// What a row said of its item. The rows of one paste have to agree.
data Statement { line: Int, needed: Quantity?, offer: Offer?, gives_stock: Bool }

type Statements { by_item: Map<ItemId, List<Statement>> = Map() }

// Fails if the row contradicts an earlier one.
fn Statements.add(edit self, row: Row, line: Int) {
  said = Statement { line, needed: row.needed, offer: row.offer, gives_stock: row.gives_stock() }
  edit about_item = @by_item.get_or_insert(row.item.id, [])
  for earlier in about_item {
    if disagreement(said, earlier, row.item.name) is some(problem) { fail Refusal { problem } }
  }

  about_item.push(said)
}

// Says how one statement about the item contradicts another. A blank contradicts nothing.
fn disagreement(said: Statement, earlier: Statement, name: Str) -> Text? {
  differs = "of {name} differs from the one on line {earlier.line}"
  if said.needed is some(needed) and earlier.needed is some(other) and needed != other {
    return "the quantity needed {differs}"
  }

  (offer, rival) = (try said.offer, try earlier.offer)
  if not is_same_pack(offer, rival) { return none }
  if offer.price != rival.price {
    return "the price {differs}, for the same shop and pack size"
  }

  if said.gives_stock and earlier.gives_stock and offer.stock != rival.stock {
    return "the stock {differs}, for the same shop and pack size"
  }

  none
}
