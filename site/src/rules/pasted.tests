import ../fixtures { catalog_of, item, offer, shop }

const typed_in =
  catalog_of([shop(1), shop(2)], [item(5, 3, [offer(1, 9.00), offer(1, 20.00, of: 3)])])

test "rows add an item and its offers, under an optional heading" {
  text = "item\tneeded\tshop\tprice\r\n"
    + "Rope, blue\t20\tshop 1\t$4.50\t10\t3\tm\r\n\r\n"
    + "ROPE, BLUE\t\tShop 2\t0,55 €"
  offers = [offer(1, 4.50, of: 10, stock: 3), offer(2, 0.55)]
  expect with_rows(typed_in, text).items[1..]
    == [Item { id: 6, name: "Rope, blue", needed: 20, unit: "m", offers }]
}

test "a row replaces the offer of the same size, so pasting twice does no harm" {
  once = with_rows(typed_in, "Item 5, 4, Shop 1, 8.00")
  expect once.items == [item(5, 4, [offer(1, 20.00, of: 3), offer(1, 8.00)])]
  expect with_rows(once, "Item 5, 4, Shop 1, 8.00") == once
}

test "a name can have a mark for inches" {
  expect with_rows(typed_in, `1/4" dowel, 2, Shop 1, 0.80`).items[1].name == `1/4" dowel`
}

test "a bad row is refused by its line" {
  bad = each(
    "Glue,1,Shop 9,2",
    "Glue,0,Shop 1,2",
    "Glue,,Shop 1,2",
    ",1,Shop 1,2",
    "Glue,1,Shop 1,-2",
    "Glue,1,Shop 1",
    "Glue,1,Shop 1,2,1.5",
    "Glue,1,Shop 1,2,1,lots",
    "Glue,1,Shop 1,2,1,1,g,more",
    `"Glue,1`,
    "Item,Needed,Shop,Pack size,Price",
  )
  expect with_rows(typed_in, "Tape,2\n{bad}") fails BadRow { line: 2, .. }
}

expect read_price("1,500") is none and read_price("1,500.00") is none
expect read_price("£1500") == 1500
