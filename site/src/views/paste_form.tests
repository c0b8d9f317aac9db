import test_tabs { BrowserTab, css, open_tab, role }
import ../fixtures { catalog_of }
import ../pages {
  open_with, read, set_currency, settle, submit_rows, three_day_shops, total, usual_shops,
}
import ../rules/catalog { Shop }

with test_tabs

fn open_empty_list() -> BrowserTab {
  alder = Shop { id: 1, name: "Alder", shipping: 0, days: 2 }
  open_with(catalog_of([alder, Shop { ..alder, id: 2, name: "Birch" }], []))
}

fn expect_accepted(tab: BrowserTab, rows: Str) {
  submit_rows(tab, rows)
  expect tab.count(css("dialog")) == 0
}

fn expect_refused(tab: BrowserTab, rows: Str, reason: Str) {
  saved = tab.stored(:local, "project")
  submit_rows(tab, rows)
  expect read(tab, "dialog .alert") == ["Nothing was added. {reason}"]
  expect tab.value("Rows") == rows
  expect tab.stored(:local, "project") == saved
  tab.click("Cancel")
}

fn expect_baskets(tab: BrowserTab, shops: [Text], lines: [Text], amount: Str) {
  tab.click(role(:tab, "Baskets"))
  expect read(tab, ".basket h3") == shops
  expect read(tab, ".lines small") == lines
  expect total(tab) == amount
}

test "the dialog says how units and stock work" {
  tab = open_empty_list()
  tab.click(role(:tab, "Shopping list"))
  tab.click("Paste rows")
  expect tab.has_text(css("dialog"), "An item's rows share one unit, and units aren't converted.")
  expect tab.has_text(css("dialog"), "A blank stock keeps the old offer's stock")
  expect tab.has_text(css("dialog"), "Write “unlimited” to lift a limit.")
}

test "a paste that gives a new item in two units is refused" {
  tab = open_empty_list()
  expect_refused(
    tab,
    "Resin,1,Alder,12.00,1,,l\nResin,,Birch,4.00,250,,ml",
    "On line 2, the unit is “ml”, but Resin is counted in “l”.",
  )
  expect read(tab, ".item button").is_empty() and tab.is_disabled("Undo")
}

test "a pasted unit matches whatever its case and spaces, and the item keeps its spelling" {
  tab = open_empty_list()
  expect_accepted(tab, "Resin,1000,Alder,12.00,1000,,ml\nResin,,Birch,2.50,250,, ML")
  expect read(tab, ".item small") == ["Need 1,000 ml"]
  expect_baskets(tab, ["Birch"], ["4 × 250 ml at $2.50"], "$10.00")
}

test "a later row with a blank unit is in the item's own" {
  tab = open_empty_list()
  expect_accepted(tab, "Resin,500,Alder,12.00,1000,,ml\nResin,500,Birch,4.00,250")
  expect read(tab, ".item small") == ["Need 500 ml"]
  expect_baskets(tab, ["Birch"], ["2 × 250 ml at $4.00"], "$8.00")
}

test "a paste can't give a unit to an item that's counted in pieces" {
  tab = open_empty_list()
  expect_accepted(tab, "Screws,100,Alder,4.00,100")
  expect_refused(
    tab,
    "Screws,,Birch,3.00,200,,g",
    "On line 1, the unit is “g”, but Screws is counted in pieces.",
  )
  expect_baskets(tab, ["Alder"], ["1 × pack of 100 at $4.00"], "$4.00")
}

test "a pasted bag in kg doesn't turn the example's grams into kilograms" {
  tab = open_tab("/")
  expect_refused(
    tab,
    "Granite ballast,,Hobby Depot,8.00,1,,kg",
    "On line 1, the unit is “kg”, but Granite ballast is counted in “g”.",
  )
  tab.type("Find an item", "Granite ballast")
  settle()
  expect read(tab, ".item small") == ["Need 500 g"]
  expect total(tab) == "$272.30"
}

test "a row in another unit stops the whole paste, even if it has no offer" {
  tab = open_empty_list()
  expect_accepted(tab, "Resin,1000,Alder,12.00,1000,,ml")
  expect_refused(
    tab,
    "Tape,2,Birch,1.50\nResin,2,,,,,l",
    "On line 2, the unit is “l”, but Resin is counted in “ml”.",
  )
  expect read(tab, ".item button") == ["Resin"]
  expect read(tab, ".item small") == ["Need 1,000 ml"]
  expect total(tab) == "$12.00"
}

test "the item's own form still changes its unit, which later pastes go by" {
  tab = open_empty_list()
  expect_accepted(tab, "Resin,1,Alder,12.00,1,,l")
  tab.click("Edit Resin")
  tab.type("Unit", "ml")
  tab.type("Needed", "1000")
  tab.type("Pack size at Alder", "1000")
  tab.click("Save")
  expect_accepted(tab, "Resin,,Birch,4.00,250,,ml")
  expect_baskets(tab, ["Alder"], ["1 × 1,000 ml at $12.00"], "$12.00")
}

test "a new price keeps the offer's stock, until a row says that it's unlimited" {
  tab = open_empty_list()
  both: List<Text> = ["Alder", "Birch"]
  expect_accepted(tab, "Glue,5,Alder,4.00,1,2\nGlue,,Birch,6.00")
  expect_baskets(tab, both, ["2 at $4.00 · 5 in all", "3 at $6.00 · 5 in all"], "$26.00")
  expect_accepted(tab, "Glue,,Alder,3.50")
  expect_baskets(tab, both, ["2 at $3.50 · 5 in all", "3 at $6.00 · 5 in all"], "$25.00")
  expect_accepted(tab, "Glue,,Alder,3.50,1,Unlimited")
  expect_baskets(tab, ["Alder"], ["5 at $3.50"], "$17.50")
}

test "a new price leaves an offer sold out, but a new pack size is unlimited" {
  tab = open_empty_list()
  expect_accepted(tab, "Glue,5,Alder,4.00,1,0\nGlue,,Birch,6.00")
  expect_accepted(tab, "Glue,,Alder,3.50")
  expect_baskets(tab, ["Birch"], ["5 at $6.00"], "$30.00")
  expect_accepted(tab, "Glue,,Alder,7.00,2")
  lines: List<Text> = ["2 × pack of 2 at $7.00 · 5 in all", "1 at $6.00 · 5 in all"]
  expect_baskets(tab, ["Alder", "Birch"], lines, "$20.00")
}

test "two quantities for an item are refused in one paste, but a later paste updates it" {
  tab = open_empty_list()
  expect_refused(
    tab,
    "Screws,100,Alder,0.05\nScrews,20,Birch,0.06",
    "On line 2, the quantity needed of Screws differs from the one on line 1.",
  )
  expect read(tab, ".item button").is_empty()
  expect_accepted(tab, "Screws,100,Alder,0.05\nScrews,100,Birch,0.06")
  expect_baskets(tab, ["Alder"], ["100 at $0.05"], "$5.00")
  expect_accepted(tab, "Screws,20")
  expect_baskets(tab, ["Alder"], ["20 at $0.05"], "$1.00")
}

test "two prices or two stocks for an offer are refused, but a repeat is one offer" {
  tab = open_empty_list()
  expect_refused(
    tab,
    "Glue,5,Alder,4.00,1,2\nGlue,,alder,5.00",
    "On line 2, the price of Glue differs from the one on line 1, for the same shop and pack size.",
  )
  expect_refused(
    tab,
    "Glue,5,Alder,4.00,1,2\nGlue,,Alder,4.00,1,3",
    "On line 2, the stock of Glue differs from the one on line 1, for the same shop and pack size.",
  )
  expect_accepted(tab, "Glue,5,Alder,4.00,1,2\nGlue,5,Alder,$4")
  expect tab.count(css("[aria-label='Pin Glue to Alder']")) == 1
  tab.click(role(:tab, "Baskets"))
  expect read(tab, ".unavailable li") == ["Glue: only 2 in stock, of 5"]
}

test "a price is refused unless its sign is that of the list's currency" {
  set_time_limit(120s)
  tab = open_empty_list()
  (pounds, dollars) = ("Glue,1,Alder,£4.50", "Tape,1,Alder,$2.00")
  expect_refused(tab, pounds, "On line 1, the price is in “£”, but your list is in USD.")
  set_currency(tab, "GBP")
  expect_accepted(tab, pounds)
  expect_baskets(tab, ["Alder"], ["1 at £4.50"], "£4.50")
  expect_refused(tab, dollars, "On line 1, the price is in “$”, but your list is in GBP.")
  set_currency(tab, "CAD")
  expect_accepted(tab, dollars)
  expect_baskets(tab, ["Alder"], ["1 at CA$4.50", "1 at CA$2.00"], "CA$6.50")
}

test "the dialog says which sign a price may have" {
  (code, rule) = each(
    ("GBP", "A price may have the sign “£” or none, and any other sign is refused."),
    ("CHF", "A price with a currency sign is refused."),
  )
  tab = open_empty_list()
  set_currency(tab, code)
  tab.click(role(:tab, "Shopping list"))
  tab.click("Paste rows")
  expect tab.is_visible("Your list is in {code}, and prices aren't converted. {rule}")
}

test "rows between two bare inch marks aren't swallowed, and quoted marks are read" {
  tab = open_with(catalog_of(usual_shops, []))
  rows = [
    `Dowel,24,Alder,1.50,12,,"`,
    "Glue,1,Birch,3",
    "Tape,1,Birch,2",
    `Brass rod,36,Birch,1.40,12,,"`,
  ]
  text = rows.join("\n").replace(",", each(",", "\t"))
  expect_refused(tab, text, "On line 1, its quotes don't match up.")
  expect_accepted(tab, text.replace(`"`, `""""`))
  expect read(tab, ".item button") == ["Dowel", "Glue", "Tape", "Brass rod"]
  expect total(tab) == "$21.20"
}

test "ditto marks are refused, but a name can have an inch mark, in quotes or not" {
  tab = open_with(catalog_of(usual_shops, []))
  dittos = ["Glue,1,Alder,6", `",1,Birch,5`, "Saw,1,Alder,25", `",1,Birch,24`]
  expect_refused(tab, dittos.join("\n"), "On line 2, its quotes don't match up.")
  expect_accepted(tab, [`"1/4"" dowel, oak",1,Birch,2`, `1/2" rod,1,Birch,3`].join("\n"))
  expect read(tab, ".item button") == [`1/4" dowel, oak`, `1/2" rod`]
  expect total(tab) == "$9.00"
}

test "under a heading, semicolons can separate cells that have decimal commas" {
  tab = open_with(catalog_of(three_day_shops(), []))
  expect_accepted(tab, "Item;Needed;Shop;Price\nGlue;1;Alder;4,50\nTape;2;Birch;3,20;10")
  expect read(tab, ".item button") == ["Glue", "Tape"] and total(tab) == "$16.70"
}

test "a quoted cell can't hold a line break, and a blank line counts in the line's number" {
  tab = open_with(catalog_of(three_day_shops(), []))
  lines = ["Glue,1,Alder,6", "", `"Tape`, `wide",1,Birch,2`]
  expect_refused(tab, lines.join("\n"), "On line 3, its quotes don't match up.")
  expect read(tab, ".item button").is_empty()
}
