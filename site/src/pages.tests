// What the page tests share. Their clock starts on Monday, March 1, 2027.
import json
import test_tabs { BrowserTab, css, open_blank_tab, role, wait }
import ./fixtures { catalog_of, offer, project_of }
import ./rules/catalog { Catalog, Item, Shop }
import ./rules/money { Price }
import ./rules/pasted { with_rows }
import ./rules/preferences { Preferences }

// By hand, the best plan takes two packs of screws, the paint and a spare glue from Alder, for
// 20.50 and no shipping. The wire is only at Birch, for 6.00 and 3.00 shipping.
pub fn workshop() -> Catalog {
  alder = Shop { id: 1, name: "Alder", shipping: 5.00, free_from: 20.00, days: 2 }
  birch = Shop { id: 2, name: "Birch", shipping: 3.00, free_from: 40.00, days: 9 }
  catalog_of(
    [alder, birch],
    [
      Item {
        id: 1,
        name: "Screws",
        needed: 15,
        offers: [offer(1, 4.00, of: 10), offer(2, 11.25, of: 20)],
      },
      Item { id: 2, name: "Paint", needed: 250, unit: "ml", offers: [offer(1, 9.50, of: 250)] },
      Item { id: 3, name: "Glue", needed: 1, offers: [offer(1, 1.50, stock: 2)] },
      Item { id: 4, name: "Wire", needed: 10, unit: "m", offers: [offer(2, 3.00, of: 5)] },
    ],
  )
}

pub fn open_with(
  catalog: Catalog,
  wanted: Preferences = Preferences {},
  language: Str = "en-US",
  zone: Str = "UTC",
) -> BrowserTab {
  tab = open_blank_tab()
  tab.set_language(language)
  tab.set_time_zone(zone)
  tab.store(:local, "project", json.encode(project_of(catalog, wanted)))
  tab.visit("/")
  settle()
  tab
}

pub fn open_workshop_list() -> BrowserTab {
  tab = open_with(workshop())
  tab.click(role(:tab, "Shopping list"))
  tab
}

// Waits for the search.
pub fn settle() { wait(1s) }

pub fn read(tab: BrowserTab, selector: Str) -> List<Text> { tab.texts(css(selector)) }

pub fn total(tab: BrowserTab) -> Text { read(tab, ".grand-total strong").join(" and ") }

// Presses each of these in turn, and waits for the search.
pub fn use(tab: BrowserTab, buttons: [Str]) {
  for button in buttons {
    tab.click(button)
    settle()
  }
}

// Stays on the shopping list, where the form is still open if it refused the rows.
pub fn submit_rows(tab: BrowserTab, rows: Str) {
  tab.click(role(:tab, "Shopping list"))
  tab.click("Paste rows")
  tab.type("Rows", rows)
  tab.click("Add to the list")
  settle()
}

// Adds the rows, and goes back to the baskets.
pub fn paste(tab: BrowserTab, rows: Str) {
  submit_rows(tab, rows)
  tab.click(role(:tab, "Baskets"))
}

// Pins the item from the shopping list, and goes back to the baskets.
pub fn pin(tab: BrowserTab, item: Str, shop: Str) {
  tab.click(role(:tab, "Shopping list"))
  tab.click("Pin {item} to {shop}")
  tab.click(role(:tab, "Baskets"))
  settle()
}

pub fn set_currency(tab: BrowserTab, code: Str) { use(tab, ["Menu", "Currency", code]) }

pub const usual_shops = [
  Shop { id: 1, name: "Alder", shipping: 5.00, days: 2 },
  Shop { id: 2, name: "Birch", shipping: 4.00, days: 2 },
  Shop { id: 3, name: "Cedar", shipping: 4.00, days: 9 },
]

// The usual shops, but all delivering in three days, and with these terms at Alder.
pub fn three_day_shops(shipping: Price = 5.00, free_from: Price? = none) -> List<Shop> {
  alder = Shop { ..usual_shops[0], shipping, free_from }
  [alder, usual_shops[1], usual_shops[2]].map(it => Shop { ..it, days: 3 })
}

// The plan is Glue and the Saw from Alder for 31.00, and Paint from Birch for 14.00.
pub fn open_saw_list() -> BrowserTab {
  alder = Shop { id: 1, name: "Alder", shipping: 5.00, free_from: 30.00, days: 2 }
  birch = Shop { id: 2, name: "Birch", shipping: 4.00, days: 5 }
  rows = "Glue,1,Alder,6\nGlue,1,Birch,5\nPaint,1,Alder,16\nPaint,1,Birch,10\nSaw,1,Alder,25,1,1"
  open_pasted([alder, birch], rows)
}

pub fn open_pasted(shops: [Shop], rows: Str) -> BrowserTab {
  catalog = with_rows(catalog_of(shops, []), rows, :usd) catch _ { panic("the rows are sound") }
  open_with(catalog)
}

pub fn choose_cap(tab: BrowserTab, title: Str) {
  tab.click(css(".ladder .title", text: title))
  settle()
}

// Places just this item's line of the shop's basket.
pub fn place_only(tab: BrowserTab, item: Str, shop: Str) {
  tab.click("Place only some: {shop}")
  for name in read(tab, ".tick .name") {
    if name != item { tab.click(css(".tick .name", text: name)) }
  }

  tab.click(css(".ticked + button"))
  settle()
}
