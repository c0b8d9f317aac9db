// Placing a whole basket, cancelling its order, and marking a line sold out.
import test_tabs { BrowserTab, css, open_tab, role, wait }
import ../fixtures { catalog_of, offer }
import ../pages {
  open_pasted, open_saw_list, open_with, paste, pin, read, settle, three_day_shops, total, use,
}
import ../rules/catalog { Item, Shop }

with test_tabs

fn receipt(tab: BrowserTab) -> List<Text> {
  read(tab, ".receipt :is(h3, p, .name, small, .amount)")
}

const alder_receipt: List<Text> = [
  "Alder", "Placed Mon, Mar 1", "Arrives Wed, Mar 3",
  "Glue", "1 at $6.00", "$6.00",
  "Saw", "1 at $25.00", "$25.00",
  "$31.00", "Free", "$31.00",
]

test "a placed order stays as it was, whatever happens to its shop, its items and the date" {
  tab = open_saw_list()
  use(tab, ["Mark as placed: Alder"])
  expect receipt(tab) == alder_receipt and read(tab, ".basket h3") == ["Birch"]
  expect tab.is_visible("Moved the order from Alder to Placed.")

  tab.click(role(:tab, "Shops"))
  tab.click("Edit Alder")
  tab.type("Free shipping from", "100")
  tab.type("Days to arrive", "9")
  tab.click("Save")
  paste(tab, "Saw,,Alder,40.00")
  wait(24h)
  tab.reload()
  settle()
  expect receipt(tab) == alder_receipt and total(tab) == "$45.00"

  tab.click(role(:tab, "Shopping list"))
  tab.click("Edit Glue")
  tab.type("Unit", "ml")
  saved = tab.stored(:local, "project")
  tab.click("Save")
  expect read(tab, "dialog .alert") == [
    "The unit can't be changed, since this item is in a placed order and units aren't converted.",
  ]
  expect tab.stored(:local, "project") == saved and tab.is_focused("Unit")

  use(tab, ["Cancel", "Edit Saw", "Remove"])
  tab.click(role(:tab, "Shops"))
  use(tab, ["Edit Alder", "Remove with its offers"])
  tab.click(role(:tab, "Baskets"))
  expect receipt(tab) == alder_receipt and total(tab) == "$45.00"

  paste(tab, "Saw,1,Birch,20.00")
  expect read(tab, ".basket :is(h3, .name, .total dd)") == ["Birch", "Paint", "Saw", "$34.00"]
  expect receipt(tab) == alder_receipt and total(tab) == "$65.00"
}

test "a placed order is still shown once every item is gone, and she's asked before it's cleared" {
  tab = open_saw_list()
  use(tab, ["Mark as placed: Alder"])
  tab.click(role(:tab, "Shopping list"))
  for name in ["Glue", "Paint", "Saw"] { use(tab, ["Edit {name}", "Remove"]) }
  tab.click(role(:tab, "Baskets"))
  expect receipt(tab) == alder_receipt and total(tab) == "$31.00"

  use(tab, ["Menu", each("Start a new list", "Load the example")])
  expect tab.is_visible("Its items, shops, placed orders and preferences will be removed.")
  use(tab, ["Replace"])
  expect receipt(tab).is_empty()
}

test "pins and the date bind only new orders, and a late one says so" {
  tab = open_saw_list()
  use(tab, ["Mark as placed: Birch"])
  pin(tab, "Paint", "Alder")
  tab.type("Arrive by", "2027-03-06")
  settle()
  expect not tab.is_visible("Arrives after your date")

  tab.type("Arrive by", "2027-03-04")
  settle()
  expect read(tab, ".receipt .badge") == ["Arrives after your date"]
  expect read(tab, ".basket .name") == ["Glue", "Saw"] and read(tab, ".unavailable li").is_empty()
  expect total(tab) == "$45.00"
  expect read(tab, ":is(.pins, .deadline) .badge") == ["No extra cost", "No extra cost"]
}

test "cancelling plans the items again with no stock given back, and can be undone" {
  tab = open_saw_list()
  use(tab, ["Mark as placed: Alder"])
  expect tab.has_text(css(".placed"), "It gives no stock back, since the shop may have sold it.")
  use(tab, ["Cancel order from Alder"])
  expect read(tab, ".unavailable li") == ["Saw: out of stock everywhere"]
  expect read(tab, ".basket :is(h3, .name)") == ["Birch", "Glue", "Paint"]
  expect receipt(tab).is_empty() and total(tab) == "$19.00"

  tab.press("ctrl+z")
  settle()
  expect receipt(tab) == alder_receipt and total(tab) == "$45.00"
}

test "a basket can't be placed while a search is running" {
  tab = open_saw_list()
  tab.click("Mark as placed: Alder")
  saved = tab.stored(:local, "project") else panic("it was just stored")
  settle()
  expect tab.is_enabled("Mark as placed: Birch")
  tab.store(:local, "project", saved.replace("10.00", "11.00"))
  expect tab.is_disabled("Mark as placed: Birch")
    and tab.is_disabled("Mark sold out: Paint at Birch")
}

test "a tab that missed another's save can't place the same basket again" {
  tab = open_saw_list()
  before = tab.stored(:local, "project") else panic("it was just stored")
  use(tab, ["Mark as placed: Birch"])
  after = tab.stored(:local, "project") else panic("it was just stored")
  tab.store(:local, "project", before)
  settle()

  tab.store(:local, "project", after, is_heard: false)
  use(tab, ["Mark as placed: Birch"])
  expect tab.is_visible("That basket was out of date, so nothing was changed.")
  expect tab.stored(:local, "project") == after and read(tab, ".receipt h3") == ["Birch"]
}

test "two tabs each place a basket, and both show both orders" {
  first = open_saw_list()
  second = open_tab("/")
  settle()
  use(first, ["Mark as placed: Alder"])
  use(second, ["Mark as placed: Birch"])
  for tab in [first, second] {
    expect read(tab, ".receipt h3") == ["Alder", "Birch"] and total(tab) == "$45.00"
  }
}

test "just after midnight, yesterday's basket isn't placed" {
  tab = open_saw_list()
  wait(30s)
  tab.reload()
  wait(14h + 59m + 40s)
  expect read(tab, ".basket hgroup p")[0] == "Arrives Wed, Mar 3"
  use(tab, ["Mark as placed: Alder"])
  expect receipt(tab).is_empty()
  use(tab, ["Mark as placed: Alder"])
  expect read(tab, ".receipt p") == ["Placed Tue, Mar 2", "Arrives Thu, Mar 4"]
}

test "after a line sells out, the same shop gets a new parcel, and each step can be undone" {
  tab = open_saw_list()
  before = tab.stored(:local, "project")
  use(tab, ["Mark as placed: Alder"])
  expect total(tab) == "$45.00"
  expect read(tab, ".progress p") == ["$31.00 placed", "$14.00 still to order"]

  expect read(tab, ".sold-out") == ["Mark sold out"]
  use(tab, ["Mark sold out: Paint at Birch"])
  expect read(tab, ".basket :is(h3, .name, dd)") == ["Alder", "Paint", "$16.00", "$5.00", "$21.00"]
  expect receipt(tab) == alder_receipt and total(tab) == "$52.00"
  expect read(tab, ".summary h2") == ["3 items in 2 parcels, here by Wed, Mar 3"]

  use(tab, ["Undo", "Undo"])
  expect receipt(tab).is_empty() and total(tab) == "$45.00"
  expect tab.stored(:local, "project") == before
}

test "only the remainder is planned, from the stock that's left or that she enters later" {
  shops = [
    Shop { id: 1, name: "Alder", shipping: 0, days: 2 },
    Shop { id: 2, name: "Birch", shipping: 0, days: 5 },
  ]
  glue = Item { id: 1, name: "Glue", needed: 5, offers: [offer(1, 4.00, stock: 2), offer(2, 6.00)] }
  tab = open_with(catalog_of(shops, [glue]))
  basket = ".basket :is(h3, .lines small)"
  use(tab, ["Mark as placed: Alder"])
  expect read(tab, basket) == ["Birch", "3 at $6.00 · 5 in all"] and total(tab) == "$26.00"
  tab.click(role(:tab, "Shopping list"))
  expect tab.is_visible("0 in stock") and tab.is_visible("Need 5 · 2 ordered")

  paste(tab, "Glue,6")
  expect read(tab, basket) == ["Birch", "4 at $6.00 · 6 in all"] and total(tab) == "$32.00"

  use(tab, ["Mark sold out: Glue at Birch"])
  expect read(tab, ".unavailable li") == ["Glue: out of stock everywhere (2 of 6 ordered)"]
  expect total(tab) == "$8.00"

  paste(tab, "Glue,,Alder,4.00,1,4")
  expect read(tab, basket) == ["Alder", "4 at $4.00 · 6 in all"] and total(tab) == "$24.00"
}

test "marking a line sold out moves none of its item's offers" {
  tab = open_pasted(three_day_shops(), "Glue,1,Alder,10,4\nGlue,1,Alder,3\nGlue,1,Alder,5,2")
  use(tab, ["Mark sold out: Glue at Alder"])
  expect read(tab, ".lines small") == ["1 × pack of 2 at $5.00 · 1 spare"]
  expect total(tab) == "$10.00"
  tab.click(role(:tab, "Shopping list"))
  expect read(tab, ".tag :is(.amount, small)")
    == ["$10.00", "for 4", "$3.00", "for 1", "0 in stock", "$5.00", "for 2"]
}
