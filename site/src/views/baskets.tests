import test_tabs { BrowserTab, css, open_tab, role }
import ../fixtures { catalog_of, item, offer, shop }
import ../pages { choose_cap, open_pasted, open_saw_list, open_with, paste, pin, place_only, read, settle, total, use, usual_shops }
import ../rules/catalog { Shop }

with test_tabs

test "the figures include placed orders, and say how much is still to order" {
  tab = open_saw_list()
  expect read(tab, ".progress p").is_empty()
  use(tab, ["Mark as placed: Birch"])
  expect read(tab, ".grand-total :is(strong, p)")
    == ["$45.00", "$41.00 of goods + $4.00 shipping", "$14.00 placed", "$31.00 still to order"]
  expect read(tab, ".summary h2") == ["3 items in 2 parcels, here by Sat, Mar 6"]
  expect read(tab, ".legend li") == ["Birch (placed) $14.00", "Alder $31.00"]

  tab.click(role(:tab, "Shopping list"))
  expect read(tab, ".item small") == ["Need 1", "Need 1 · 1 ordered", "Need 1"]
}

test "placed orders count toward the cap, and no lower one is offered" {
  tab = open_saw_list()
  use(tab, ["Mark as placed: Alder"])
  expect read(tab, ".ladder .title") == ["No limit", "At most 2", "At most 1"]
  expect read(tab, ".ladder .outcome") == ["$45.00", "$45.00", "1 missing $31.00"]

  choose_cap(tab, "At most 1")
  expect read(tab, ".unavailable li") == ["Paint: left out to keep to your parcel limit"]
  expect read(tab, ".parcels .cost") == ["Loses 1 item"]
  expect read(tab, ".progress p") == ["$31.00 placed", "$0.00 still to order"]

  choose_cap(tab, "No limit")
  use(tab, ["Mark as placed: Birch"])
  expect read(tab, ".progress p")
    == ["$45.00 placed", "$0.00 still to order", "Everything is ordered"]
  expect read(tab, ".ladder .title") == ["No limit", "At most 2"]
}

test "if the rest of an item can't be had, none is bought, and its flag says how much is ordered" {
  glue = item(1, 5, [offer(1, 4.00, stock: 2), offer(2, 6.00, stock: 3)])
  tab = open_with(catalog_of([shop(1), shop(2)], [glue]))
  use(tab, ["Mark as placed: Shop 1"])
  paste(tab, "Item 1,6")
  expect read(tab, ".unavailable li")
    == ["Item 1: only 3 in stock, of 4 still needed (2 of 6 ordered)"]
  expect read(tab, ".basket h3").is_empty() and total(tab) == "$8.00"
}

test "a fully ordered item is still bought as padding" {
  shops = [shop(1, shipping: 5.00, free_from: 30.00), shop(2)]
  items = [item(1, 1, [offer(1, 29.00)]), item(2, 10, [offer(1, 2.00), offer(2, 3.00, of: 10)])]
  tab = open_with(catalog_of(shops, items))
  expect total(tab) == "$34.00"
  use(tab, ["Mark as placed: Shop 2"])
  expect read(tab, ".basket .lines small") == ["1 at $29.00", "1 at $2.00 · 11 in all"]
  expect read(tab, ".stretches :is(h4, li)")
    == ["To earn free shipping", "Item 2 1 extra pack, for $2.00 more"]
  expect total(tab) == "$34.00"

  tab.click(role(:tab, "Shopping list"))
  expect read(tab, ".item small") == ["Need 1", "Need 10 · 10 ordered"]
}

test "the example can be placed a basket at a time, and its orders go in the saved file" {
  set_time_limit(120s)
  tab = open_tab("/")
  settle()
  first = each(0..4)
  for left in reverse 1..=4 {
    use(tab, ["Mark as placed: {read(tab, ".basket h3")[first % left]}"])
    expect total(tab) == "$272.30" and read(tab, ".unavailable li").is_empty()
  }

  expect tab.is_visible("Everything is ordered") and tab.count(css(".basket")) == 0
  orders = read(tab, ".receipt")
  use(tab, ["Menu", "Save to a file", "Menu", "Start a new list", "Replace"])
  expect read(tab, ".receipt").is_empty()

  tab.add_file("list.json", "application/json", tab.downloads()[0].body)
  tab.type(css("input[type=file]"), "list.json")
  settle()
  expect orders.size == 4 and read(tab, ".receipt") == orders and total(tab) == "$272.30"
}

// The page wrote this before orders could be placed.
const older_list = `{"catalog":{"shops":[`
  + `{"id":1,"name":"Alder","shipping":5.00,"free_from":20.00,"minimum":0.00,"days":2}],`
  + `"items":[{"id":7,"name":"Glue","needed":1,"unit":"",`
  + `"offers":[{"shop":1,"pack_size":1,"price":1.50,"stock":2}]}]},`
  + `"wanted":{"pins":[]},"currency":"usd","is_example":false}`

test "an older list opens with none placed" {
  tab = open_saw_list()
  use(tab, ["Mark as placed: Alder"])
  tab.add_file("list.json", "application/json", older_list.bytes)
  tab.type(css("input[type=file]"), "list.json")
  settle()
  use(tab, ["Replace"])
  expect read(tab, ".receipt").is_empty() and total(tab) == "$6.50"
}

// She has placed one of two Wire. Planned afresh, Brush would take the other one's parcel.
fn open_half_paid(wire: Str, date: Str = "") -> BrowserTab {
  alder = Shop { ..usual_shops[0], shipping: 10.00, free_from: 28.00 }
  tab = open_pasted([alder] + usual_shops[1..], "Saw,1,Alder,25\n{wire}\nBrush,1,Cedar,5")
  tab.type("Arrive by", date)
  choose_cap(tab, "At most 2")
  use(tab, ["Mark as placed: Alder"])
  tab
}

const wire_rows = ["Wire,2,Alder,3,1,1", "Wire,2,Birch,8,1,1"]

fn expect_wire_kept(tab: BrowserTab) {
  expect read(tab, ".basket :is(h3, .name, .lines small)")
    == ["Birch", "Wire", "1 at $8.00 · 2 in all"]
  expect read(tab, ".unavailable b") == ["Brush:"] and total(tab) == "$40.00"
}

// The form lists offers by shop, and a paste puts its own last, so either may reorder them.
test "saving or pasting what's already there keeps the basket for a half-paid item" {
  set_time_limit(240s)
  tab = open_half_paid(each(wire_rows.join("\n"), wire_rows.reversed().join("\n")))
  saved = tab.stored(:local, "project")
  for (screen, name) in [("Shopping list", "Saw"), ("Shopping list", "Wire"), ("Shops", "Cedar")] {
    tab.click(role(:tab, screen))
    use(tab, ["Edit {name}", "Save"])
    tab.click(role(:tab, "Baskets"))
    expect_wire_kept(tab)
  }

  for row in ["Saw,1,Alder,25", "Wire,2,Alder,3"] {
    paste(tab, row)
    expect_wire_kept(tab)
  }

  tab.reload()
  settle()
  expect_wire_kept(tab)
  expect tab.stored(:local, "project") == saved

  paste(tab, "Saw,1,Alder,26")
  expect read(tab, ".basket .name") == ["Brush"] and total(tab) == "$37.00"
}

test "typing the same date again keeps that basket too" {
  tab = open_half_paid(wire_rows.join("\n"), date: "2027-03-20")
  for day in ["2027-03-02", "2027-03-20"] { tab.type("Arrive by", day) }
  settle()
  expect_wire_kept(tab)
}

const cheapest = "than buying each item wherever it's cheapest"

test "with a pin, the saving says that the other plan keeps to it too" {
  tab = open_pasted(
    usual_shops,
    "Glue,1,Alder,20\nGlue,1,Birch,5\nPaint,1,Alder,10\nPaint,1,Birch,9",
  )
  pin(tab, "Glue", "Alder")
  expect total(tab) == "$35.00" and read(tab, ".pins .badge") == ["+$17.00"]
  expect read(tab, ".saving") == ["$3.00 less {cheapest}, in a plan that keeps to your pin too."]
}

test "with an order placed, the saving is said to be on what's left" {
  rows = "Saw,1,Alder,25\nTape,1,Alder,3\nGlue,1,Alder,6\nGlue,1,Birch,5\nPaint,1,Alder,10\nPaint,1,Birch,9"
  tab = open_pasted(usual_shops, rows)
  expect total(tab) == "$49.00" and read(tab, ".saving") == ["$2.00 less {cheapest}."]
  place_only(tab, "Saw", "Alder")
  expect total(tab) == "$54.00"
  expect read(tab, ".saving") == ["$2.00 less on what's left to order {cheapest}."]
}
