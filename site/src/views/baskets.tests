import test_tabs { css, open_tab, role }
import ../fixtures { catalog_of, item, offer, shop }
import ../pages {
  choose_cap, open_saw_list, open_with, paste, pin, read, settle, total, use, workshop,
}

with test_tabs

test "the summary has each shop's share, and the saving" {
  tab = open_with(workshop())
  expect read(tab, ".legend li") == ["Alder $20.50", "Birch $9.00"]
  expect tab.attribute(css(".shares .shop-1"), "style") == "flex-grow: 900;"
  expect read(tab, ".saving b") == ["$3.50 less"]
}

test "a split item is marked in both baskets, and unavailable ones are flagged" {
  tab = open_with(
    catalog_of(
      [shop(1), shop(2)],
      [
        item(1, 5, [offer(1, 1.00, stock: 3), offer(2, 2.00)]),
        item(2, 5, [offer(1, 1.00, of: 2, stock: 2)]),
        item(3, 1, []),
      ],
    )
  )
  expect read(tab, ".lines small") == ["3 at $1.00 · 5 in all", "2 at $2.00 · 5 in all"]
  expect read(tab, ".unavailable li")
    == ["Item 2: only 4 in stock, of 5", "Item 3: no shop offers it yet"]
  expect tab.has_text(css(".summary h2"), "1 of 3 items in 2 parcels")
}

test "no stock, a pin and a minimum that's out of reach are each given as a reason" {
  tab = open_with(
    catalog_of(
      [shop(1), shop(2), shop(3, minimum: 9.00)],
      [
        item(1, 1, [offer(1, 1.00, stock: 0)]),
        item(2, 5, [offer(1, 1.00, stock: 3), offer(2, 2.00)]),
        item(3, 1, [offer(3, 4.00, stock: 2)]),
      ],
    )
  )
  tab.click("Pin Item 2 to Shop 1")
  settle()
  expect read(tab, ".unavailable li") == [
    "Item 1: out of stock everywhere",
    "Item 2: the shop it's pinned to hasn't enough",
    "Item 3: its shop's minimum order is out of reach",
  ]
  expect read(tab, ".summary h2") == ["Nothing can be ordered yet"]
}

test "the figures include placed orders, and say how much is still to order" {
  tab = open_saw_list()
  expect read(tab, ".progress p").is_empty()
  use(tab, ["Mark as placed: Birch"])
  expect read(tab, ".grand-total :is(strong, p)")
    == ["$45.00", "$41.00 of goods + $4.00 shipping", "$14.00 placed", "$31.00 still to order"]
  expect read(tab, ".summary h2") == ["3 items in 2 parcels, here by Sat, Mar 6"]
  expect read(tab, ".legend li") == ["Birch (placed) $14.00", "Alder $31.00"]

  tab.click(role(:tab, "Shopping list"))
  expect read(tab, ".item small") == ["Need 1", "Need 1 · 1 ordered", "Need 1"]
}

test "placed orders count toward the cap, and no lower one is offered" {
  tab = open_saw_list()
  use(tab, ["Mark as placed: Alder"])
  expect read(tab, ".ladder .title") == ["No limit", "At most 2", "At most 1"]
  expect read(tab, ".ladder .outcome") == ["$45.00", "$45.00", "1 missing $31.00"]

  choose_cap(tab, "At most 1")
  expect read(tab, ".unavailable li") == ["Paint: left out to keep to your parcel limit"]
  expect read(tab, ".parcels .cost") == ["Loses 1 item"]
  expect read(tab, ".progress p") == ["$31.00 placed", "$0.00 still to order"]

  choose_cap(tab, "No limit")
  use(tab, ["Mark as placed: Birch"])
  expect read(tab, ".progress p")
    == ["$45.00 placed", "$0.00 still to order", "Everything is ordered"]
  expect read(tab, ".ladder .title") == ["No limit", "At most 2"]
}

test "if the rest of an item can't be had, none is bought, and its flag says how much is ordered" {
  glue = item(1, 5, [offer(1, 4.00, stock: 2), offer(2, 6.00, stock: 3)])
  tab = open_with(catalog_of([shop(1), shop(2)], [glue]))
  use(tab, ["Mark as placed: Shop 1"])
  paste(tab, "Item 1,6")
  expect read(tab, ".unavailable li")
    == ["Item 1: only 3 in stock, of 4 still needed (2 of 6 ordered)"]
  expect read(tab, ".basket h3").is_empty() and total(tab) == "$8.00"
}

test "a fully ordered item is still bought as padding" {
  shops = [shop(1, shipping: 5.00, free_from: 30.00), shop(2)]
  items = [item(1, 1, [offer(1, 29.00)]), item(2, 10, [offer(1, 2.00), offer(2, 3.00, of: 10)])]
  tab = open_with(catalog_of(shops, items))
  expect total(tab) == "$34.00"
  use(tab, ["Mark as placed: Shop 2"])
  expect read(tab, ".basket .lines small") == ["1 at $29.00", "1 at $2.00 · 11 in all"]
  expect read(tab, ".stretches :is(h4, li)")
    == ["To earn free shipping", "Item 2 1 extra pack, for $2.00 more"]
  expect total(tab) == "$34.00"

  tab.click(role(:tab, "Shopping list"))
  expect read(tab, ".item small") == ["Need 1", "Need 10 · 10 ordered"]
}

test "the example can be placed a basket at a time, and its orders go in the saved file" {
  set_time_limit(120s)
  tab = open_tab("/")
  settle()
  first = each(0..4)
  for left in reverse 1..=4 {
    use(tab, ["Mark as placed: {read(tab, ".basket h3")[first % left]}"])
    expect total(tab) == "$272.30" and read(tab, ".unavailable li").is_empty()
  }

  expect tab.is_visible("Everything is ordered") and tab.count(css(".basket")) == 0
  orders = read(tab, ".receipt")
  use(tab, ["Menu", "Save to a file", "Menu", "Start a new list", "Replace"])
  expect read(tab, ".receipt").is_empty()

  tab.add_file("list.json", "application/json", tab.downloads()[0].body)
  tab.type(css("input[type=file]"), "list.json")
  settle()
  expect orders.size == 4 and read(tab, ".receipt") == orders and total(tab) == "$272.30"
}

// The page wrote this before orders could be placed.
const older_list = `{"catalog":{"shops":[`
  + `{"id":1,"name":"Alder","shipping":5.00,"free_from":20.00,"minimum":0.00,"days":2}],`
  + `"items":[{"id":7,"name":"Glue","needed":1,"unit":"",`
  + `"offers":[{"shop":1,"pack_size":1,"price":1.50,"stock":2}]}]},`
  + `"wanted":{"pins":[]},"currency":"usd","is_example":false}`

test "an older list opens with none placed" {
  tab = open_saw_list()
  use(tab, ["Mark as placed: Alder"])
  tab.add_file("list.json", "application/json", older_list.bytes)
  tab.type(css("input[type=file]"), "list.json")
  settle()
  use(tab, ["Replace"])
  expect read(tab, ".receipt").is_empty() and total(tab) == "$6.50"
}
