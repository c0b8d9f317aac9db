import test_tabs { becomes_true, css, open_tab, role, wait }
import ./fixtures { catalog_of, item, offer, shop }
import ./pages { choose_cap, open_with, pin, read, settle, total, workshop }

with test_tabs

test "a first visit shows the example's baskets" {
  tab = open_tab("/")
  settle()
  expect read(tab, ".basket .total dd") == ["$60.05", "$56.85", "$119.25", "$36.15"]
}

test "each basket shows its packs, its totals and how it stands for free shipping" {
  tab = open_with(workshop())
  expect read(tab, ".basket h3") == ["Alder", "Birch"]
  expect read(tab, ".lines .name") == ["Screws", "Paint", "Glue", "Wire"]
  expect read(tab, ".lines small") == [
    "2 × pack of 10 at $4.00 · 5 spare",
    "1 × 250 ml at $9.50",
    "2 at $1.50 · 1 spare",
    "2 × 5 m at $3.00",
  ]
  expect read(tab, ".lines .amount") == ["$8.00", "$9.50", "$3.00", "$6.00"]
  expect read(tab, ".basket dd") == ["$20.50", "Free", "$20.50", "$6.00", "$3.00", "$9.00"]
  expect read(tab, ".threshold")
    == ["Ships free, having reached $20.00", "$34.00 short of free shipping at $40.00"]
  expect tab.attribute(css(".shop-1 .track div"), "style") == "width: 15%;"
  expect read(tab, ".stretches h4") == ["To earn free shipping"]
  expect read(tab, ".stretches li") == ["Glue 1 extra pack, for $1.50 more"]
}

test "packs that a minimum order calls for aren't put down to free shipping alone" {
  seller = shop(1, shipping: 3.00, free_from: 30.00, minimum: 25.00)
  tab = open_with(catalog_of([seller], [item(1, 1, [offer(1, 10.00)])]))
  expect read(tab, ".stretches :is(h4, li)")
    == ["To reach the minimum order and free shipping", "Item 1 2 extra packs, for $20.00 more"]
}

test "one basket can have a stretch for free shipping, and another for its minimum too" {
  seller = shop(1, shipping: 3.00, free_from: 32.00, minimum: 25.00)
  items = [item(1, 1, [offer(1, 10.00)]), item(2, 1, [offer(1, 1.00, stock: 2)])]
  expect read(open_with(catalog_of([seller], items)), ".stretches :is(h4, li)") == [
    "To earn free shipping",
    "Item 2 1 extra pack, for $1.00 more",
    "To reach the minimum order and free shipping",
    "Item 1 2 extra packs, for $20.00 more",
  ]
}

test "one item is split three ways, so that two of its parcels ship free" {
  shops = [
    shop(1, shipping: 9.00, free_from: 30.00),
    shop(2, shipping: 5.00, free_from: 30.00),
    shop(3, shipping: 10.00, free_from: 20.00),
  ]
  offers = [offer(1, 2.00, stock: 15), offer(2, 1.50, stock: 15), offer(3, 1.50, stock: 15)]
  tab = open_with(catalog_of(shops, [item(1, 36, offers)]))
  expect total(tab) == "$66.50"
  expect read(tab, ".basket dd") is ["$30.00", "Free", _, _, "$5.00", _, _, "Free", _]
}

test "the summary has each shop's share, and the saving" {
  tab = open_with(workshop())
  expect read(tab, ".legend li") == ["Alder $20.50", "Birch $9.00"]
  expect tab.attribute(css(".shares .shop-1"), "style") == "flex-grow: 900;"
  expect read(tab, ".saving b") == ["$3.50 less"]
}

test "delivery dates move on overnight" {
  tab = open_with(workshop())
  expect read(tab, ".basket hgroup p") == ["Arrives Wed, Mar 3", "Arrives Wed, Mar 10"]
  wait(24h)
  expect read(tab, ".summary h2") == ["4 items in 2 parcels, here by Thu, Mar 11"]
}

test "at midnight, the figures are out of date until the next search ends" {
  tab = open_with(workshop())
  wait(14h + 58m)
  expect not tab.is_visible(css(".answer.stale"))
  expect becomes_true(3m, () => tab.is_visible(css(".answer.stale")))
}

test "delivery dates count from her own day, where it's still Sunday" {
  tab = open_with(workshop(), zone: "Pacific/Honolulu")
  expect read(tab, ".basket hgroup p") == ["Arrives Tue, Mar 2", "Arrives Tue, Mar 9"]
}

test "a shop that always ships free isn't said to have had its threshold reached" {
  seller = each(shop(1, free_from: 50.00), shop(1, shipping: 4.00, free_from: 0))
  tab = open_with(catalog_of([seller], [item(1, 1, [offer(1, 2.00)])]))
  expect read(tab, ".basket dd") == ["$2.00", "Free", "$2.00"]
  expect tab.count(css(".threshold")) == 0
}

test "a split item is marked in both baskets, and unavailable ones are flagged" {
  tab = open_with(
    catalog_of(
      [shop(1), shop(2)],
      [
        item(1, 5, [offer(1, 1.00, stock: 3), offer(2, 2.00)]),
        item(2, 5, [offer(1, 1.00, of: 2, stock: 2)]),
        item(3, 1, []),
      ],
    )
  )
  expect read(tab, ".lines small") == ["3 at $1.00 · 5 in all", "2 at $2.00 · 5 in all"]
  expect read(tab, ".unavailable li")
    == ["Item 2: only 4 in stock, of 5", "Item 3: no shop offers it yet"]
  expect tab.has_text(css(".summary h2"), "1 of 3 items in 2 parcels")
}

test "no stock, a pin and a minimum that's out of reach are each given as a reason" {
  tab = open_with(
    catalog_of(
      [shop(1), shop(2), shop(3, minimum: 9.00)],
      [
        item(1, 1, [offer(1, 1.00, stock: 0)]),
        item(2, 5, [offer(1, 1.00, stock: 3), offer(2, 2.00)]),
        item(3, 1, [offer(3, 4.00, stock: 2)]),
      ],
    )
  )
  tab.click("Pin Item 2 to Shop 1")
  settle()
  expect read(tab, ".unavailable li") == [
    "Item 1: out of stock everywhere",
    "Item 2: the shop it's pinned to hasn't enough",
    "Item 3: its shop's minimum order is out of reach",
  ]
  expect read(tab, ".summary h2") == ["Nothing can be ordered yet"]
}

test "a basket can be copied as text" {
  tab = open_with(workshop())
  tab.click("Copy the basket for Birch")
  expect tab.copied() == "Birch\nWire: 2 × 5 m at $3.00 = $6.00\nShipping: $3.00\nTotal: $9.00"
  tab.click("Copy the basket for Alder")
  expect tab.copied() is some(text) and text.ends_with("\nShipping: $0.00\nTotal: $20.50")
}

test "a basket can't be copied while it's for an older list" {
  tab = open_with(workshop())
  saved = tab.stored(:local, "project") else panic("it was just stored")
  tab.store(:local, "project", saved.replace(`"stock":2`, `"stock":1`))
  expect tab.is_visible("Searching…") and tab.is_disabled("Copy the basket for Alder")
  settle()
  expect tab.is_visible("Cheapest found") and tab.is_enabled("Copy the basket for Alder")
}

test "she's told if her saved list can't be read" {
  tab = open_with(workshop())
  tab.store(:local, "project", "not a list")
  tab.reload()
  expect tab.is_visible("Your saved list couldn't be read, so this is the example.")
}

test "a saved offer from an unknown shop isn't blamed on a date" {
  tab = open_with(workshop())
  saved = tab.stored(:local, "project") else panic("it was just stored")
  tab.store(:local, "project", saved.replace(`"shop":2`, `"shop":99`))
  tab.reload()
  settle()
  expect read(tab, ".unavailable li") == ["Wire: no shop offers it yet"]
  expect total(tab) == "$20.50"
}

test "every screen fits a phone" {
  set_time_limit(120s)
  tab = open_tab("/")
  tab.resize(360, 740)
  for screen in ["Baskets", "Shopping list", "Shops"] {
    tab.click(role(:tab, screen))
    settle()
    expect not tab.overflows_horizontally(css("html"))
  }
}

test "on a phone, the baskets come before the preferences, which are one press away" {
  set_time_limit(120s)
  tab = open_tab("/")
  settle()
  expect not tab.is_visible("Preferences")
  tab.resize(390, 800)
  settle()
  top_of_basket = tab.bounding_box(css(".basket:first-child")).y
  expect tab.bounding_box(css(".grand-total")).y < top_of_basket < 720.0
  expect tab.bounding_box(css(".preferences")).y > tab.bounding_box(css(".basket:last-child")).y
  expect 0.0 < tab.bounding_box("Preferences").y < 780.0

  tab.click("Preferences")
  settle()
  expect 0.0 <= tab.bounding_box(css(".preferences h2")).y < 400.0

  // The baskets above it change in length, and mustn't push it off the screen.
  choose_cap(tab, "At most 1")
  expect 0.0 <= tab.bounding_box(css(".preferences h2")).y < 400.0
}

test "on every screen, whatever has a tooltip can take the focus" {
  tab = open_with(workshop())
  tab.click("Pin Wire to Birch")
  tab.type("Arrive by", "2027-03-09")
  for screen in ["Baskets", "Shopping list", "Shops"] {
    tab.click(role(:tab, screen))
    settle()
    expect read(tab, ".badge[data-tip]") == ["Loses 1 item", "Loses 1 item"]
    expect read(tab, "[data-tip]:not(button, [tabindex='0'])").is_empty()
  }
}

test "random use doesn't break the page" {
  set_time_limit(240s)
  open_with(workshop()).run_random_steps(150)
}

test "a list can be built up from nothing" {
  tab = open_with(catalog_of([], []))
  tab.click("Enter your shops")
  tab.click("Add shop")
  tab.type("Name", "Cedar")
  tab.type("Shipping charge", "2.50")
  tab.type("Days to arrive", "1")
  tab.click("Save")

  tab.click(role(:tab, "Shopping list"))
  tab.click("Add item")
  tab.type("Name", "Twine")
  tab.type("Price at Cedar", "1.99")
  tab.double_click("Save and add another")
  tab.click("Cancel")

  tab.click(role(:tab, "Baskets"))
  settle()
  expect read(tab, ".summary h2") == ["1 item in 1 parcel, here by Tue, Mar 2"]
  expect total(tab) == "$4.49"
}
