import test_tabs { becomes_true, css, open_tab, role, wait }
import ./fixtures { catalog_of, item, offer, shop }
import ./pages { choose_cap, open_with, paste, read, settle, total, use, workshop }

with test_tabs

test "a first visit shows the example's baskets" {
  tab = open_tab("/")
  settle()
  expect read(tab, ".basket .total dd") == ["$60.05", "$56.85", "$119.25", "$36.15"]
}

test "delivery dates move on overnight" {
  tab = open_with(workshop())
  expect read(tab, ".basket hgroup p") == ["Arrives Wed, Mar 3", "Arrives Wed, Mar 10"]
  wait(24h)
  expect read(tab, ".summary h2") == ["4 items in 2 parcels, here by Thu, Mar 11"]
}

test "at midnight, the figures are out of date until the next search ends" {
  tab = open_with(workshop())
  wait(14h + 58m)
  expect not tab.is_visible(css(".answer.stale"))
  expect becomes_true(3m, () => tab.is_visible(css(".answer.stale")))
}

test "delivery dates count from her own day, where it's still Sunday" {
  tab = open_with(workshop(), zone: "Pacific/Honolulu")
  expect read(tab, ".basket hgroup p") == ["Arrives Tue, Mar 2", "Arrives Tue, Mar 9"]
}

test "she's told if her saved list can't be read" {
  tab = open_with(workshop())
  tab.store(:local, "project", "not a list")
  tab.reload()
  expect tab.is_visible("Your saved list couldn't be read, so this is the example.")
}

test "a saved offer from an unknown shop isn't blamed on a date" {
  tab = open_with(workshop())
  saved = tab.stored(:local, "project") else panic("it was just stored")
  tab.store(:local, "project", saved.replace(`"shop":2`, `"shop":99`))
  tab.reload()
  settle()
  expect read(tab, ".unavailable li") == ["Wire: no shop offers it yet"]
  expect total(tab) == "$20.50"
}

test "every screen fits a phone" {
  set_time_limit(120s)
  tab = open_tab("/")
  tab.resize(360, 740)
  for screen in ["Baskets", "Shopping list", "Shops"] {
    tab.click(role(:tab, screen))
    settle()
    expect not tab.overflows_horizontally(css("html"))
  }
}

test "on a phone, the baskets come before the preferences, which are one press away" {
  set_time_limit(120s)
  tab = open_tab("/")
  settle()
  expect not tab.is_visible("Preferences")
  tab.resize(390, 800)
  settle()
  top_of_basket = tab.bounding_box(css(".basket:first-child")).y
  expect tab.bounding_box(css(".grand-total")).y < top_of_basket < 720.0
  expect tab.bounding_box(css(".preferences")).y > tab.bounding_box(css(".basket:last-child")).y
  expect 0.0 < tab.bounding_box("Preferences").y < 780.0

  tab.click("Preferences")
  settle()
  expect 0.0 <= tab.bounding_box(css(".preferences h2")).y < 400.0

  // The baskets above it change in length, and mustn't push it off the screen.
  choose_cap(tab, "At most 1")
  expect 0.0 <= tab.bounding_box(css(".preferences h2")).y < 400.0
}

test "on every screen, whatever has a tooltip can take the focus" {
  tab = open_with(workshop())
  tab.click("Pin Wire to Birch")
  tab.type("Arrive by", "2027-03-09")
  for screen in ["Baskets", "Shopping list", "Shops"] {
    tab.click(role(:tab, screen))
    settle()
    expect read(tab, ".badge[data-tip]") == ["Loses 1 item", "Loses 1 item"]
    expect read(tab, "[data-tip]:not(button, [tabindex='0'])").is_empty()
  }
}

test "random use doesn't break the page" {
  set_time_limit(240s)
  open_with(workshop()).run_random_steps(150)
}

test "a list can be built up from nothing" {
  tab = open_with(catalog_of([], []))
  tab.click("Enter your shops")
  tab.click("Add shop")
  tab.type("Name", "Cedar")
  tab.type("Shipping charge", "2.50")
  tab.type("Days to arrive", "1")
  tab.click("Save")

  tab.click(role(:tab, "Shopping list"))
  tab.click("Add item")
  tab.type("Name", "Twine")
  tab.type("Price at Cedar", "1.99")
  tab.double_click("Save and add another")
  tab.click("Cancel")

  tab.click(role(:tab, "Baskets"))
  settle()
  expect read(tab, ".summary h2") == ["1 item in 1 parcel, here by Tue, Mar 2"]
  expect total(tab) == "$4.49"
}

test "the README's example runs as it's shown" {
  tab = open_tab("/")
  use(tab, ["Start my own list"])
  tab.click(role(:tab, "Shops"))
  for (name, shipping, free_from) in [("Alder", "5.00", "20.00"), ("Birch", "4.00", "")] {
    use(tab, ["Add shop"])
    tab.type("Name", name)
    tab.type("Shipping charge", shipping)
    tab.type("Free shipping from", free_from)
    tab.type("Days to arrive", "3")
    use(tab, ["Save"])
  }

  rows = """
    Item,Needed,Shop,Price,Pack size
    Saw,1,Alder,16.00
    Glue,1,Alder,4.00
    Glue,1,Birch,3.10
    Screws,25,Birch,1.50,10
    """
  paste(tab, rows)
  expect total(tab) == "$28.50" and read(tab, ".saving b") == ["$4.10 less"]
  expect read(tab, ".basket :is(h3, .name, dd)") == [
    "Alder", "Saw", "Glue", "$20.00", "Free", "$20.00",
    "Birch", "Screws", "$4.50", "$4.00", "$8.50",
  ]
  expect read(tab, ".lines small")[2] == "3 × pack of 10 at $1.50 · 5 spare"
  expect read(tab, ".stretches li") == ["Glue $0.90 more than at Birch"]
}
