// What one basket shows, and copying it. Placing it is in placed_orders.tests and ticks.tests.
import test_tabs { css }
import ../fixtures { catalog_of, item, offer, shop }
import ../pages {
  open_pasted, open_with, read, settle, three_day_shops, total, use, usual_shops, workshop,
}
import ../rules/catalog { Shop }

with test_tabs

test "each basket shows its packs, its totals and how it stands for free shipping" {
  tab = open_with(workshop())
  expect read(tab, ".basket h3") == ["Alder", "Birch"]
  expect read(tab, ".lines .name") == ["Screws", "Paint", "Glue", "Wire"]
  expect read(tab, ".lines small") == [
    "2 × pack of 10 at $4.00 · 5 spare",
    "1 × 250 ml at $9.50",
    "2 at $1.50 · 1 spare",
    "2 × 5 m at $3.00",
  ]
  expect read(tab, ".lines .amount") == ["$8.00", "$9.50", "$3.00", "$6.00"]
  expect read(tab, ".basket dd") == ["$20.50", "Free", "$20.50", "$6.00", "$3.00", "$9.00"]
  expect read(tab, ".threshold")
    == ["Ships free, having reached $20.00", "$34.00 short of free shipping at $40.00"]
  expect tab.attribute(css(".shop-1 .track div"), "style") == "width: 15%;"
  expect read(tab, ".stretches h4") == ["To earn free shipping"]
  expect read(tab, ".stretches li") == ["Glue 1 extra pack, for $1.50 more"]
}

test "packs that a minimum order calls for aren't put down to free shipping alone" {
  seller = shop(1, shipping: 3.00, free_from: 30.00, minimum: 25.00)
  tab = open_with(catalog_of([seller], [item(1, 1, [offer(1, 10.00)])]))
  expect read(tab, ".stretches :is(h4, li)")
    == ["To reach the minimum order and free shipping", "Item 1 2 extra packs, for $20.00 more"]
}

test "one basket can have a stretch for free shipping, and another for its minimum too" {
  seller = shop(1, shipping: 3.00, free_from: 32.00, minimum: 25.00)
  items = [item(1, 1, [offer(1, 10.00)]), item(2, 1, [offer(1, 1.00, stock: 2)])]
  expect read(open_with(catalog_of([seller], items)), ".stretches :is(h4, li)") == [
    "To earn free shipping",
    "Item 2 1 extra pack, for $1.00 more",
    "To reach the minimum order and free shipping",
    "Item 1 2 extra packs, for $20.00 more",
  ]
}

test "a bigger pack for free shipping is named, and its spare is only shown until it's placed" {
  rows = "Resin,10,Alder,18,10,,g\nResin,10,Alder,21,15,,g"
  tab = open_pasted(three_day_shops(free_from: 20.00), rows)
  expect total(tab) == "$21.00"
  expect read(tab, ".stretches :is(h4, li)")
    == ["To earn free shipping", "Resin a bigger pack, for $3.00 more"]
  expect read(tab, ".basket .lines small") == ["1 × 15 g at $21.00 · 5 g spare"]
  use(tab, ["Mark as placed: Alder"])
  expect read(tab, ".receipt .lines small") == ["1 × 15 g at $21.00"]
}

test "a dearer mix of packs for free shipping is named" {
  rows = "Resin,10,Alder,18,10,,g\nResin,10,Alder,10,5,,g"
  tab = open_pasted(three_day_shops(free_from: 20.00), rows)
  expect total(tab) == "$20.00"
  expect read(tab, ".stretches :is(h4, li)")
    == ["To earn free shipping", "Resin a different mix of packs, for $2.00 more"]
}

test "an item that's moved for free shipping says where it's cheaper" {
  rows = "Saw,1,Alder,16\nGlue,1,Alder,4\nGlue,1,Birch,3.10\nTape,1,Birch,1"
  tab = open_pasted(three_day_shops(free_from: 20.00), rows)
  expect total(tab) == "$25.00" and read(tab, ".saving b") == ["$4.10 less"]
  expect read(tab, ".basket :is(h3, .stretches li, .name)")
    == ["Alder", "Glue $0.90 more than at Birch", "Saw", "Glue", "Birch", "Tape"]
}

test "one item is split three ways, so that two of its parcels ship free" {
  shops = [
    shop(1, shipping: 9.00, free_from: 30.00),
    shop(2, shipping: 5.00, free_from: 30.00),
    shop(3, shipping: 10.00, free_from: 20.00),
  ]
  offers = [offer(1, 2.00, stock: 15), offer(2, 1.50, stock: 15), offer(3, 1.50, stock: 15)]
  tab = open_with(catalog_of(shops, [item(1, 36, offers)]))
  expect total(tab) == "$66.50"
  expect read(tab, ".basket dd") is ["$30.00", "Free", _, _, "$5.00", _, _, "Free", _]
}

test "a shop that always ships free isn't said to have had its threshold reached" {
  seller = each(shop(1, free_from: 50.00), shop(1, shipping: 4.00, free_from: 0))
  tab = open_with(catalog_of([seller], [item(1, 1, [offer(1, 2.00)])]))
  expect read(tab, ".basket dd") == ["$2.00", "Free", "$2.00"]
  expect tab.count(css(".threshold")) == 0
}

test "two baskets that are padded with one item don't both name its spare packs" {
  shops = usual_shops[..2].map(it => Shop { ..it, shipping: 9.00, free_from: 20.00 })
  tab = open_pasted(shops, "Saw,1,Alder,14\nPaint,1,Birch,14\nGlue,3,Alder,2\nGlue,3,Birch,2")
  expect read(tab, ".lines small").count(it => it == "3 at $2.00 · 6 in all") == 2
  expect total(tab) == "$40.00"
  expect read(tab, ".stretches li") == ["Glue 3 extra packs, for $6.00 more"]
}

test "a basket can be copied as text" {
  tab = open_with(workshop())
  tab.click("Copy the basket for Birch")
  expect tab.copied() == "Birch\nWire: 2 × 5 m at $3.00 = $6.00\nShipping: $3.00\nTotal: $9.00"
  tab.click("Copy the basket for Alder")
  expect tab.copied() is some(text) and text.ends_with("\nShipping: $0.00\nTotal: $20.50")
}

test "a basket can't be copied while it's for an older list" {
  tab = open_with(workshop())
  saved = tab.stored(:local, "project") else panic("it was just stored")
  tab.store(:local, "project", saved.replace(`"stock":2`, `"stock":1`))
  expect tab.is_visible("Searching…") and tab.is_disabled("Copy the basket for Alder")
  settle()
  expect tab.is_visible("Cheapest found") and tab.is_enabled("Copy the basket for Alder")
}
