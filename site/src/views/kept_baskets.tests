// After she places a basket, the others are kept until something really changes.
import test_tabs { BrowserTab, css, open_blank_tab, role }
import ../pages {
  choose_cap, open_pasted, paste, pin, read, set_currency, settle, three_day_shops, total, use,
}

with test_tabs

const wire_rows = ["Wire,2,Alder,3,1,1", "Wire,2,Birch,8,1,1"]

// Under a cap of two parcels, Alder's basket has the Saw and one Wire, and Birch's has the other.
fn open_capped(wire: [Str] = wire_rows) -> BrowserTab {
  rows = "Saw,1,Alder,25\n{wire.join("\n")}\nBrush,1,Cedar,5"
  tab = open_pasted(three_day_shops(shipping: 10.00, free_from: 28.00), rows)
  choose_cap(tab, "At most 2")
  tab
}

// She has placed one of two Wire. Planned afresh, Brush would take the other one's parcel.
fn open_half_paid(wire: [Str] = wire_rows) -> BrowserTab {
  tab = open_capped(wire: wire)
  use(tab, ["Mark as placed: Alder"])
  tab
}

fn expect_wire_kept(tab: BrowserTab) {
  expect read(tab, ".basket :is(h3, .name, .lines small)")
    == ["Birch", "Wire", "1 at $8.00 · 2 in all"]
  expect read(tab, ".unavailable b") == ["Brush:"] and total(tab) == "$40.00"
}

fn expect_planned_afresh(tab: BrowserTab) {
  expect read(tab, ".basket :is(h3, .name)") == ["Cedar", "Brush"]
  expect read(tab, ".unavailable b") == ["Wire:"] and total(tab) == "$37.00"
}

// The form lists offers by shop, and a paste puts its own last, so either may reorder them.
test "saving or pasting what's already there keeps the basket for a half-paid item" {
  set_time_limit(240s)
  tab = open_half_paid(wire: each(wire_rows, [wire_rows[1], wire_rows[0]]))
  saved = tab.stored(:local, "project")
  for (screen, name) in [("Shopping list", "Saw"), ("Shopping list", "Wire"), ("Shops", "Cedar")] {
    tab.click(role(:tab, screen))
    use(tab, ["Edit {name}", "Save"])
    tab.click(role(:tab, "Baskets"))
    expect_wire_kept(tab)
  }

  for row in ["Saw,1,Alder,25", "Wire,2,Alder,3"] {
    paste(tab, row)
    expect_wire_kept(tab)
  }

  tab.reload()
  settle()
  expect_wire_kept(tab)
  expect tab.stored(:local, "project") == saved

  paste(tab, "Saw,1,Alder,26")
  expect_planned_afresh(tab)
}

test "typing the same date again keeps that basket too" {
  tab = open_capped()
  tab.type("Arrive by", "2027-03-20")
  settle()
  use(tab, ["Mark as placed: Alder"])
  for day in ["2027-03-02", "2027-03-20"] { tab.type("Arrive by", day) }
  settle()
  expect_wire_kept(tab)
}

test "another currency keeps that basket, and undoing a real change brings it back" {
  tab = open_half_paid()
  set_currency(tab, "EUR")
  expect read(tab, ".basket :is(h3, .name, .lines small)")
    == ["Birch", "Wire", "1 at €8.00 · 2 in all"]
  expect read(tab, ".receipt .total dd") == ["€28.00"] and total(tab) == "€40.00"

  use(tab, ["Undo"])
  paste(tab, "Saw,1,Alder,26")
  expect_planned_afresh(tab)
  use(tab, ["Undo"])
  expect_wire_kept(tab)
}

// An earlier version of the page saved this, just after Alder's basket was placed.
const saved_half_paid = `{"catalog":{"shops":[`
  + `{"id":0,"name":"Alder","shipping":10.00,"free_from":28.00,"minimum":0.00,"days":3},`
  + `{"id":1,"name":"Birch","shipping":4.00,"minimum":0.00,"days":3},`
  + `{"id":2,"name":"Cedar","shipping":4.00,"minimum":0.00,"days":3}],"items":[`
  + `{"id":1,"name":"Saw","needed":1,"unit":"","offers":[{"shop":0,"pack_size":1,"price":25.00}]},`
  + `{"id":2,"name":"Wire","needed":2,"unit":"",`
  + `"offers":[{"shop":0,"pack_size":1,"price":3.00,"stock":0},`
  + `{"shop":1,"pack_size":1,"price":8.00,"stock":1}]},`
  + `{"id":3,"name":"Brush","needed":1,"unit":"",`
  + `"offers":[{"shop":2,"pack_size":1,"price":5.00}]}],`
  + `"placed":[{"id":7,"shop":"Alder","lines":[`
  + `{"item":1,"name":"Saw","unit":"","pack_size":1,"price":25.00,"packs":1},`
  + `{"item":2,"name":"Wire","unit":"","pack_size":1,"price":3.00,"packs":1}],`
  + `"shipping":0.00,"placed_on":"2027-01-08","arrives_on":"2027-01-11"}]},`
  + `"wanted":{"pins":[],"max_parcels":2},"kept":[{"item":2,"position":1,"packs":1}],`
  + `"currency":"usd","is_example":false}`

test "a list that was saved with a kept basket opens with it, and is written again as it was" {
  tab = open_blank_tab()
  tab.store(:local, "project", saved_half_paid)
  tab.visit("/")
  settle()
  expect read(tab, ".receipt :is(h3, .name, .total dd)") == ["Alder", "Saw", "Wire", "$28.00"]
  expect_wire_kept(tab)

  use(tab, ["Menu", "Save to a file"])
  expect tab.downloads()[0].body == saved_half_paid.bytes
}

test "after placing, a pin that's in no plan's way costs what planning afresh changes" {
  tab = open_capped()
  pin(tab, "Saw", "Alder")
  expect read(tab, ".pins .badge") == ["No extra cost"]

  use(tab, ["Mark as placed: Alder"])
  expect read(tab, ".pins .badge") == ["Loses 1 item, gains 1", "On its own: No extra cost"]
  expect tab.attribute(css(".pins .cost .badge"), "data-tip") == "Loses Brush. Gains Wire."
  expect read(tab, ".ladder .title") == ["No limit", "At most 3", "At most 2", "At most 1"]
  expect read(tab, ".ladder .outcome")
    == ["$49.00", "$49.00", "1 missing $40.00", "2 missing $28.00"]

  use(tab, ["Unpin Saw"])
  expect_planned_afresh(tab)
}
