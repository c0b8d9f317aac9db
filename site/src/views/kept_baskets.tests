// After she places a basket, the others are kept until something really changes.
import test_tabs { BrowserTab, role }
import ../fixtures { item }
import ../pages { choose_cap, open_pasted, paste, read, settle, total, use, usual_shops }
import ../rules/catalog { Shop }

with test_tabs

// She has placed one of two Wire. Planned afresh, Brush would take the other one's parcel.
fn open_half_paid(wire: Str, date: Str = "") -> BrowserTab {
  alder = Shop { ..usual_shops[0], shipping: 10.00, free_from: 28.00 }
  tab = open_pasted([alder] + usual_shops[1..], "Saw,1,Alder,25\n{wire}\nBrush,1,Cedar,5")
  tab.type("Arrive by", date)
  choose_cap(tab, "At most 2")
  use(tab, ["Mark as placed: Alder"])
  tab
}

const wire_rows = ["Wire,2,Alder,3,1,1", "Wire,2,Birch,8,1,1"]

fn expect_wire_kept(tab: BrowserTab) {
  expect read(tab, ".basket :is(h3, .name, .lines small)")
    == ["Birch", "Wire", "1 at $8.00 · 2 in all"]
  expect read(tab, ".unavailable b") == ["Brush:"] and total(tab) == "$40.00"
}

// The form lists offers by shop, and a paste puts its own last, so either may reorder them.
test "saving or pasting what's already there keeps the basket for a half-paid item" {
  set_time_limit(240s)
  tab = open_half_paid(each(wire_rows.join("\n"), wire_rows.reversed().join("\n")))
  saved = tab.stored(:local, "project")
  for (screen, name) in [("Shopping list", "Saw"), ("Shopping list", "Wire"), ("Shops", "Cedar")] {
    tab.click(role(:tab, screen))
    use(tab, ["Edit {name}", "Save"])
    tab.click(role(:tab, "Baskets"))
    expect_wire_kept(tab)
  }

  for row in ["Saw,1,Alder,25", "Wire,2,Alder,3"] {
    paste(tab, row)
    expect_wire_kept(tab)
  }

  tab.reload()
  settle()
  expect_wire_kept(tab)
  expect tab.stored(:local, "project") == saved

  paste(tab, "Saw,1,Alder,26")
  expect read(tab, ".basket .name") == ["Brush"] and total(tab) == "$37.00"
}

test "typing the same date again keeps that basket too" {
  tab = open_half_paid(wire_rows.join("\n"), date: "2027-03-20")
  for day in ["2027-03-02", "2027-03-20"] { tab.type("Arrive by", day) }
  settle()
  expect_wire_kept(tab)
}
