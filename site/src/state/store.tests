import json
import test_tabs { BrowserTab, open_tab, role }
import ../fixtures { item }
import ../pages { open_with, read, settle, workshop }

with test_tabs

fn open_list() -> BrowserTab {
  tab = open_with(workshop())
  tab.click(role(:tab, "Shopping list"))
  tab
}

// Another tab adds Item 9, and this one doesn't hear of it, as when the browser has frozen it.
fn add_item_unheard(tab: BrowserTab) {
  var newer = workshop()
  newer.put_item(item(9, 1, []))
  tab.store(:local, "project", json.encode(Project(newer)), is_heard: false)
}

test "a paste keeps what another tab has only just saved" {
  tab = open_list()
  add_item_unheard(tab)
  tab.click("Paste rows")
  tab.type("Rows", "Tape, 2, Birch, 0.75")
  tab.click("Add to the list")
  settle()
  expect read(tab, ".item button") == ["Screws", "Paint", "Glue", "Wire", "Item 9", "Tape"]
}

test "an undo keeps what another tab saved just before the change" {
  tab = open_list()
  add_item_unheard(tab)
  tab.click("Pin Glue to Alder")
  settle()
  expect tab.is_visible("Unpin Glue")
  tab.click("Undo")
  settle()
  expect read(tab, ".item button") == ["Screws", "Paint", "Glue", "Wire", "Item 9"]
  expect not tab.is_visible("Unpin Glue") and tab.is_disabled("Undo")
}

test "neither undo nor redo erases what another tab has saved since" {
  button = each("Undo", "Redo")
  tab = open_list()
  tab.click("Pin Glue to Alder")
  if button == "Redo" { tab.click("Undo") }
  settle()
  add_item_unheard(tab)
  tab.click(button)
  settle()
  expect read(tab, ".item button") == ["Screws", "Paint", "Glue", "Wire", "Item 9"]
  expect tab.is_disabled("Undo") and tab.is_disabled("Redo")
}

test "catching up doesn't take back changes that couldn't be saved" {
  tab = open_with(workshop())
  tab.set_storage_full(true)
  for button in ["Pin Glue to Alder", "Pin Wire to Birch", "Pin Paint to Alder", "Undo"] {
    tab.click(button)
    settle()
  }

  expect read(tab, ".pins .shop-name") == ["Alder", "Birch"]
}

test "a tab that still shows the example asks before it replaces her list" {
  tab = open_tab("/")
  add_item_unheard(tab)
  hers = tab.stored(:local, "project")
  tab.click("Start my own list")
  settle()
  expect tab.stored(:local, "project") == hers and tab.is_visible("Replace your list?")
}
