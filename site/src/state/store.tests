import json
import test_tabs { BrowserTab, css, open_tab, role }
import ../fixtures { item, shop }
import ../pages { open_with, open_workshop_list, read, settle, submit_rows, workshop }

with test_tabs

// Another tab adds Item 9, and this one doesn't hear of it, as when the browser has frozen it.
fn add_item_unheard(tab: BrowserTab) {
  var newer = workshop()
  newer.put_item(item(9, 1, []))
  tab.store(:local, "project", json.encode(Project(newer)), is_heard: false)
}

test "a paste keeps what another tab has only just saved" {
  tab = open_workshop_list()
  add_item_unheard(tab)
  submit_rows(tab, "Tape, 2, Birch, 0.75")
  expect read(tab, ".item button") == ["Screws", "Paint", "Glue", "Wire", "Item 9", "Tape"]
}

test "an undo keeps what another tab saved just before the change" {
  tab = open_workshop_list()
  add_item_unheard(tab)
  tab.click("Pin Glue to Alder")
  settle()
  expect tab.is_visible("Unpin Glue")
  tab.click("Undo")
  settle()
  expect read(tab, ".item button") == ["Screws", "Paint", "Glue", "Wire", "Item 9"]
  expect not tab.is_visible("Unpin Glue") and tab.is_disabled("Undo")
}

test "neither undo nor redo erases what another tab has saved since" {
  button = each("Undo", "Redo")
  tab = open_workshop_list()
  tab.click("Pin Glue to Alder")
  if button == "Redo" { tab.click("Undo") }
  settle()
  add_item_unheard(tab)
  tab.click(button)
  settle()
  expect read(tab, ".item button") == ["Screws", "Paint", "Glue", "Wire", "Item 9"]
  expect tab.is_disabled("Undo") and tab.is_disabled("Redo")
}

test "catching up doesn't take back changes that couldn't be saved" {
  tab = open_with(workshop())
  tab.set_storage_full(true)
  for button in ["Pin Glue to Alder", "Pin Wire to Birch", "Pin Paint to Alder", "Undo"] {
    tab.click(button)
    settle()
  }

  expect read(tab, ".pins .shop-name") == ["Alder", "Birch"]
}

test "a tab that still shows the example asks before it replaces her list" {
  tab = open_tab("/")
  add_item_unheard(tab)
  hers = tab.stored(:local, "project")
  tab.click("Start my own list")
  settle()
  expect tab.stored(:local, "project") == hers and tab.is_visible("Replace your list?")
}

test "every way of replacing the list asks first, even if the tab last saw it empty" {
  tab = open_with(Catalog())
  add_item_unheard(tab)
  hers = tab.stored(:local, "project")
  match each("Start a new list", "Load the example", "See an example", "list.json") {
    "See an example" => tab.click("See an example")
    "list.json" => {
      tab.add_file("list.json", "application/json", json.encode(Project(workshop())).bytes)
      tab.type(css("input[type=file]"), "list.json")
    }
    choice => {
      tab.click("Menu")
      tab.click(choice)
    }
  }

  settle()
  expect tab.stored(:local, "project") == hers
  tab.click("Replace")
  settle()
  expect tab.stored(:local, "project") != hers
}

test "each form warns before it replaces a change that the tab missed" {
  (screen, name, kind) = each(("Shopping list", "Glue", "item"), ("Shops", "Birch", "shop"))
  tab = open_with(workshop())
  tab.click(role(:tab, screen))
  tab.click("Edit {name}")
  tab.type("Name", "Renamed")

  var newer = Project(workshop())
  newer.put_item(item(3, 9, []))
  newer.put_shop(shop(2))
  tab.store(:local, "project", json.encode(newer), is_heard: false)
  tab.click("Save")
  settle()
  expect tab.stored(:local, "project") == json.encode(newer)
  expect tab.is_visible("Another tab has changed this {kind}. Saving will replace that.")
  tab.click("Save")
  expect tab.is_visible("Edit Renamed") and tab.count(css("dialog")) == 0
}

test "a pin's buttons do what they say, even if another tab has done it already" {
  button = each("Pin Glue to Alder", "Unpin Glue")
  tab = open_with(workshop())
  var newer = Project(workshop())
  if button == "Unpin Glue" { tab.click("Pin Glue to Alder") } else { newer.toggle_pin(3, 1) }
  settle()
  tab.store(:local, "project", json.encode(newer), is_heard: false)
  tab.click(button)
  expect tab.stored(:local, "project") == json.encode(newer)
}
