import test_tabs { css, open_tab }
import ../pages { open_with, read, set_currency, settle, total, workshop }

with test_tabs

test "a change can be undone and redone, by the buttons or the keys" {
  tab = open_with(workshop())
  expect tab.is_disabled("Undo")
  tab.type("Arrive by", "2027-03-05")
  settle()
  tab.click("Undo")
  settle()
  expect total(tab) == "$29.50" and tab.value("Arrive by") == ""
  tab.press("ctrl+shift+z")
  settle()
  expect total(tab) == "$20.50" and tab.is_disabled("Redo")
}

test "two tabs keep each other's changes, and neither can undo the other's" {
  first = open_with(workshop())
  second = open_tab("/")
  settle()
  first.click("Pin Glue to Alder")
  second.click("Pin Wire to Birch")
  settle()
  for tab in [first, second] {
    expect tab.is_visible("Unpin Glue") and tab.is_visible("Unpin Wire")
  }

  expect first.is_disabled("Undo")
}

test "the example is cleared without a question" {
  tab = open_tab("/")
  tab.click("Start my own list")
  settle()
  expect tab.is_visible("Let's split a list") and not tab.is_visible("Start my own list")
  tab.click("See an example")
  settle()
  expect total(tab) == "$272.30"
}

test "her own list is only replaced if she agrees, and that can be undone" {
  tab = open_with(workshop())
  for (answer, baskets) in [("Cancel", 2), ("Replace", 0)] {
    tab.click("Menu")
    tab.click("Start a new list")
    tab.click(answer)
    settle()
    expect tab.count(css(".basket")) == baskets
  }

  tab.click("Undo")
  settle()
  expect tab.count(css(".basket")) == 2
}

test "another currency changes the sign and not the amounts" {
  tab = open_with(workshop())
  set_currency(tab, "EUR")
  expect read(tab, ".grand-total strong, .total dd") == ["€29.50", "€20.50", "€9.00"]
}

test "the currency outlasts starting a new list and loading the example" {
  tab = open_tab("/")
  for button in ["Menu", "Currency", "EUR", "Start my own list", "See an example"] {
    tab.click(button)
    settle()
  }

  expect total(tab) == "€272.30"
}

test "a saved file opens in another browser, and any other file is refused" {
  tab = open_with(workshop())
  tab.click("Pin Glue to Alder")
  tab.click("Menu")
  tab.click("Save to a file")

  phone = open_tab("/", browser: "phone")
  phone.add_file("other.json", "application/json", `{"name": "something else"}`.bytes)
  phone.type(css("input[type=file]"), "other.json")
  settle()
  expect phone.is_visible("That file isn't a list that was saved from this page.")
  expect total(phone) == "$272.30"

  phone.add_file("list.json", "application/json", tab.downloads()[0].body)
  phone.type(css("input[type=file]"), "list.json")
  settle()
  expect total(phone) == "$29.50" and phone.is_visible("Unpin Glue")
}
