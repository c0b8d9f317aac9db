import test_tabs { css, open_tab, role }
import ../pages { open_with, open_workshop_list, pin, read, settle, submit_rows, total, workshop }

with test_tabs

test "the list marks the chosen offers, and a pin moves an item and has its cost" {
  tab = open_workshop_list()
  expect read(tab, ".chosen span") == ["2 × $4.00", "$9.50", "2 × $1.50", "2 × $3.00"]
  expect read(tab, ".chosen small") == ["for 10", "for 250 ml", "for 1", "2 in stock", "for 5 m"]

  // Alder is left with 11.00 + 5.00, and Birch has 17.25 + 3.00.
  tab.click("Pin Screws to Birch")
  tab.click("Pin Paint to Alder")
  settle()
  expect read(tab, ".chosen span") == ["$11.25", "$9.50", "$1.50", "2 × $3.00"]
  expect total(tab) == "$36.25"
  expect read(tab, ".pins .cost") == ["+$6.75", "No extra cost"]
  expect read(tab, ".together .cost") == ["+$6.75"]

  tab.click("Clear all preferences")
  settle()
  expect total(tab) == "$29.50"
}

test "items can be added one after another, with two pack sizes at a shop" {
  tab = open_workshop_list()
  tab.click("Add item")
  tab.type("Name", "Tape")
  tab.type("Needed", "4")
  tab.type("Price at Birch", "0.60")
  tab.click("Add a size after offer at Birch")
  tab.type("Price 2 at Birch", "1.10")
  tab.type("Pack size 2 at Birch", "3")
  tab.click("Save and add another")
  expect tab.value("Name") == "" and tab.value("Price at Birch") == "" and tab.is_focused("Name")

  tab.type("Name", "Nails")
  tab.press("enter")
  settle()
  expect read(tab, ".item small")[4..] == ["Need 4", "Need 1 Unavailable"]
  expect total(tab) == "$31.20"
}

test "a half-filled offer stops the form until it's cleared" {
  tab = open_workshop_list()
  tab.click("Edit Paint")
  tab.type("Pack size at Birch", "100")
  tab.click("Save")
  expect tab.has_text(css("dialog"), "Enter a price, or clear this row.")
  expect tab.is_focused("Price at Birch")
  tab.click("Clear offer at Birch")
  tab.click("Save")
  expect tab.count(css("dialog")) == 0
}

test "saving an item untouched keeps its offers, and less stock changes the spare pack" {
  tab = open_workshop_list()
  before = read(tab, ".tag")
  tab.click("Edit Glue")
  tab.click("Save")
  settle()
  expect read(tab, ".tag") == before

  tab.click("Edit Glue")
  tab.type("Stock at Alder", "1")
  tab.click("Save")
  settle()
  expect read(tab, ".chosen span") == ["3 × $4.00", "$9.50", "$1.50", "2 × $3.00"]
}

test "a stock of 0 means that there's none, whether it's typed or pasted" {
  tab = open_workshop_list()
  tab.click("Edit Glue")
  tab.type("Stock at Alder", "0")
  tab.click("Save")
  submit_rows(tab, "Wire, 10, Birch, 3.00, 5, 0")
  expect read(tab, ".item small")[2..] == ["Need 1 Unavailable", "Need 10 m Unavailable"]
}

test "a removed item takes its pin along" {
  tab = open_workshop_list()
  tab.click("Pin Wire to Birch")
  tab.type("Find an item", "wir")
  settle()
  expect read(tab, ".item button") == ["Wire"] and tab.is_visible("Unpin Wire")
  tab.click("Edit Wire")
  tab.click("Remove")
  settle()
  expect total(tab) == "$20.50" and not tab.is_visible("Unpin Wire")
}

test "she's warned if another tab changes the item that she's editing" {
  warning = "Another tab has changed this item. Saving will replace that."
  tab = open_workshop_list()
  tab.click("Edit Glue")
  expect not tab.is_visible(warning)

  other = open_tab("/")
  other.click(role(:tab, "Shopping list"))
  other.click("Edit Glue")
  other.type("Needed", "2")
  other.click("Save")
  settle()
  expect tab.is_visible(warning) and tab.value("Needed") == "1"
}

test "pasted rows are added all together or not at all" {
  tab = open_workshop_list()
  submit_rows(tab, "Tape, 2, Birch, 0.75\nNails, 1, Cedar, 2")
  expect tab.is_visible("Nothing was added. On line 2, “Cedar” isn't one of your shops yet.")
  expect total(tab) == "$29.50"

  tab.type("Rows", "Tape, 2, Birch, 0.75\nNails, 1, Birch, 2")
  tab.click("Add to the list")
  settle()
  expect total(tab) == "$33.00"
}

test "saving a form untouched changes nothing, even where a comma marks decimals" {
  tab = open_with(workshop(), language: each("en", "de"))
  tab.click(role(:tab, "Shopping list"))
  tab.click("Edit Paint")
  tab.click("Save")
  expect tab.count(css("dialog")) == 0 and tab.is_disabled("Undo")
}

test "a pin to a shop that's too slow loses the item" {
  tab = open_workshop_list()
  tab.click("Pin Screws to Birch")
  tab.type("Arrive by", "2027-03-09")
  settle()
  expect read(tab, ".pins .cost, .together .cost") == ["Loses 1 item", "Loses 2 items"]
}
