import test_tabs { css, role }
import ../pages { open_with, read, settle, total, workshop }

with test_tabs

test "the table has each shop's terms" {
  tab = open_with(workshop())
  tab.click(role(:tab, "Shops"))
  expect read(tab, "tbody td").filter(text => text != "") == [
    "Alder", "$5.00", "$20.00", "None", "2 days", "3 items",
    "Birch", "$3.00", "$40.00", "None", "9 days", "2 items",
  ]
}

test "a new minimum order changes the total, and is explained" {
  tab = open_with(workshop())
  tab.click(role(:tab, "Shops"))
  tab.click("Edit Birch")
  expect tab.value("Free shipping from") == "40.00"
  tab.type("Minimum order", "6.01")
  tab.click("Save")
  tab.click("Edit Birch")
  expect tab.value("Minimum order") == "6.01"
  tab.press("escape")
  tab.click(role(:tab, "Baskets"))
  settle()
  expect total(tab) == "$32.50"
  expect read(tab, ".shop-1 .stretches :is(h4, li)")
    == ["To reach the minimum order", "Wire 1 extra pack, for $3.00 more"]
}

test "a shop isn't added until its entries make sense" {
  tab = open_with(workshop())
  tab.click(role(:tab, "Shops"))
  tab.click("Add shop")
  tab.click("Save")
  expect tab.is_visible("Enter a name.")
  tab.type("Name", " Cedar ")
  tab.type("Days to arrive", "3")
  for mistake in ["", "-1", "4.955", "free"] {
    tab.type("Shipping charge", mistake)
    tab.click("Save")
    expect tab.is_visible(css(".field-error"))
  }

  tab.type("Shipping charge", "4.95")
  tab.click("Save")
  expect read(tab, "tbody .shop-name") == ["Alder", "Birch", "Cedar"]
}

test "a canceled edit changes nothing, and a removed shop takes its offers" {
  tab = open_with(workshop())
  tab.click(role(:tab, "Shops"))
  tab.click("Edit Birch")
  tab.type("Name", "Beech")
  tab.click("Cancel")
  tab.click("Edit Birch")
  expect tab.value("Name") == "Birch"
  tab.click("Remove with its offers")
  tab.click(role(:tab, "Baskets"))
  settle()
  expect read(tab, ".unavailable li") == ["Wire: no shop offers it yet"]
}
