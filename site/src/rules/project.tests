import ../fixtures { catalog_of, item, shop }

test "a pin moves, comes off, and goes with its item or its shop" {
  var project = Project {
    catalog: catalog_of([shop(1), shop(2)], [item(7, 1, []), item(8, 1, [])]),
  }

  project.toggle_pin(7, 1)
  project.toggle_pin(7, 2)
  expect project.wanted.pins.values() == [2]
  project.toggle_pin(7, 2)
  project.toggle_pin(7, 99)
  expect project.wanted.pins.size == 0

  project.toggle_pin(7, 1)
  project.toggle_pin(8, 2)
  project.remove_shop(1)
  expect project.wanted.pins.keys() == [8]
  project.remove_item(8)
  expect project.wanted.pins.size == 0
}
