import ../fixtures { catalog_of, item, shop }

test "a pin moves, comes off, and goes with its item or its shop" {
  var project = Project {
    catalog: catalog_of([shop(1), shop(2)], [item(7, 1, []), item(8, 1, [])]),
  }

  project.toggle_pin(7, 1)
  project.toggle_pin(7, 2)
  expect project.wanted.pins.values() == [2]
  project.toggle_pin(7, 2)
  project.toggle_pin(7, 99)
  expect project.wanted.pins.size == 0

  project.toggle_pin(7, 1)
  project.toggle_pin(8, 2)
  project.remove_shop(1)
  expect project.wanted.pins.keys() == [8]
  project.remove_item(8)
  expect project.wanted.pins.size == 0
}

// The first version of the page wrote this.
const first_saved = `{"catalog":{"shops":[`
  + `{"id":1,"name":"Alder","shipping":5.00,"free_from":20.00,"minimum":0.00,"days":2}],`
  + `"items":[{"id":7,"name":"Glue","needed":1,"unit":"",`
  + `"offers":[{"shop":1,"pack_size":1,"price":1.50,"stock":2}]}]},`
  + `"wanted":{"pins":[[7,1]],"max_parcels":2,"deadline":"2027-03-09"},`
  + `"currency":"eur","is_example":false}`

test "a list that the first version saved is read, and is written again just as it was" {
  expect json.encode(json.decode<Project>(first_saved)) == first_saved
}
