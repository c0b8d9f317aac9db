import ../fixtures { catalog_of, item, shop }
import ./catalog { Offer }

test "a pin moves, comes off, and goes with its item or its shop" {
  var project = Project(catalog_of([shop(1), shop(2)], [item(7, 1, []), item(8, 1, [])]))
  project.toggle_pin(7, 1)
  project.toggle_pin(7, 2)
  expect project.wanted.pins.values() == [2]
  project.toggle_pin(7, 2)
  project.toggle_pin(7, 99)
  expect project.wanted.pins.size == 0

  project.toggle_pin(7, 1)
  project.toggle_pin(8, 2)
  project.remove_shop(1)
  expect project.wanted.pins.keys() == [8]
  project.remove_item(8)
  expect project.wanted.pins.size == 0
}

// The first version of the page wrote this.
const first_saved = `{"catalog":{"shops":[`
  + `{"id":1,"name":"Alder","shipping":5.00,"free_from":20.00,"minimum":0.00,"days":2}],`
  + `"items":[{"id":7,"name":"Glue","needed":1,"unit":"",`
  + `"offers":[{"shop":1,"pack_size":1,"price":1.50,"stock":2}]}]},`
  + `"wanted":{"pins":[[7,1]],"max_parcels":2,"deadline":"2027-03-09"},`
  + `"currency":"eur","is_example":false}`

test "a list that the first version saved is read, and is written again just as it was" {
  expect json.encode(json.decode<Project>(first_saved)) == first_saved
}

test "a saved pin on an unknown item or to an unknown shop is dropped, and the others are kept" {
  (saved, kept) = each(("[[8,1],[7,1]]", "[[7,1]]"), ("[[7,2]]", "[]"))
  opened = json.decode<Project>(first_saved.replace("[[7,1]]", saved))
  expect json.encode(opened) == first_saved.replace("[[7,1]]", kept)
}

test "a pasted item doesn't inherit a pin that was saved for its id" {
  var project = json.decode<Project>(first_saved.replace("[[7,1]]", "[[8,1]]"))
  project.add_rows("Tape,2")
  expect project.catalog.items[1].id == 8 and project.wanted.pins.size == 0
}

// A list that didn't would be replaced by the example at the next visit.
test "any names, numbers and date read back" (
  seller: Shop,
  listed: Item,
  year: u16,
  cap: Parcels?,
) {
  offers = listed.offers.map(it => Offer { ..it, shop: seller.id })
  var project = Project(catalog_of([seller], [Item { ..listed, offers }]))
  project.toggle_pin(listed.id, seller.id)
  project.cap_parcels(cap)
  project.set_deadline(Date.of(year, 2, 28))
  expect json.try_decode<Project>(json.encode(project)) == project
}

test "a price is pasted as it stands if its sign fits the list, and is otherwise refused" {
  currency = each(Currency.all)
  (sign, fits) = each(("$", "USD CAD AUD"), ("€", "EUR"), ("£", "GBP"), ("¥", ""), ("", "any"))
  price = each("{sign}4.50", "{sign} 4.50", "4,50{sign}", "4.50 {sign}")
  before = Project(catalog_of([shop(1)], []), currency: currency)
  var project = copy before
  rows = "Tape\t1\tShop 1\t2\nGlue\t1\tShop 1\t{price}"
  is_fitting = fits == "any" or fits.contains(currency.code)
  project.add_rows(rows) catch e {
    expect not is_fitting and e.line == 2 and project == before
    expect e.problem == "the price is in “{sign}”, but your list is in {currency.code}"
    return
  }

  expect is_fitting and project.catalog.items[1].offers.map(it => it.price.units) == [450]
}
