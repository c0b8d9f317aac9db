import ../fixtures { catalog_of, item, january, offer, shop }
import ./catalog { Catalog, Item }
import ./plan { Plan }
import ./preferences { Preferences }
import ./project { OutOfDate, Project, UnitInUse }

const screws = Item {
  ..item(1, 25, [offer(1, 2.00, of: 10, stock: 3), offer(1, 0.30), offer(2, 0.25, stock: 9)]),
  unit: "g",
}

const glue = item(2, 1, [offer(2, 4.15, stock: 1)])
const shelf = catalog_of([shop(1, shipping: 3.00, days: 4), shop(2)], [screws, glue])

fn first_plan() -> Plan {
  lines = [(screws, 0, 2), (screws, 1, 5), (glue, 0, 1)].map(((what, position, packs)) => Line {
    item: what,
    position,
    offer: what.offers[position],
    packs,
  })

  Plan.of(shelf, lines) else panic("these lines keep the rules")
}

// The screws are ordered from Shop 1, as order 77.
fn with_screws_placed() -> Project {
  var project = Project(shelf)
  project.place(first_plan().orders[0], first_plan(), Preferences {}, 77, january(8))
  project
}

fn stocks(project: Project) -> List<Int?> {
  project.catalog.items.flat_map(it => it.offers.map(sold => sold.stock))
}

test "placing copies the order, and takes its packs off limited stock only" {
  project = with_screws_placed()
  [order] = project.catalog.placed else panic("one order was placed")
  expect order.shop == "Shop 1" and order.placed_on == january(8)
  expect order.arrives_on == january(12)
  expect order.lines.map(it => "{it.name}: {it.packs} × {it.pack_size} {it.unit} = {it.cost()}")
    == ["Item 1: 2 × 10 g = 4.00", "Item 1: 5 × 1 g = 1.50"]
  expect order.goods() == 5.50 and order.shipping == 3.00 and order.total() == 8.50
  expect stocks(project) == [1, none, 9, 1]
}

test "a line that's left out isn't ordered and keeps its stock, even if its item has another" {
  (at, units, cents, left) = each((0, 5, 450, 3), (1, 20, 700, 1))
  order = first_plan().orders[0]
  var project = Project(shelf)
  project.place(order, first_plan(), Preferences {}, 77, january(8), left_out: [
    order.lines[at].id(),
  ])
  expect project.catalog.placed.map(it => (it.lines.size, it.total().units)) == [(1, cents)]
  expect project.catalog.ordered(screws.id) == units and stocks(project) == [left, none, 9, 1]
}

test "no order can be placed from a plan that has been used, or whose preferences have changed" {
  var project = with_screws_placed()
  if each(true, false) {
    project = Project(shelf)
    project.toggle_pin(2, 2)
  }

  order = each(first_plan().orders)
  expect project.place(order, first_plan(), Preferences {}, 78, january(8)) fails OutOfDate {}
}

test "cancelling removes just that order, and gives no stock back" {
  var project = with_screws_placed()
  project.cancel(78)
  expect project == with_screws_placed()
  project.cancel(77)
  expect project.catalog.placed.is_empty() and stocks(project) == [1, none, 9, 1]
}

test "a placed order reads back, even without its shop and its item, unless two share an id" {
  var project = with_screws_placed()
  project.remove_shop(1)
  project.remove_item(1)
  expect project.catalog.placed == with_screws_placed().catalog.placed
  expect json.try_decode<Project>(json.encode(project)) == project

  order = json.encode(project.catalog.placed[0])
  expect json.try_decode<Catalog>(json.encode(project.catalog).replace(order, "{order},{order}"))
    is none
}

test "the unit of an ordered item can't be changed, even once it's removed, until she cancels" {
  var project = with_screws_placed()
  if each(true, false) { project.remove_item(1) }
  in_kilos = Item { ..screws, unit: "kg" }
  expect project.put_item(in_kilos) fails UnitInUse {}
  project.put_item(Item { ..screws, name: "Bolts", needed: 3 })
  project.put_item(Item { ..glue, unit: "ml" })
  project.cancel(77)
  project.put_item(in_kilos)
  expect project.catalog.item(1) == in_kilos
}

test "a saved list is refused if an item was ordered in another unit" {
  saved = json.encode(with_screws_placed())
  edited = saved.replace(`"unit":"g","offers"`, `"unit":"kg","offers"`)
  expect json.try_decode<Project>(edited) is none
}

test "a pasted item doesn't take over what was ordered of a removed one" {
  var project = with_screws_placed()
  project.remove_item(1)
  project.remove_item(2)
  project.add_rows("Item 1,25\nTape,1")
  expect project.catalog.items.map(it => project.catalog.has_placed(it.id)) == [false, false]
}

test "selling out empties just that offer, unless its item has been edited since" {
  var project = Project(shelf)
  line = first_plan().orders[0].lines[1]
  project.sell_out(line)
  expect stocks(project) == [3, 0, 9, 1]

  project.put_item(Item { ..screws, offers: screws.offers.reversed() })
  expect project.sell_out(line) fails OutOfDate {}
}
