// Placing a basket, with nothing else changed, doesn't raise the total or lose an item.
import random
import ../drawn { bulk_problem, hard_list, roomy_problem, small_problem }
import ../fixtures { catalog_of, item, january, offer, project_of, shop }
import ../rules/catalog { Item }
import ../rules/order { Line }
import ../rules/plan { Plan }
import ../rules/preferences { Preferences }
import ../rules/project { Project }
import ../search/outcomes { still_needed }
import ../search/resume { resume }
import ./checkout { flagged, place, plan_for }
import ./report { Report }

test "on drawn lists, baskets placed in any order leave the total and the items as they were" (
  seed: u32,
) {
  set_time_limit(240s)
  (catalog, wanted) = each(small_problem(seed), roomy_problem(seed), bulk_problem(seed))
  var dice = random.new(seed), project = project_of(catalog, wanted)
  first = plan_for(project)
  var plan = copy first
  while not plan.orders.is_empty() {
    place(edit project, plan, dice.below(plan.orders.size))
    plan = plan_for(project)
    expect plan.total == first.total and flagged(plan) == flagged(first)
    expect plan.parcels() == first.parcels()
  }

  for listed in catalog.items {
    expect plan.lacks(listed.id) or still_needed(listed, project.catalog.placed) == 0
  }
}

test "on a list that's too hard to search in full, the total doesn't rise where a new search's would" {
  set_time_limit(240s)
  var project = Project(hard_list(60, 12)), rescued = 0
  var plan = plan_for(project)
  while not plan.orders.is_empty() {
    before = plan.total
    place(edit project, plan, 0)
    plan = plan_for(project)
    expect plan.total <= before and plan.unavailable.is_empty()
    if Report.of(project.catalog, Preferences {}, january(1)).plan.total > before { rescued += 1 }
  }

  expect rescued > 0
}

// Half of item 2 earns Shop 1's free shipping. Once that's paid for, item 3 from Shop 3 is cheaper
// than the other half from Shop 2, and there's only room for one of them.
fn half_placed() -> Project {
  shops = [shop(1, shipping: 9.00, free_from: 12.00), shop(2), shop(3)]
  items = [
    item(1, 1, [offer(1, 10.00, stock: 1)]),
    item(2, 2, [offer(1, 2.00, stock: 1), offer(2, 3.00, stock: 1)]),
    item(3, 1, [offer(3, 1.00)]),
    item(4, 1, [offer(1, 0)]),
  ]
  var project = project_of(catalog_of(shops, items), Preferences { max_parcels: 2 })
  plan = plan_for(project)
  expect plan.total == 15.00 and flagged(plan) == [3]
  place(edit project, plan, 0)
  project
}

test "under a cap, placing half of an item doesn't trade the other half for something cheaper" {
  project = half_placed()
  expect plan_for(project).total == 15.00 and flagged(plan_for(project)) == [3]

  afresh = Report.of(project.catalog, project.wanted, january(1)).plan
  expect afresh.total == 13.00 and flagged(afresh) == [2]
}

test "any change to the list or a preference lets the rest be planned afresh" {
  var project = half_placed()
  expect not project.kept.is_empty()
  match each(0..11) {
    0 => project.toggle_pin(1, 1)
    1 => project.cap_parcels(3)
    2 => project.set_deadline(january(9))
    3 => project.clear_preferences()
    4 => project.put_item(item(5, 1, []))
    5 => project.put_shop(shop(4))
    6 => project.remove_item(4)
    7 => project.remove_shop(3)
    8 => project.add_rows("Tape,1")
    9 => project.sell_out(plan_for(project).orders[0].lines[0])
    else => project.cancel(0)
  }

  expect project.kept.is_empty()
}

// The order of an item's offers settles ties, and the kept baskets name offers by it.
test "on drawn lists, saving or pasting what's already there changes nothing" (seed: u32) {
  set_time_limit(120s)
  (catalog, wanted) = roomy_problem(seed)
  var dice = random.new(seed), project = project_of(catalog, wanted)
  plan = plan_for(project)
  if not plan.orders.is_empty() { place(edit project, plan, 0) }
  before = copy project

  var rows = List<Text>()
  for listed in before.catalog.items {
    var offers = copy listed.offers
    dice.shuffle(edit offers)
    project.put_item(Item { ..listed, offers })
    expect project == before

    // A row stands for all of a shop's offers of one size.
    for sold in offers {
      if offers.count(it => it.shop == sold.shop and it.pack_size == sold.pack_size) > 1 {
        continue
      }

      stock = if dice.below(2) == 0 { "" } else { sold.stock.map(it => "{it}") else "unlimited" }
      rows.push(
        "{listed.name},{listed.needed},Shop {sold.shop},{sold.price},{sold.pack_size},{stock}"
      )
    }
  }

  for seller in before.catalog.shops { project.put_shop(seller) }
  project.add_rows(rows.join("\n"))
  expect project == before
}

test "one more of an offer that she already has is a real change" {
  var project = half_placed()
  twice = item(3, 1, [offer(3, 1.00), offer(3, 1.00)])
  project.put_item(twice)
  expect project.catalog.items.has(twice) and project.kept.is_empty()
}

test "the kept baskets aren't used once they'd be late" {
  project = half_placed()
  wanted = Preferences { deadline: january(4) }
  expect resume(project.catalog, project.kept, wanted, january(1))?.total == 15.00
  expect resume(project.catalog, project.kept, wanted, january(2)) is none
}

test "what the placed order has made needless is taken out of the kept baskets" {
  tape = item(1, 1, [offer(1, 1.00), offer(2, 0), offer(2, 2.00), offer(3, 1.00)])
  glue = item(2, 1, [offer(2, 5.00)])
  catalog = catalog_of([shop(1), shop(2), shop(3, minimum: 1.00)], [tape, glue])
  var lines =
    List.filled_by(4, at => Line { item: tape, position: at, offer: tape.offers[at], packs: 1 })
  lines.push(Line { item: glue, position: 0, offer: glue.offers[0], packs: 1 })

  var project = Project(catalog)
  place(edit project, Plan.of(catalog, lines) else panic("these lines keep the rules"), 0)
  kept_plan = resume(project.catalog, project.kept, Preferences {}, january(1))
  expect kept_plan.map(plan => plan.orders.flat_map(it => it.lines)) == some([lines[4]])
}
