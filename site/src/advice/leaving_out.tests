// What's planned after she places a basket without some of its lines.
import random
import ../drawn { roomy_problem, small_problem }
import ../fixtures { catalog_of, item, january, offer, project_of, shop }
import ../rules/catalog { Catalog, Item, Offer }
import ../rules/money { Money }
import ../rules/order { Line }
import ../rules/plan { Plan }
import ../rules/preferences { Parcels, Preferences }
import ../rules/project { Project }
import ../search/brute_force
import ../search/outcomes { Outcome, still_needed }
import ../search/shop_by_shop
import ./checkout { flagged, place, plan_for, report_for }
import ./report { Report }

// Returns the ids of the items that the other baskets finish, unless one of those baskets is under
// its minimum without the rest.
fn items_to_keep(first: Plan, at: Int, later: Catalog) -> List<Int> {
  others = first.orders[..at] + first.orders[at + 1..]
  lines = others.flat_map(it => it.lines)
  finished = later.items.filter(listed => {
    units = lines.filter(it => it.item.id == listed.id).sum(it => it.offer.pack_size * it.packs)
    units >= still_needed(listed, later.placed)
  })

  ids = finished.map(it => it.id)
  for basket in others {
    rest = basket.lines.filter(it => ids.has(it.item.id))
    cents = rest.sum(it => it.offer.price.units * it.packs)
    if not rest.is_empty() and cents < basket.shop.minimum.units { return [] }
  }

  ids
}

test "on drawn lists, the rest is the best plan that has the other baskets' items" (seed: u32) {
  set_time_limit(240s)
  is_small = each(true, false)
  var dice = random.new(seed)
  (catalog, as_drawn) = if is_small { small_problem(seed) } else { roomy_problem(seed) }

  wanted = Preferences { ..as_drawn, max_parcels: each(as_drawn.max_parcels, some(2)) }
  fresh = project_of(catalog, wanted)
  first = plan_for(fresh)
  for at, basket in first.orders {
    var left_out = List<Line>()
    for line in basket.lines {
      if dice.below(2) == 0 { left_out.push(line) }
    }

    if basket.without(left_out.map(it => it.id())) is none { continue }
    var project = copy fresh
    place(edit project, first, at, left_out: left_out)
    report = report_for(project)
    later = report.plan.catalog
    keeping = items_to_keep(first, at, later)
    best = if is_small {
      brute_force.best(later, wanted, keeping: keeping)
    } else {
      shop_by_shop.best(later, wanted, keeping: keeping)
    }

    expect best.has(Outcome.of(report.plan))

    // Unless keeping those items costs something, no figure differs from a new search's.
    afresh = Report.of(later, wanted, january(1))
    if not afresh.plan.is_better_than(report.plan) { expect report.ladder == afresh.ladder }
  }
}

fn capped(catalog: Catalog, cap: Parcels) -> Project {
  project_of(catalog, Preferences { max_parcels: cap })
}

fn with_first_line_placed(take project: Project, plan: Plan, at: Int) -> Project {
  place(edit project, plan, at, left_out: plan.orders[at].lines[1..])
  project
}

// Each of thirty items is sold at up to three of twenty shops, which have no minimums.
fn scattered_list(seed: u32) -> Catalog {
  var dice = random.new(seed), items = List<Item>()
  for id in 0..30 {
    var offers = List<Offer>()
    for _ in 0..1 + dice.below(3) {
      offers.push(offer(dice.below(20), Money.units(100 + dice.below(900))))
    }

    items.push(item(id, 1, offers))
  }

  catalog_of(List.filled_by(20, id => shop(id, shipping: 3.00)), items)
}

test "with too many shops to try every set, no item is flagged that a basket's shop sells" {
  set_time_limit(240s)
  fresh = capped(scattered_list(u32(each(0..10))), 3)
  first = plan_for(fresh)
  for at in 0..first.orders.size {
    plan = plan_for(with_first_line_placed(fresh, first, at))
    expect not items_to_keep(first, at, plan.catalog).any(id => plan.lacks(id))
    for sold in plan.unavailable.flat_map(it => it.offers) {
      expect plan.orders.all(order => order.shop.id != sold.shop)
    }
  }
}

// A second parcel from Shop 1, with items 2 and 3, would cost less than the one from Shop 2.
test "under a cap, another basket isn't given up for what she left out, but takes what it can" {
  items = [
    item(1, 1, [offer(1, 25.00)]),
    item(2, 1, [offer(1, 6.00), offer(2, 8.00)]),
    item(3, 1, [offer(1, 3.00)]),
    item(4, 1, [offer(2, 10.00)]),
  ]
  fresh = capped(catalog_of([shop(1), shop(2)], items), 2)
  plan = plan_for(with_first_line_placed(fresh, plan_for(fresh), 0))
  expect flagged(plan) == [3] and plan.total == 43.00
}

test "a tighter cap is priced as usual, though it gives up another basket's item" {
  items = List.filled_by(4, at => item(at, 1, [offer(if at < 3 { 1 } else { 2 }, 1.00)]))
  fresh = Project(catalog_of([shop(1), shop(2)], items))
  report = report_for(with_first_line_placed(fresh, plan_for(fresh), 0))
  expect report.ladder.map(rung => rung.unavailable) == [0, 0, 1, 3]
}

// Item 2 is split between Shops 1 and 2. Shop 1 has no more room, and item 4 is cheaper than
// item 3.
test "leaving out half of a split item doesn't free the rest of the other basket" {
  items = [
    item(1, 1, [offer(1, 9.00)]),
    item(2, 2, [offer(1, 2.00, stock: 1), offer(2, 3.00, stock: 1)]),
    item(3, 1, [offer(2, 5.00)]),
    item(4, 1, [offer(3, 1.00)]),
  ]
  fresh = capped(catalog_of([shop(1), shop(2), shop(3)], items), 2)
  first = plan_for(fresh)
  expect flagged(first) == [4]
  plan = plan_for(with_first_line_placed(fresh, first, 0))
  expect flagged(plan) == [2, 4] and plan.total == 14.00
}
