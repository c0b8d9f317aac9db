import random
import ../drawn { roomy_problem }
import ../fixtures { catalog_of, item, january, offer, shop, with_order }
import ../rules/catalog { Shop }
import ../rules/money { Price }
import ../search/search { search }

fn stretches_in(order: Order, plan: Plan, wanted: Preferences) -> List<Stretch> {
  stretches(plan, wanted).filter(it => it.shop == order.shop.id)
}

// Shop 1 ships free from 20.00, and its order is the one that's explained.
fn explain(items: [Item], wanted: Preferences = Preferences {}) -> List<(Int, Tactic, Money)> {
  catalog = catalog_of([shop(1, shipping: 5.00, free_from: 20.00), shop(2)], items)
  plan = search(catalog, wanted, january(8))
  stretches_in(plan.orders[0], plan, wanted).map(it => (it.item.id, it.tactic, it.extra))
}

test "spare packs, a bigger pack and a dearer mix are told apart" {
  expect explain([item(1, 1, [offer(1, 17.00)]), item(2, 1, [offer(1, 1.25)])])
    == [(2, :spare_packs(2), 2.50)]
  exact = offer(1, 18.00, of: 10)
  expect explain([item(1, 10, [exact, offer(1, 21.00, of: 15)])]) == [(1, :bigger_pack, 3.00)]
  expect explain([item(1, 10, [exact, offer(1, 10.00, of: 5)])]) == [(1, :other_packs, 2.00)]
}

test "a moved item is pointed out, unless it's pinned there" {
  items = [
    item(1, 1, [offer(1, 16.00)]),
    item(2, 1, [offer(1, 4.00), offer(2, 3.10)]),
    item(3, 1, [offer(2, 1.00)]),
  ]
  expect explain(items) == [(2, :moved_from("Shop 2"), 0.90)]
  expect explain(items, wanted: Preferences { pins: Map.of([2], id => (id, 1)) }).is_empty()
}

test "spare packs and moved items are counted from what's left to order" {
  (tape, glue) =
    (item(1, 3, [offer(1, 1.25), offer(2, 1.25)]), item(2, 9, [offer(1, 4.00), offer(2, 3.10)]))
  others = [item(3, 1, [offer(1, 13.50)]), item(4, 1, [offer(2, 1.00)])]
  fresh = catalog_of([shop(1, shipping: 5.00, free_from: 20.00), shop(2)], [tape, glue] + others)
  plan = search(with_order(with_order(fresh, tape, 1, 3), glue, 1, 8), Preferences {}, january(8))
  expect stretches_in(plan.orders[0], plan, Preferences {})
      .map(it => (it.item.id, it.tactic, it.extra))
    == [(1, :spare_packs(2), 2.50), (2, :moved_from("Shop 2"), 0.90)]
}

test "a big pack that's simply the cheapest isn't a stretch" {
  expect explain([item(1, 10, [offer(1, 25.00, of: 15), offer(1, 3.00)])]).is_empty()
}

test "an order that pays for shipping may still be aiming at its minimum" {
  seller = shop(1, shipping: 5.00, free_from: 90.00, minimum: 10.00)
  plan = search(catalog_of([seller], [item(1, 1, [offer(1, 4.00)])]), Preferences {}, january(8))
  expect aim_of(plan.orders[0], 2.00) is none
    and aim_of(plan.orders[0], each(2.01, 8.00)) == :minimum
}

test "an order whose minimum is past the threshold isn't said to be aiming at free shipping" {
  seller = shop(1, shipping: 5.00, free_from: 6.00, minimum: 10.00)
  plan = search(catalog_of([seller], [item(1, 1, [offer(1, 4.00)])]), Preferences {}, january(8))
  expect aim_of(plan.orders[0], 2.00) is none
    and aim_of(plan.orders[0], each(2.01, 8.00)) == :minimum
}

// Shop 1's order has 27.00 of goods, with a spare of item 1, and item 2 though it's dearer there.
fn stretched_for(threshold: Price) -> List<Int> {
  items = [
    item(1, 7, [offer(1, 3.00)]),
    item(2, 1, [offer(1, 3.00), offer(2, 2.00)]),
    item(3, 1, [offer(2, 1.00)]),
  ]
  lines = items.map(it => Line {
    item: it,
    position: 0,
    offer: it.offers[0],
    packs: if it.id == 1 { 8 } else { 1 },
  })

  catalog = catalog_of([shop(1, shipping: 5.00, free_from: threshold), shop(2)], items)
  plan = Plan.of(catalog, lines) else panic("these lines keep the rules")
  stretches_in(plan.orders[0], plan, Preferences {}).map(it => it.item.id)
}

test "nothing is said to earn free shipping that the order would have earned without it" {
  expect stretched_for(24.01) == [1, 2]
  expect stretched_for(24.00).is_empty()
}

test "what's only for free shipping can be left out, and the shop still takes the order" (
  seed: u32,
) {
  (catalog, wanted) = roomy_problem(seed)
  plan = search(catalog, wanted, january(1))
  for order in plan.orders {
    for stretch in stretches_in(order, plan, wanted) {
      whole_item = order.lines.filter(it => it.item == stretch.item).sum(it => it.cost())
      rest = order.goods - if stretch.tactic is :moved_from(_) { whole_item } else { stretch.extra }
      expect (stretch.aim == :free_shipping) == (rest >= order.shop.minimum)
    }
  }
}

// Each of three shops sells one item in two sizes, and its basket is at or a little over its
// threshold. She needs some of what they come to, and may have ordered a pack already.
fn shared_item_plan(seed: u32) -> Plan {
  var dice = random.new(seed), offers = List<Offer>(), packs = List<Int>(), shops = List<Shop>()
  var units = 0
  for id in 0..3 {
    var cents = 0
    for least in [1, 0] {
      sold = offer(id, Money.units(1 + dice.below(9)), of: 1 + dice.below(4))
      count = least + dice.below(3)
      cents += count * sold.price.units
      units += count * sold.pack_size
      offers.push(sold)
      packs.push(count)
    }

    threshold = Money.units(max(1, cents - dice.below(2) * dice.below(9)))
    shops.push(shop(id, shipping: 5.00, free_from: threshold))
  }

  listed = item(1, 1 + dice.below(units), offers)
  var catalog = catalog_of(shops, [listed])
  if dice.below(3) == 0 { catalog = with_order(catalog, listed, 0, 1) }
  lines = List.filled_by(6, at => Line {
    item: listed,
    position: at,
    offer: offers[at],
    packs: packs[at],
  })

  Plan.of(catalog, lines.filter(it => it.packs > 0)) else panic("these lines keep the rules")
}

fn most_units_for(cents: Int, offers: [Offer]) -> Int {
  first = offers.first() else return 0
  choices = List.filled_by(cents / first.price.units + 1, count => {
    count * first.pack_size + most_units_for(cents - count * first.price.units, offers[1..])
  })

  choices.max() else panic("buying none is a choice")
}

test "she can do without all the extra packs, or all the extra money, at once" (seed: u32) {
  plan = shared_item_plan(seed)
  listed = plan.catalog.items[0]
  var without_packs = plan.catalog.ordered(listed.id), without_money = without_packs
  for order in plan.orders {
    sizes = order.lines.flat_map(it => List.filled(it.packs, it.offer.pack_size)).sorted()
    extra =
      stretches_in(order, plan, Preferences {}).first_where(it => it.tactic is not :moved_from(_))
    named = if extra?.tactic is some(:spare_packs(count)) { count } else { 0 }
    without_packs += sizes[named..].sum()
    without_money += if extra is some(stretch) {
      most_units_for(
        (order.goods - stretch.extra).units,
        listed.offers.filter(it => it.shop == order.shop.id),
      )
    } else {
      sizes.sum()
    }
  }

  expect without_packs >= listed.needed and without_money >= listed.needed
}

// Shop 1 takes two of item 1 to ship free, and Shop 2 takes three, at a higher price.
test "all the spare packs are named, starting where they're dearest" {
  (needed, named) = each((1, [1, 3]), (2, [0, 3]), (3, [0, 2]), (5, [0, 0]))
  items = [
    item(1, needed, [offer(1, 1.00), offer(2, 1.25)]),
    item(2, 1, [offer(1, 18.00)]),
    item(3, 1, [offer(2, 16.25)]),
  ]
  shops = [1, 2].map(id => shop(id, shipping: 9.00, free_from: 20.00))
  plan = search(catalog_of(shops, items), Preferences {}, january(8))
  for at, order in plan.orders {
    expect stretches_in(order, plan, Preferences {}).map(it => it.tactic)
      == if named[at] == 0 { [] } else { [Tactic.spare_packs(named[at])] }
  }
}
