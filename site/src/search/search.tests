import random
import ../drawn { bulk_problem, roomy_problem, small_problem, with_placed }
import ../fixtures { catalog_of, item, january, offer, shop }
import ../rules/catalog { Item, Offer, Shop }
import ./brute_force
import ./budget { SharedBudget }
import ./offer_by_offer
import ./outcomes { Outcome, cents_spent, still_needed }
import ./shop_by_shop

// With no effort for trying everything, a small list is searched as a long one is.
fn search_as_long(catalog: Catalog, wanted: Preferences, today: Date) -> Plan {
  var budget = Budget { to_exhaust: 0, to_explore: full_effort }
  improve(Plan.buy_nothing(catalog), wanted, today, edit budget)
}

// Gives each order as "shop: item×units", and then the total.
fn solve(shops: [Shop], items: [Item], wanted: Preferences = Preferences {}) -> Text {
  catalog = catalog_of(shops, items)
  plan = search(catalog, wanted, january(8))
  expect search_as_long(catalog, wanted, january(8)) == plan
  orders = plan.orders.map(order => {
    lines = order.lines.map(line => "{line.item.id}×{line.units()}")
    "{order.shop.name}: {lines.join(" ")}"
  })

  "{orders.join(", ")} = {plan.total}"
}

expect solve([], []) == " = 0.00"
expect solve([shop(1)], [item(1, 1, [])]) == " = 0.00"

test "a second parcel is used only if it saves more than its shipping" {
  items = [item(1, 1, [offer(1, 5.00)]), item(2, 1, [offer(1, 5.00), offer(2, 2.00)])]
  expect solve([shop(1), shop(2, shipping: 2.99)], items) == "Shop 1: 1×1, Shop 2: 2×1 = 9.99"
  expect solve([shop(1), shop(2, shipping: 3.00)], items) == "Shop 1: 1×1 2×1 = 10.00"
}

test "under a parcel cap, the shop that has more of the list wins, whatever it costs" {
  items = [
    item(1, 1, [offer(1, 1.00)]),
    item(2, 1, [offer(2, 50.00)]),
    item(3, 1, [offer(2, 50.00)]),
  ]
  expect solve([shop(1), shop(2)], items, wanted: Preferences { max_parcels: 1 })
    == "Shop 2: 2×1 3×1 = 100.00"
}

test "an item is split when the cheap shop runs out" {
  items = [item(1, 25, [offer(1, 1.00, of: 10, stock: 2), offer(2, 0.50)])]
  expect solve([shop(1), shop(2)], items) == "Shop 1: 1×20, Shop 2: 1×5 = 4.50"
}

test "a bigger pack is bought if the free shipping is worth more than the difference" {
  seller = shop(1, shipping: 5.00, free_from: 20.00)
  expect solve([seller], [item(1, 10, [offer(1, 18.00, of: 10), offer(1, 22.99, of: 15)])])
    == "Shop 1: 1×15 = 22.99"
  expect solve([seller], [item(1, 10, [offer(1, 18.00, of: 10), offer(1, 23.01, of: 15)])])
    == "Shop 1: 1×10 = 23.00"
}

test "one more of a cheap item is bought to earn free shipping, if it's in stock" {
  seller = shop(1, shipping: 5.00, free_from: 20.00)
  kit = item(1, 1, [offer(1, 18.00)])
  expect solve([seller], [kit, item(2, 1, [offer(1, 1.25)])]) == "Shop 1: 1×1 2×2 = 20.50"
  expect solve([seller], [kit, item(2, 1, [offer(1, 1.25, stock: 1)])]) == "Shop 1: 1×1 2×1 = 24.25"
}

test "an item moves to a dearer shop to earn free shipping there" {
  shops = [shop(1, shipping: 5.00, free_from: 20.00), shop(2)]
  items = [
    item(1, 1, [offer(1, 16.00)]),
    item(2, 1, [offer(1, 4.00), offer(2, 3.00)]),
    item(3, 1, [offer(2, 1.00)]),
  ]
  expect solve(shops, items) == "Shop 1: 1×1 2×1, Shop 2: 3×1 = 21.00"
}

test "with no effort to spend, the whole list is still bought" {
  items = [item(1, 1, [offer(1, 1.00)]), item(2, 1, [offer(2, 1.00)])]
  plan = search(
    catalog_of([shop(1, minimum: 3.00), shop(2)], items),
    Preferences {},
    january(8),
    effort: 0,
  )
  expect plan.unavailable.is_empty() and plan.total == 4.00
}

test "on small lists, it does as well as trying everything" (seed: u32) {
  set_time_limit(120s)
  (catalog, wanted) = small_problem(seed)
  best = brute_force.best(catalog, wanted)
  for plan in [search(catalog, wanted, january(1)), search_as_long(catalog, wanted, january(1))] {
    expect wanted.are_met_by(plan, january(1))
    expect best.has(Outcome.of(plan))
  }
}

test "on lists with unlimited stock, it does as well as trying every order" (seed: u32) {
  set_time_limit(240s)
  (catalog, wanted) = roomy_problem(seed)
  best = shop_by_shop.best(catalog, wanted)
  for plan in [search(catalog, wanted, january(1)), search_as_long(catalog, wanted, january(1))] {
    expect wanted.are_met_by(plan, january(1))
    expect best.has(Outcome.of(plan))
  }
}

// That comparison would go on passing if its lists became too easy.
test "those lists often call for five or more extra packs, of an offer with unlimited stock" {
  var for_minimum = 0, for_shipping = 0
  for seed in 0..200 {
    (catalog, wanted) = roomy_problem(u32(seed))
    plan = search(catalog, wanted, january(1))
    for order in plan.orders {
      is_padded = order.lines.any(
        line => line.offer.stock is none
          and line.units() - line.item.needed >= 5 * line.offer.pack_size
      )
      if not is_padded { continue }
      if order.shipping == order.shop.shipping { for_minimum += 1 }
      if order.shop.minimum == 0 { for_shipping += 1 }
    }
  }

  expect for_minimum >= 10 and for_shipping >= 10
}

test "with needs of up to 40, limited stock and tied prices, nothing is cheaper" (seed: u32) {
  set_time_limit(240s)
  (catalog, wanted) = bulk_problem(seed)
  plan = search(catalog, wanted, january(1))
  expect wanted.are_met_by(plan, january(1))
  bought = catalog.items.filter(it => not plan.lacks(it.id))
  expect offer_by_offer.cheapest(catalog.shops, bought, wanted, plan.total.units + 1)
    == plan.total.units
}

// No basket is all padding, and none has a free pack of something that's fully ordered.
fn pads_only_what_is_needed(plan: Plan) -> Bool {
  plan.orders.all(order => {
    padding = order.lines.filter(it => still_needed(it.item, plan.catalog.placed) == 0)
    padding.size < order.lines.size and padding.all(it => it.offer.price > 0)
  })
}

test "with orders placed, it does as well as trying every order for the rest" (seed: u32) {
  set_time_limit(240s)
  (fresh, wanted) = each(small_problem(seed), roomy_problem(seed))
  catalog = with_placed(fresh, seed)
  best = shop_by_shop.best(catalog, wanted)
  (found, as_long) =
    (search(catalog, wanted, january(1)), search_as_long(catalog, wanted, january(1)))
  for plan in [found, as_long, search(catalog, wanted, january(1), effort: 0)] {
    expect wanted.are_met_by(plan, january(1)) and pads_only_what_is_needed(plan)
  }

  expect best.has(Outcome.of(found))

  // The search for long lists tries only so many mixes of padding, which may not be all of a dozen
  // kinds.
  offers = catalog.items.flat_map(it => it.offers)
  if catalog.shops.all(seller => offers.count(it => it.shop == seller.id) < 12) {
    expect best.has(Outcome.of(as_long))
  } else {
    expect as_long.unavailable.size == best[0].left_out.size
  }
}

test "padding from thirteen kinds of pack lands right on a minimum" {
  seed: u32 = 1449305835
  (fresh, wanted) = roomy_problem(seed)
  plan = search(with_placed(fresh, seed), wanted, january(1))
  expect plan.orders.map(it => it.goods) == [1.59] and plan.orders[0].shop.minimum == 1.59
}

// That comparison would go on passing if its placed orders became too plain.
test "those orders often call for padding, leave part of an item out, or pass the cap" {
  var padded = 0, part_flagged = 0, past_cap = 0
  for seed in 0..300 {
    (fresh, wanted) = roomy_problem(u32(seed))
    catalog = with_placed(fresh, u32(seed))
    plan = search(catalog, wanted, january(1))
    padded += plan.orders.count(order => order.lines.any(it => catalog.remainder(it.item) == 0))
    part_flagged += plan.unavailable.count(it => catalog.ordered(it.id) > 0)
    if wanted.max_parcels is some(cap) and catalog.placed.size > cap { past_cap += 1 }
  }

  expect padded >= 5 and part_flagged >= 5 and past_cap >= 5
}

test "with needs of up to 40 and orders placed, nothing is cheaper for the rest" (seed: u32) {
  set_time_limit(240s)
  (fresh, wanted) = bulk_problem(seed)
  catalog = with_placed(fresh, seed)
  plan = search(catalog, wanted, january(1))
  expect wanted.are_met_by(plan, january(1))
  bought = catalog.items.filter(it => not plan.lacks(it.id))
  cents = plan.total.units - cents_spent(catalog.placed)
  expect offer_by_offer.cheapest(catalog.shops, bought, wanted, cents + 1, placed: catalog.placed)
    == cents
}

test "hundreds of extra packs are bought, in the mix that lands nearest the minimum" {
  items = [item(1, 1, [offer(1, 0.07)]), item(2, 1, [offer(1, 3.00)])]
  expect solve([shop(1, minimum: 20.00)], items) == "Shop 1: 1×200 2×2 = 20.00"
}

test "dozens of extra packs are bought for free shipping, until they cost as much as it saves" {
  items = [item(1, 1, [offer(1, 15.00)]), item(2, 1, [offer(1, 0.10)])]
  expect solve([shop(1, shipping: 4.91, free_from: 20.00)], items) == "Shop 1: 1×1 2×50 = 20.00"
  expect solve([shop(1, shipping: 4.89, free_from: 20.00)], items) == "Shop 1: 1×1 2×1 = 19.99"
}

test "a large quantity is split just where a minimum is met" {
  shops = [shop(1), shop(2, minimum: 44.00)]
  items = [item(1, 1000, [offer(1, 0.10, stock: 700), offer(2, 0.11)])]
  expect solve(shops, items) == "Shop 1: 1×600, Shop 2: 1×400 = 104.00"
}

test "a quantity that's too large to try in full is split well, on half of the shared effort" {
  shops = [shop(1), shop(2, minimum: 44_000.00)]
  items = [item(1, 1_000_000, [offer(1, 0.10, stock: 700_000), offer(2, 0.11)])]
  var shared = SharedBudget(), budget = shared.lend(1)
  nothing = Plan.buy_nothing(catalog_of(shops, items))
  plan = improve(nothing, Preferences {}, january(8), edit budget)
  shared.take_back(budget)
  expect plan.total == 104_000.00 and shared.to_exhaust == full_effort / 2
}

test "a list of eleven items spends no time on trying everything" {
  items = List.filled_by(each(10, 11), id => item(id, 1, [offer(1, 1.00)]))
  var budget = Budget.of(full_effort)
  nothing = Plan.buy_nothing(catalog_of([shop(1)], items))
  _ = improve(nothing, Preferences {}, january(8), edit budget)
  expect (budget.to_exhaust == full_effort) == (items.size == 11)
}

// Shops 0 to 3 each have a quarter of the list. The others have all but one item of each quarter.
test "under a cap, small shops that have the whole list between them beat big ones that don't" {
  shops = List.filled_by(each(9, 16), id => shop(id))
  items = List.filled_by(40, id => {
    big_shops = if id < 4 { shops[..0] } else { shops[4..] }
    item(id, 1, [offer(id % 4, 1.00)] + big_shops.map(it => offer(it.id, 1.00)))
  })

  plan = search(catalog_of(shops, items), Preferences { max_parcels: 4 }, january(8))
  expect plan.unavailable.size == 0 and plan.total == 40.00
}

// Each item is sold by one small shop, and most by the big ones too. Stock may make it take
// several.
fn many_shops(edit dice: random.Rng) -> Catalog {
  shops = List.filled_by(9 + dice.below(4), id => shop(id))
  small_count = 3 + dice.below(4)
  var items = List<Item>()
  for id in 0..10 + dice.below(20) {
    var offers: List<Offer> = [offer(id % small_count, 1.00)]
    for big in shops[small_count..] {
      if id < small_count or dice.below(8) == 0 { continue }
      offers.push(offer(big.id, 1.00, stock: 1 + dice.below(9)))
    }

    items.push(item(id, 1 + dice.below(3), offers))
  }

  var shuffled = copy shops
  dice.shuffle(edit shuffled)
  catalog_of(shuffled, items)
}

// `set` has a bit for each shop's id.
fn left_out_by(set: Int, items: [Item]) -> Int {
  items.count(listed => {
    in_stock = listed.offers.sum(it => ((set >> it.shop) & 1) * (it.stock else listed.needed))
    in_stock < listed.needed
  })
}

test "with many shops, a cap leaves out no more than the best set of them would" (seed: u32) {
  set_time_limit(240s)
  var dice = random.new(seed)
  catalog = many_shops(edit dice)
  cap = 1 + dice.below(7)
  sets = List.filled_by(1 << catalog.shops.size, set => set).filter(set => set.count_ones() == cap)
  plan = search(catalog, Preferences { max_parcels: cap }, january(1), effort: 0)
  expect plan.orders.size <= cap
  expect plan.unavailable.size == sets.map(set => left_out_by(set, catalog.items)).min()
}
