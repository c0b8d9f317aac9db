// Lists at and past the size that the page is meant for.
import random
import ../drawn { with_placed }
import ../fixtures { catalog_of, item, january, offer, shop }
import ../rules/catalog { Catalog, Item, Offer, Shop }
import ../rules/money { Money }
import ../rules/preferences { Preferences }
import ../search/search { cheapest_of_each, search }
import ./reasons { reason_for }
import ./stretches { stretches }

// Returns a number up to 10^digits. Short ones are as likely as long ones.
fn any_size(edit dice: random.Rng, digits: Int) -> Int {
  dice.below(Int(10).pow(dice.below(digits + 1)) + 1)
}

// Returns up to twelve shops and forty items, with numbers of every size that the forms take.
fn wild_problem(seed: u32) -> (Catalog, Preferences) {
  var dice = random.new(seed), shops = List<Shop>(), items = List<Item>(), wanted = Preferences {}
  for at in 0..1 + dice.below(12) {
    var made = shop(50 - at, shipping: Money.units(any_size(edit dice, 7)), days: dice.below(9))
    if dice.below(2) == 0 { made.free_from = Money.units(any_size(edit dice, 7)) }
    if dice.below(2) == 0 { made.minimum = Money.units(any_size(edit dice, 7)) }
    shops.push(made)
  }

  for at in 0..1 + dice.below(40) {
    var offers = List<Offer>()
    for _ in 0..dice.below(6) {
      var made = offer(shops[dice.below(shops.size)].id, Money.units(any_size(edit dice, 7)))
      made.pack_size = max(1, any_size(edit dice, 6))
      if dice.below(2) == 0 { made.stock = any_size(edit dice, 6) }
      offers.push(made)
    }

    items.push(item(90 - at, max(1, any_size(edit dice, 6)), offers))
    if dice.below(10) == 0 { wanted.pins[90 - at] = shops[dice.below(shops.size)].id }
  }

  if dice.below(3) == 0 { wanted.max_parcels = 1 + dice.below(6) }
  if dice.below(4) == 0 { wanted.deadline = january(1 + dice.below(9)) }
  (catalog_of(shops, items), wanted)
}

// Unlimited stock that isn't free can reach any minimum, so then only a cap could be in the way.
fn is_easy_to_get(listed: Item, catalog: Catalog, wanted: Preferences) -> Bool {
  catalog.shops.any(seller => {
    is_late = wanted.deadline is some(last) and 1 + seller.days > last.day
    is_pinned_elsewhere = wanted.pins.get(listed.id) is some(trusted) and trusted != seller.id
    has_plenty = listed.offers.any(it => it.shop == seller.id and it.stock is none and it.price > 0)
    has_plenty and not is_late and not is_pinned_elsewhere
  })
}

// A proposal that `Plan.of` refuses is a panic, so this fails on one of those too.
test "with numbers of any size, the search keeps the rules and can be explained" (seed: u32) {
  set_time_limit(240s)
  (fresh, wanted) = wild_problem(seed)
  catalog = each(fresh, with_placed(fresh, seed))
  plan = search(catalog, wanted, january(1), effort: 1_000_000)
  expect wanted.are_met_by(plan, january(1))
  expect cheapest_of_each(catalog, wanted, january(1)) is not none
  for stretch in stretches(plan, wanted) {
    expect plan.orders.any(it => it.shop.id == stretch.shop and 0 < stretch.extra <= it.goods)
  }

  if wanted.max_parcels is not none { return }
  for left_out in plan.unavailable {
    expect not is_easy_to_get(left_out, catalog, wanted)
    expect reason_for(left_out, catalog, wanted, january(1)) != :parcel_cap
  }
}
