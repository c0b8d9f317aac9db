// The three slow models are checked against each other, on lists that all of them can do.
import ../drawn { small_problem, with_placed }
import ./brute_force
import ./offer_by_offer { impossible }
import ./shop_by_shop

test "on small lists, going shop by shop agrees with trying everything" (seed: u32) {
  set_time_limit(120s)
  (catalog, wanted) = small_problem(seed)
  for list in [catalog, with_placed(catalog, seed)] {
    expect shop_by_shop.best(list, wanted) == brute_force.best(list, wanted)
  }
}

test "on small lists, going offer by offer agrees with trying everything" (seed: u32) {
  set_time_limit(120s)
  (catalog, wanted) = small_problem(seed)
  best = brute_force.best(catalog, wanted)[0]
  bought = catalog.items.filter(it => not best.left_out.has(it.id))
  expect offer_by_offer.cheapest(catalog.shops, bought, wanted, impossible) == best.cents
}
