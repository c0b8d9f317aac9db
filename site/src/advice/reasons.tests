import ../drawn { small_problem, with_placed }
import ../fixtures { catalog_of, item, january, offer, shop, with_order }
import ../rules/catalog { Offer }
import ../search/search { search }

fn reason(offers: [Offer], wanted: Preferences = Preferences {}) -> Reason {
  needed = item(1, 10, offers)
  reason_for(
    needed,
    catalog_of([shop(1, days: 5), shop(2, minimum: 50.00)], [needed]),
    wanted,
    january(8),
  )
}

expect reason([]) == :no_offers
expect reason([offer(1, 1, of: 4, stock: 2), offer(2, 1, stock: 1)]) == :low_stock(9)
expect reason([offer(1, 1)], wanted: Preferences { pins: Map.of([1], id => (id, 2)) }) == :pinned
expect reason([offer(1, 1)], wanted: Preferences { deadline: january(12) }) == :too_late
expect reason([offer(2, 1, stock: 49)]) == :minimum
expect reason([offer(1, 1)], wanted: Preferences { max_parcels: 1 }) == :parcel_cap

test "the reason is about what's left to order" {
  (stock, expected) = each((9, Reason.low_stock(3)), (10, Reason.parcel_cap))
  glue = item(1, 10, [offer(1, 1, stock: stock)])
  catalog = with_order(catalog_of([shop(1)], [glue]), glue, 0, 6)
  expect reason_for(catalog.items[0], catalog, Preferences { max_parcels: 1 }, january(8))
    == expected
}

test "the parcel cap is never blamed unless there is one" (seed: u32) {
  (fresh, wanted) = small_problem(seed)
  catalog = each(fresh, with_placed(fresh, seed))
  for left_out in search(catalog, wanted, january(1)).unavailable {
    expect wanted.max_parcels is not none
      or reason_for(left_out, catalog, wanted, january(1)) != :parcel_cap
  }
}
