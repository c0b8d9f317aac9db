import ./fixtures { january }
import ./rules/preferences { Preferences }
import ./search/search { search }

// A separate program, which used simulated annealing, found nothing cheaper than this.
test "the whole example is bought in four parcels" {
  plan = search(catalog(), Preferences {}, january(8))
  expect plan.catalog.items.size == 40 and plan.unavailable.is_empty()
  expect plan.orders.size == 4 and plan.total == 272.30
}
