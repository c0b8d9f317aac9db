import ../fixtures { catalog_of, item, january, offer, shop }
import ./order { Line }

const tape = item(1, 1, [offer(1, 1.00), offer(2, 3.00)])
const glue = item(2, 1, [offer(1, 2.00), offer(2, 1.00)])

// The plans cost 4.00 from the quick shop, 2.00 from both, and 3.00 from the slow shop.
fn chosen_total(wanted: Preferences) -> Text {
  shelf = catalog_of([shop(1, days: 7), shop(2, days: 2)], [tape, glue])
  plans = [(1, 1), (0, 1), (0, 0)].filter_map(((first, second)) => Plan.of(shelf, [
    Line { item: tape, position: first, offer: tape.offers[first], packs: 1 },
    Line { item: glue, position: second, offer: glue.offers[second], packs: 1 },
  ]))
  chosen = wanted.choose(plans, january(8)) else return "nothing"
  "{plans[chosen].total}"
}

expect chosen_total(Preferences {}) == "2.00"
expect chosen_total(Preferences { max_parcels: 1 }) == "3.00"
expect chosen_total(Preferences { pins: Map.of([tape], it => (it.id, 2)) }) == "4.00"

test "a parcel may arrive on the deadline itself" {
  expect chosen_total(Preferences { deadline: january(15) }) == "2.00"
  expect chosen_total(Preferences { deadline: january(14) }) == "4.00"
}

test "a deadline may be long past, or far off" {
  expect chosen_total(Preferences { deadline: Date.of(1, 1, 1) }) == "nothing"
  expect chosen_total(Preferences { deadline: Date.of(9999, 12, 31) }) == "2.00"
}

test "preferences read back as they were saved" (wanted: Preferences) {
  expect json.try_decode<Preferences>(json.encode(wanted)) == wanted
}
