import ../fixtures { catalog_of, item, january, offer, shop }
import ../rules/catalog { Item, Shop }

// Gives each order as "shop: item×units", and then the total.
fn solve(shops: [Shop], items: [Item], wanted: Preferences = Preferences {}) -> Text {
  plan = search(catalog_of(shops, items), wanted, january(8))
  orders = plan.orders.map(order => {
    lines = order.lines.map(line => "{line.item.id}×{line.units()}")
    "{order.shop.name}: {lines.join(" ")}"
  })

  "{orders.join(", ")} = {plan.total}"
}

expect solve([], []) == " = 0.00"
expect solve([shop(1)], [item(1, 1, [])]) == " = 0.00"

test "a second parcel is used only if it saves more than its shipping" {
  items = [item(1, 1, [offer(1, 5.00)]), item(2, 1, [offer(1, 5.00), offer(2, 2.00)])]
  expect solve([shop(1), shop(2, shipping: 2.99)], items) == "Shop 1: 1×1, Shop 2: 2×1 = 9.99"
  expect solve([shop(1), shop(2, shipping: 3.00)], items) == "Shop 1: 1×1 2×1 = 10.00"
}

test "under a parcel cap, the shop that has more of the list wins, whatever it costs" {
  items = [
    item(1, 1, [offer(1, 1.00)]),
    item(2, 1, [offer(2, 50.00)]),
    item(3, 1, [offer(2, 50.00)]),
  ]
  expect solve([shop(1), shop(2)], items, wanted: Preferences { max_parcels: 1 })
    == "Shop 2: 2×1 3×1 = 100.00"
}

test "an item is split when the cheap shop runs out" {
  items = [item(1, 25, [offer(1, 1.00, of: 10, stock: 2), offer(2, 0.50)])]
  expect solve([shop(1), shop(2)], items) == "Shop 1: 1×20, Shop 2: 1×5 = 4.50"
}
