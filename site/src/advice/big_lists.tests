// Lists at and past the size that the page is meant for.
import random
import ../fixtures { catalog_of, item, offer, shop }
import ../rules/catalog { Catalog, Item, Offer, Shop }
import ../rules/money { Money }

// Prices are close, and thresholds are near each shop's fair share, which makes the search hard.
pub fn hard_list(item_count: Int, shop_count: Int) -> Catalog {
  var dice = random.new(1), shops = List<Shop>(), items = List<Item>()
  for id in 0..shop_count {
    threshold = Money.units((800 + dice.below(1600)) * item_count / shop_count)
    shops.push(
      shop(id, shipping: Money.units(300 + dice.below(600)), free_from: threshold, minimum: 15)
    )
  }

  for id in 0..item_count {
    var offers = List<Offer>()
    unit_cents = 20 + dice.below(150)
    for _ in 0..6 {
      size = 1 + dice.below(10)
      cents = unit_cents * size * (90 + dice.below(20)) / 100
      offers.push(offer(dice.below(shop_count), Money.units(cents), of: size))
    }

    items.push(item(id, 1 + dice.below(20), offers))
  }

  catalog_of(shops, items)
}
