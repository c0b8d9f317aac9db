// Lists that are drawn from a seed, for any test that needs many.
import random
import ./fixtures { catalog_of, item, january, offer, shop }
import ./rules/catalog { Catalog, Item, Offer, Shop }
import ./rules/money { Money }
import ./rules/order { Line, Order }
import ./rules/preferences { Preferences }

// Returns three shops and three items. Stocks are small, so that every purchase can be tried.
pub fn small_problem(seed: u32) -> (Catalog, Preferences) {
  var dice = random.new(seed), shops = List<Shop>(), items = List<Item>(), wanted = Preferences {}
  for id in 0..3 {
    var made = shop(id, shipping: Money.units(dice.below(4) * 9), days: dice.below(5))
    if dice.below(4) > 0 { made.free_from = Money.units(dice.below(120)) }
    if dice.below(2) > 0 { made.minimum = Money.units(dice.below(70)) }
    shops.push(made)
  }

  for id in 0..3 {
    var offers = List<Offer>()
    for _ in 0..(if id == 0 { 3 } else { 2 }) {
      price = Money.units(dice.below(40))
      offers.push(offer(dice.below(3), price, of: 1 + dice.below(3), stock: min(3, dice.below(6))))
    }

    items.push(item(id, 1 + dice.below(4), offers))
    if dice.below(8) == 0 { wanted.pins[id] = dice.below(3) }
  }

  if dice.below(3) == 0 { wanted.max_parcels = 1 + dice.below(2) }
  if dice.below(4) == 0 { wanted.deadline = january(1 + dice.below(5)) }
  (catalog_of(shops, items), wanted)
}

// Returns up to six shops and six items. Most stock is unlimited, and some packs are so cheap that
// it takes dozens to reach a minimum or a threshold.
pub fn roomy_problem(seed: u32) -> (Catalog, Preferences) {
  var dice = random.new(seed), shops = List<Shop>(), items = List<Item>(), wanted = Preferences {}

  // Ids count down, so that one that's mistaken for a position is noticed.
  for at in 0..1 + dice.below(6) {
    var made = shop(9 - at, shipping: Money.units(dice.below(5) * 53), days: dice.below(5))
    if dice.below(4) > 0 { made.free_from = Money.units(dice.below(240)) }
    if dice.below(2) > 0 { made.minimum = Money.units(dice.below(160)) }
    shops.push(made)
  }

  for at in 0..1 + dice.below(6) {
    var offers = List<Offer>()
    for _ in 0..1 + dice.below(4) {
      price = Money.units(dice.below(if dice.below(3) == 0 { 12 } else { 60 }))
      var made = offer(shops[dice.below(shops.size)].id, price, of: 1 + dice.below(4))
      if dice.below(3) == 0 {
        made.stock = dice.below(if dice.below(2) == 0 { 3 } else { 30 })
      }

      offers.push(made)
    }

    items.push(item(7 - at, 1 + dice.below(6), offers))
    if dice.below(8) == 0 { wanted.pins[7 - at] = offers[0].shop }
  }

  if dice.below(3) == 0 { wanted.max_parcels = 1 + dice.below(3) }
  if dice.below(4) == 0 { wanted.deadline = january(1 + dice.below(5)) }
  (catalog_of(shops, items), wanted)
}

// Returns three shops and up to five items, with needs of up to 40. Unit prices often tie, and the
// stock often forces a split.
pub fn bulk_problem(seed: u32) -> (Catalog, Preferences) {
  var dice = random.new(seed), shops = List<Shop>(), items = List<Item>(), wanted = Preferences {}
  var usual_total = 0
  for id in 0..1 + dice.below(5) {
    (needed, usual) = (max(1 + dice.below(40), 1 + dice.below(40)), 50 * (1 + dice.below(4)))
    var offers = List<Offer>()
    for at in 0..3 + dice.below(2) {
      size = if dice.below(4) > 0 { 1 } else { 2 + dice.below(9) }
      price = Money.units(size * (usual + [0, 0, 25, 50][dice.below(4)]))
      var made = offer(if at < 3 { at } else { dice.below(3) }, price, of: size)
      if dice.below(4) > 0 {
        made.stock = (needed / 3 + 1 + dice.below(needed / 2 + 1)) / size
      }

      offers.push(made)
    }

    items.push(item(id, needed, offers))
    usual_total += needed * usual
    if dice.below(16) == 0 { wanted.pins[id] = dice.below(3) }
  }

  // The thresholds are around each shop's fair share, so that they compete.
  for id in 0..3 {
    var made = shop(id, shipping: Money.units(100 * dice.below(11)), days: dice.below(5))
    if dice.below(8) > 0 {
      made.free_from = Money.units(usual_total * (20 + dice.below(30)) / 100)
    }

    if dice.below(4) == 0 {
      made.minimum = Money.units(usual_total * dice.below(30) / 100)
    }

    shops.push(made)
  }

  if dice.below(8) == 0 { wanted.max_parcels = 2 }
  if dice.below(8) == 0 { wanted.deadline = january(4) }
  (catalog_of(shops, items), wanted)
}

// Prices are close, and thresholds are near each shop's fair share, which makes the search hard.
pub fn hard_list(item_count: Int, shop_count: Int) -> Catalog {
  var dice = random.new(1), shops = List<Shop>(), items = List<Item>()
  for id in 0..shop_count {
    threshold = Money.units((800 + dice.below(1600)) * item_count / shop_count)
    shops.push(
      shop(id, shipping: Money.units(300 + dice.below(600)), free_from: threshold, minimum: 15)
    )
  }

  for id in 0..item_count {
    var offers = List<Offer>()
    unit_cents = 20 + dice.below(150)
    for _ in 0..6 {
      size = 1 + dice.below(10)
      cents = unit_cents * size * (90 + dice.below(20)) / 100
      offers.push(offer(dice.below(shop_count), Money.units(cents), of: size))
    }

    items.push(item(id, 1 + dice.below(20), offers))
  }

  catalog_of(shops, items)
}

// Places up to three orders, of any size. She then enters the stock again, as it was.
pub fn with_placed(catalog: Catalog, seed: u32) -> Catalog {
  var dice = random.new(~seed), later = copy catalog
  for id in 0..1 + dice.below(3) {
    seller = Shop { ..catalog.shops[dice.below(catalog.shops.size)], minimum: 0 }
    var lines = List<Line>()
    for listed in catalog.items {
      for position, sold in listed.offers {
        enough = listed.needed.ceil_div(sold.pack_size)
        packs = min(dice.below(enough + 1), sold.stock else enough)
        if sold.shop == seller.id and packs > 0 {
          lines.push(Line { item: listed, position, offer: sold, packs })
        }
      }
    }

    later.place(Order.at(seller, lines) else continue, id, january(1))
    for listed in catalog.items { later.put_item(listed) }
  }

  later
}
