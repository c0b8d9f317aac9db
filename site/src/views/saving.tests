// The saving is true of the plan that its words describe, whatever she has set or placed.
import random
import test_tabs
import time
import ../fixtures { catalog_of, item, offer, with_order }
import ../pages {
  open_pasted, open_with, pin, place_only, read, settle, three_day_shops, total, usual_shops,
}
import ../rules/catalog { Item, Offer }
import ../rules/money { Money }
import ../rules/preferences { Preferences }

with test_tabs

// Only Cedar is too slow for her date.
const cedar = 3

// Returns the cents that the items come to, if each is bought wherever the words say.
fn cents_as_worded(words: Str, items: [Item], wanted: Preferences) -> Int {
  bought = items.filter_map(listed => {
    allowed = listed.offers.filter(sold => {
      is_off_pin = wanted.pins.get(listed.id) is some(trusted) and trusted != sold.shop
      not (words.contains("your pin") and is_off_pin)
        and not (words.contains("your date") and sold.shop == cedar)
    })

    allowed.min_by(sold => sold.price)
  })

  sellers = usual_shops.filter(seller => bought.any(sold => sold.shop == seller.id))
  bought.sum(sold => sold.price.units) + sellers.sum(seller => seller.shipping.units)
}

fn cents_in(amount: Str) -> Int {
  (Money.read(amount.trim_prefix("$")) else panic("it's an amount")).units
}

// Each shop is cheapest for two items, but by too little to be worth its shipping.
fn close_prices(seed: u32) -> List<Item> {
  var dice = random.new(seed), items = List<Item>()
  for id in 0..6 {
    var offers = List<Offer>()
    for at, seller in usual_shops {
      offers.push(offer(seller.id, Money.units(500 + 30 * ((at + id) % 3) + dice.below(30))))
    }

    items.push(item(id, 1, offers))
  }

  items
}

test "the saving is the difference from buying as its words say" {
  set_time_limit(240s)
  (pins, has_date, has_cap, has_placed) =
    (each(0..3), each(false, true), each(false, true), each(false, true))
  items = close_prices(u32(pins))
  var catalog = catalog_of(usual_shops, items)
  if has_placed { catalog = with_order(catalog, items[0], 1, 1) }
  wanted = Preferences {
    pins: Map.of(items[6 - pins..], it => (it.id, 1)),
    max_parcels: if has_cap { 2 } else { none },
    deadline: if has_date { time.Date.of(2027, 3, 6) } else { none },
  }

  tab = open_with(catalog, wanted: wanted)
  words = read(tab, ".saving")[0]
  (hers, compared) = if words.contains("on what's left to order") {
    (read(tab, ".progress p")[1].cut(' ').0, items[1..])
  } else {
    (total(tab), items)
  }

  expect cents_in(hers) + cents_in(words.cut(' ').0) == cents_as_worded(words, compared, wanted)
  expect words.contains("pin") == (pins > 0) and words.contains("pins") == (pins > 1)
  expect words.contains("date") == has_date and words.contains("left") == has_placed
}

const cheapest = "than buying each item wherever it's cheapest"

test "with a pin, the saving says that the other plan keeps to it too" {
  tab = open_pasted(
    usual_shops,
    "Glue,1,Alder,20\nGlue,1,Birch,5\nPaint,1,Alder,10\nPaint,1,Birch,9",
  )
  pin(tab, "Glue", "Alder")
  expect total(tab) == "$35.00" and read(tab, ".pins .badge") == ["+$17.00"]
  expect read(tab, ".saving") == ["$3.00 less {cheapest}, in a plan that keeps to your pin too."]
}

const saw_rows = "Saw,1,Alder,25\nTape,1,Alder,3\nGlue,1,Alder,6\nGlue,1,Birch,5\n"
  + "Paint,1,Alder,10\nPaint,1,Birch,9"

test "with an order placed, the saving is said to be on what's left" {
  tab = open_pasted(usual_shops, saw_rows)
  expect total(tab) == "$49.00" and read(tab, ".saving") == ["$2.00 less {cheapest}."]
  place_only(tab, "Saw", "Alder")
  expect total(tab) == "$54.00"
  expect read(tab, ".saving") == ["$2.00 less on what's left to order {cheapest}."]
}

test "with pins, a date and an order placed, the saving names them all" {
  tab = open_pasted(three_day_shops(), saw_rows)
  for name in ["Saw", "Tape"] { pin(tab, name, "Alder") }
  tab.type("Arrive by", "2027-03-21")
  settle()
  place_only(tab, "Saw", "Alder")
  expect total(tab) == "$54.00"
  terms = "in a plan that keeps to your pins and your date too"
  expect read(tab, ".saving") == ["$2.00 less on what's left to order {cheapest}, {terms}."]
}
