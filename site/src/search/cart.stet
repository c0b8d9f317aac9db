// A proposal that's still being worked on.
import ../rules/catalog { Catalog }
import ../rules/money { Money }
import ../rules/order { Line, shipping_for }
import ./market { Market }
import ./packs { Pack, cheapest_mix }

// `counts` has the packs taken from each source of each need. The others are totals by shop.
pub type Cart {
  pub readonly counts: List<List<Int>>,
  pub readonly cents_at: List<Int>,
  packs_at: List<Int>,
}

pub fn Cart.new(market: Market) -> Cart {
  zeros = List.filled(market.shops.size, 0)
  counts = market.needs.map(need => List.filled(need.sources.size, 0))
  Cart { counts, cents_at: zeros, packs_at: zeros }
}

// Buys each item where it's cheapest, with no thought for shipping or minimums.
pub fn Cart.cheapest_of_each(market: Market) -> Cart {
  var cart = Cart(market)
  for at, need in market.needs { cart.set(market, at, need.cheapest().counts) }
  cart
}

// A negative count puts packs back.
fn Cart.add(edit self, market: Market, need: Int, source: Int, count: Int) {
  from = market.needs[need].sources[source]
  @counts[need][source] += count
  @cents_at[from.shop] += count * from.pack.cents
  @packs_at[from.shop] += count
}

pub fn Cart.set(edit self, market: Market, need: Int, counts: [Int]) {
  for source, count in counts { @add(market, need, source, count - @counts[need][source]) }
}

pub fn Cart.clear(edit self, market: Market, need: Int) {
  for source in 0..@counts[need].size { @add(market, need, source, -@counts[need][source]) }
}

// Adds the cheapest spare packs that bring a shop's goods up to `target`. Returns false, and adds
// nothing, if the shop hasn't enough left.
pub fn Cart.top_up(edit self, market: Market, shop: Int, target: Int) -> Bool {
  if @cents_at[shop] >= target { return true }

  // What has to add up here is money, so a pack's size is its price.
  var spares = List<Pack>(), places = List<(Int, Int)>()
  for need_at, need in market.needs {
    for at, source in need.sources {
      (cents, left) = (source.pack.cents, source.pack.stock - @counts[need_at][at])
      if source.shop != shop or cents == 0 or left == 0 { continue }
      spares.push(Pack { size: cents, cents, stock: left })
      places.push((need_at, at))
    }
  }

  mix = cheapest_mix(spares, target - @cents_at[shop]) else return false
  for at, (need, source) in places { @add(market, need, source, mix.counts[at]) }
  true
}

// Tops up each shop that's ordered from to its minimum, or returns false if one can't be.
pub fn Cart.meet_minimums(edit self, market: Market) -> Bool {
  for at, shop in market.shops {
    if @packs_at[at] > 0 and not @top_up(market, at, shop.minimum.units) { return false }
  }

  true
}

// Returns the cost in cents with shipping, or none if an order is under its shop's minimum.
pub fn Cart.total(self, market: Market) -> Int? {
  var total = 0
  for at, shop in market.shops {
    if @packs_at[at] == 0 { continue }
    goods = Money.units(@cents_at[at])
    if goods < shop.minimum { return none }
    total += (goods + shipping_for(shop, goods)).units
  }

  total
}

pub fn Cart.lines(self, market: Market, catalog: Catalog) -> List<Line> {
  var lines = List<Line>()
  for need_at, need in market.needs {
    item = catalog.items[need.item]
    for at, source in need.sources {
      (position, packs) = (source.position, @counts[need_at][at])
      if packs > 0 {
        lines.push(Line { item, position, offer: item.offers[position], packs })
      }
    }
  }

  lines
}
