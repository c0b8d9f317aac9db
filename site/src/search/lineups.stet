// Chooses which sets of shops are worth trying, and in what order.
import ../rules/catalog { Shop }
import ./market { Market, Need }
import ./packs { cheapest_mix }

// This is enough to go through every set of sixteen shops, for forty items.
const trimming_effort = 1_000_000

// `shops` are positions in the market, in order. `unmet` is exactly how many needs they can't
// meet, but `estimate` is only good enough to sort by.
pub data Lineup { shops: List<Int>, unmet: Int, estimate: Int }

// What each shop can do for one need: how much it can supply, and its price for all of it.
// `pooled` is the price from all the shops together.
data Quotes { needed: Int, supply: List<Int>, alone: List<Int?>, pooled: Int }

// Grows lineups a shop at a time, keeping the likeliest of each size. With up to eight shops,
// that's all of them. `also` is listed in any case. The most promising come first.
pub fn lineups(market: Market, max_size: Int, also: List<Int>? = none) -> List<Lineup> {
  quotes = market.needs.map(need => quotes_for(need, market.shops.size))
  width = max(4, 4500 / max(1, market.shops.size * market.shops.size))

  var all = List<Lineup>(), latest = List.filled(1, List<Int>())
  for _ in 0..min(max_size, market.shops.size) {
    var rated = with_one_more(latest, market.shops.size).map(shops => rate(shops, market, quotes))
    rated.sort_by(lineup => (lineup.unmet, lineup.estimate))
    rated.truncate(width)
    latest = rated.map(lineup => lineup.shops)
    all.append(rated)
  }

  // That can miss shops that only do well together, which would leave items out for no reason.
  var trimmer = Trimmer { quotes, max_size, unmet: all.map(lineup => lineup.unmet).min() else 0 }
  trimmer.trim(market.positions(), 0, quotes.map(quote => quote.supply.sum() - quote.needed))
  if trimmer.best is some(shops) { all.push(rate(shops, market, quotes)) }
  if also is some(shops) and not all.any(lineup => lineup.shops == shops) {
    all.push(rate(shops, market, quotes))
  }

  all.sorted_by(lineup => (lineup.unmet, lineup.estimate))
}

// Looks for the shops that meet the most needs, at any price. `unmet` is the number to beat.
type Trimmer {
  quotes: List<Quotes>,
  max_size: Int,
  unmet: Int,
  best: List<Int>? = none,
  effort: Int = trimming_effort,
}

// Tries dropping each shop after the first `settled`. `spare` has their supply of each need, less
// what's needed. Dropping a shop never meets more, so shops that already meet too few are given up.
fn Trimmer.trim(edit self, shops: [Int], settled: Int, spare: [Int]) {
  @effort -= spare.size
  unmet = spare.count(units => units < 0)
  if unmet >= @unmet or @effort < 0 { return }
  if shops.size <= @max_size {
    @best = shops
    @unmet = unmet
    return
  }

  for at in settled..=@max_size {
    less = List.filled_by(spare.size, need => spare[need] - @quotes[need].supply[shops[at]])
    @trim(shops[..at] + shops[at + 1..], at, less)
  }
}

fn with_one_more(smaller: [List<Int>], shop_count: Int) -> List<List<Int>> {
  var grown = List<List<Int>>()
  for shops in smaller {
    for shop in 0..shop_count {
      larger = (shops + [shop]).sorted()
      if not shops.has(shop) and not grown.has(larger) { grown.push(larger) }
    }
  }

  grown
}

fn quotes_for(need: Need, shop_count: Int) -> Quotes {
  shelves = List.filled_by(
    shop_count,
    shop => need.sources.filter(it => it.shop == shop).map(it => it.pack),
  )
  Quotes {
    needed: need.needed,
    supply: shelves.map(shelf => shelf.sum(pack => min(need.needed, pack.size * pack.stock))),
    alone: shelves.map(shelf => cheapest_mix(shelf, need.needed)?.cents),
    pooled: need.cheapest().cents,
  }
}

fn rate(shops: [Int], market: Market, quotes: [Quotes]) -> Lineup {
  var unmet = 0, estimate = 0, cents_at = List.filled(market.shops.size, 0)
  for quote in quotes {
    cheapest = shops.min_by(shop => quote.alone[shop] else Int.max_value())
    if cheapest is some(shop) and quote.alone[shop] is some(cents) {
      cents_at[shop] += cents
    } else if shops.sum(at => quote.supply[at]) >= quote.needed {
      estimate += quote.pooled
    } else {
      unmet += 1
    }
  }

  estimate += shops.sum(shop => likely_cost(market.shops[shop], cents_at[shop]))
  Lineup { shops, unmet, estimate }
}

// A gap to a threshold is mostly filled by moving items here, for a fraction of their price.
fn likely_cost(shop: Shop, goods: Int) -> Int {
  paying = shop.shipping.units + max(0, shop.minimum.units - goods) / 5
  threshold = shop.free_from else return goods + paying
  goods + min(paying, max(0, threshold.units - goods) / 5)
}
