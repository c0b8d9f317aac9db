// The ways of buying one item that the search chooses among.
import ./market { Need }
import ./packs { Pack, cheapest_mix, cheapest_mixes }

const max_mixes = 32

pub data Share { shop: Size, cents: Int }

// `counts` has the packs from each of the need's sources, and `shares` what each shop is paid.
pub data Way { counts: List<Int>, shares: List<Share> }

pub fn Way.cents_at(self, shop: Int) -> Int {
  @shares.sum(share => if share.shop == shop { share.cents } else { 0 })
}

// Returns every way that has no pack to spare, if there are few. Otherwise the cheapest are all
// much alike, so it adds some that give each shop a quarter of the item, a half, and so on.
pub fn ways_to_meet(need: Need, shop_count: Int) -> List<Way> {
  var mixes = cheapest_mixes(need.packs(), need.needed, max_mixes).map(mix => mix.counts)
  if mixes.size == max_mixes {
    for shop in 0..shop_count {
      for quarters in 1..=4 {
        counts = leaning_on(need, shop, (need.needed * quarters).ceil_div(4)) else continue
        if not mixes.has(counts) { mixes.push(counts) }
      }
    }
  }

  mixes.map(counts => Way { counts, shares: shares_of(need, counts, shop_count) })
}

// Takes at least `part` from this shop, and the rest from the others.
fn leaning_on(need: Need, shop: Int, part: Int) -> List<Int>? {
  here = (try cheapest_mix(stocked_only(need, at => at == shop), part)).counts
  rest = need.needed - need.units_in(here)
  elsewhere = (try cheapest_mix(stocked_only(need, at => at != shop), rest)).counts
  List.filled_by(here.size, at => here[at] + elsewhere[at])
}

fn stocked_only(need: Need, is_open: fn(Int) -> Bool) -> List<Pack> {
  need.sources.map(it => if is_open(it.shop) { it.pack } else { Pack { ..it.pack, stock: 0 } })
}

fn shares_of(need: Need, counts: [Int], shop_count: Int) -> List<Share> {
  var shares = List.filled_by(shop_count, shop => Share { shop, cents: 0 })
  for at, source in need.sources { shares[source.shop].cents += counts[at] * source.pack.cents }
  shares.filter(share => share.cents > 0)
}
