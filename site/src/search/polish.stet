// The search only tries some of the ways to split a large quantity. This fine-tunes its answer, by
// putting packs back and making up any shortfall from another offer.
import ./cart { Cart }
import ./market { Market }

// Puts back `packs` from one of a need's sources, and makes up for them from another.
data Swap { need: Int, from: Int, to: Int, packs: Int }

pub fn polish(edit cart: Cart, market: Market) {
  loop {
    before = cart.total(market)
    drop_idle_padding(edit cart, market)
    for need in 0..market.needs.size { polish_need(edit cart, market, need) }
    if cart.total(market) == before { return }
  }
}

// A fully ordered item is only bought again to pad a basket that has something she still needs, and
// a pack that's free pads nothing.
fn drop_idle_padding(edit cart: Cart, market: Market) {
  var is_needed = market.shops.map(_ => false)
  for at, need in market.needs {
    for source, from in need.sources {
      if need.needed > 0 and cart.counts[at][source] > 0 { is_needed[from.shop] = true }
    }
  }

  for at, need in market.needs {
    if need.needed > 0 { continue }
    var counts = copy cart.counts[at]
    for source, from in need.sources {
      if not is_needed[from.shop] or from.pack.cents == 0 { counts[source] = 0 }
    }

    cart.set(market, at, counts)
  }
}

fn polish_need(edit cart: Cart, market: Market, need: Int) {
  source_count = market.needs[need].sources.size
  for from in 0..source_count {
    for to in 0..source_count {
      var packs = cart.counts[need][from]
      while packs > 0 {
        if not swap_if_cheaper(edit cart, market, Swap { need, from, to, packs }) { packs /= 2 }
      }
    }
  }
}

fn swap_if_cheaper(edit cart: Cart, market: Market, swap: Swap) -> Bool {
  need = market.needs[swap.need]
  var counts = copy cart.counts[swap.need]
  counts[swap.from] -= swap.packs
  pack = need.sources[swap.to].pack
  counts[swap.to] += max(0, need.needed - need.units_in(counts)).ceil_div(pack.size)
  if counts[swap.from] < 0 or counts[swap.to] > pack.stock { return false }

  before = cart.total(market) else panic("only a cart that meets its minimums is polished")
  old_counts = copy cart.counts[swap.need]
  cart.set(market, swap.need, counts)
  if cart.total(market) is some(after) and after < before { return true }
  cart.set(market, swap.need, old_counts)
  false
}
