type Small = Int where 0 <= it <= 4

fn pack(size: Int, cents: Int, stock: Int = 1_000_000) -> Pack { Pack { size, cents, stock } }

test "a bigger pack is taken when it costs less than the exact amount" {
  expect cheapest_mix([pack(1, 30), pack(10, 200)], 7) == Mix { counts: [0, 1], cents: 200 }
  expect cheapest_mix([pack(1, 30), pack(10, 200)], 16) == Mix { counts: [6, 1], cents: 380 }
}

test "there's no mix if the stock falls short" {
  expect cheapest_mix([pack(3, 10, stock: 2), pack(1, 5, stock: 1)], 8) is none
  expect cheapest_mix([], 1) is none
}

test "a million units take no longer than a few" {
  packs = [pack(3, 2, stock: 200_000), pack(700_000, 500_000), pack(1, 1)]
  expect cheapest_mix(packs, 1_000_000) == Mix { counts: [100_000, 1, 0], cents: 700_000 }
}

test "the mixes are all those with no pack to spare" (kinds: [(Small, u8, Small); 3], amount: u8) {
  packs = kinds.map(((size, cents, stock)) => pack(size + 1, cents, stock: stock))
  needed = Int(amount) % 20 + 1

  var expected = List<Int>()
  for code in 0..125 {
    counts = [code % 5, code / 5 % 5, code / 25]
    spare = [0, 1, 2].sum(at => counts[at] * packs[at].size) - needed
    fits = [0, 1, 2].all(
      at => counts[at] <= packs[at].stock and (counts[at] == 0 or spare < packs[at].size)
    )
    if spare >= 0 and fits {
      expected.push([0, 1, 2].sum(at => counts[at] * packs[at].cents))
    }
  }

  expect cheapest_mixes(packs, needed, 125).map(mix => mix.cents) == expected.sorted()
  expect cheapest_mix(packs, needed)?.cents == expected.min()
}
