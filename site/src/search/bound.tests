import ./ways { Share }

fn way(shop: Size, cents: Int) -> Way { Way { counts: [], shares: [Share { shop, cents }] } }

test "no real answer costs less than the bound" (prices: [(u8, u8); 3], first: u8, second: u8) {
  ways: List<List<Way>> = prices.map(((a, b)) => [way(0, a), way(1, b)])
  goals = [Goal { target: Int(first) * 2, fee: 7 }, Goal { target: Int(second) * 2, fee: 0 }]
  bound = tighten(ways, goals, [0.0, 0.0], 2000)
  for code in 0..8 {
    chosen = [ways[0][code % 2], ways[1][code / 2 % 2], ways[2][code / 4]]
    total = 7 + [0, 1].sum(shop => max(goals[shop].target, chosen.sum(it => it.cents_at(shop))))
    expect may_beat(bound.cents, total + 1)
  }
}

test "the bound sees that an item has to move to the dearer shop" {
  ways: List<List<Way>> = [[way(0, 100), way(1, 110)], [way(0, 100), way(1, 150)]]
  goals = [Goal { target: 0, fee: 0 }, Goal { target: 110, fee: 0 }]
  expect not may_beat(tighten(ways, goals, [0.0, 0.0], 210).cents, 210)
}
