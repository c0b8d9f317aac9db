import ../fixtures { shop }

fn market_of(shop_count: Int) -> Market {
  Market { shops: List.filled_by(shop_count, id => shop(id)), needs: [] }
}

test "every set of up to eight shops is tried, and far from all of thirty" {
  expect lineups(market_of(8), 8).size == 255
  expect lineups(market_of(8), 2).size == 8 + 28
  expect lineups(market_of(30), 30).size <= 150
}
