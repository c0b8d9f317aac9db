import ./market { Source }

test "a large quantity can be bought from the dearer shop too, in whole or in part" {
  sources = [0, 1].map(shop => Source {
    shop,
    position: shop,
    pack: Pack { size: 1, cents: 10 + shop, stock: 1000 },
  })

  from_dearer = ways_to_meet(Need { item: 0, needed: 1000, sources }, 2).map(way => way.cents_at(1))
  expect [0, 11, 2750, 5500, 8250, 11_000].all(cents => from_dearer.has(cents))
}
