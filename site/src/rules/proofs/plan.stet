// The lemmas behind plan.stet's claims.
part of plan

// Sorting lines into orders changes none of their sums.
proof fn nothing_is_lost(orders: [Order], lines: [Line]) {
  require hold_just(orders, lines), orders.all_distinct(order => order.shop.id)
  claim every item: ItemId { units_ordered(orders, item) == units_listed(lines, item) } by {
    sum_by_orders(orders, lines, line => if line.item.id == item {
      line.offer.pack_size * line.packs
    } else {
      0
    })
  }

  claim every item: ItemId, position: Int {
    packs_ordered(orders, item, position) == packs_listed(lines, item, position)
  } by {
    sum_by_orders(orders, lines, line => if line.item.id == item and line.position == position {
      line.packs
    } else {
      0
    })
  }
}

proof fn sum_by_orders(orders: [Order], lines: [Line], amount: fn(Line) -> Int) {
  require hold_just(orders, lines), orders.all_distinct(order => order.shop.id)
  claim orders.sum(order => order.lines.sum(amount)) == lines.sum(amount)

  // In a table of orders by lines, each line counts only in the row for its own shop.
  sum_by_rows_or_columns(
    orders,
    lines,
    (order, line) => if line.offer.shop == order.shop.id { amount(line) } else { 0 },
    order => order.lines.sum(amount),
    amount,
  )
}

// A wider filter keeps more items, or else the very same ones.
proof fn wider_filter(items: [Item], narrow: fn(Item) -> Bool, wide: fn(Item) -> Bool) {
  require every item in items {
    if narrow(item) { wide(item) }
  }

  claim items.filter(narrow).size < items.filter(wide).size
    or items.filter(narrow) == items.filter(wide)

  if not items.is_empty() { wider_filter(items[..items.size - 1], narrow, wide) }
}
