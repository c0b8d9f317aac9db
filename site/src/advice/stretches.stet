// Finds where an order spends more on an item than it had to, and says what that's for.
import ../rules/catalog { Item, Offer, ShopId }
import ../rules/money { Money }
import ../rules/order { Line, Order, shipping_for }
import ../rules/plan { Plan }
import ../rules/preferences { Preferences }
import ../search/market { pack_of }
import ../search/packs { cheapest_mix }

pub type Aim = free_shipping | minimum | both

pub type Tactic = spare_packs(count: Int) | bigger_pack | other_packs | moved_from(shop: Text)

// `shop` says whose order it's in.
pub data Stretch { shop: ShopId, item: Item, tactic: Tactic, extra: Money, aim: Aim }

// A stretch that could be undone within its own order, and how much of the item's surplus that
// would use up.
data Padding { stretch: Stretch, units: Int }

// Returns only the stretches that an order would miss its minimum or free shipping without, in the
// order of her list.
pub fn stretches(plan: Plan, wanted: Preferences) -> List<Stretch> {
  plan.catalog.items.flat_map(item => stretches_of(item, plan, wanted))
}

// The orders that have the item share its surplus, so that she can do without all their padding at
// once. The one where it's dearest takes its share first.
fn stretches_of(item: Item, plan: Plan, wanted: Preferences) -> List<Stretch> {
  var surplus = plan.units_of(item.id) - plan.catalog.remainder(item), found = List<Stretch>()
  sharing = plan.orders.filter(order => order.lines.any(line => line.item.id == item.id))
  for order in sharing.sorted_by(it => -unit_price(lines_for(item, it))) {
    if padding_in(order, item, surplus) is some(padding) {
      found.push(padding.stretch)
      surplus -= padding.units
    } else if not wanted.pins.has(item.id) {
      if move_into(order, item, plan) is some(stretch) { found.push(stretch) }
    }
  }

  found
}

// Returns what the order would miss if its goods dropped by this much.
fn aim_of(order: Order, drop: Money) -> Aim? {
  (shop, rest) = (order.shop, order.goods - drop)
  loses_free_shipping = shipping_for(shop, max(rest, shop.minimum)) > order.shipping
  if rest < shop.minimum {
    return if loses_free_shipping { :both } else { :minimum }
  }

  if loses_free_shipping { :free_shipping } else { none }
}

// Compares the order with the cheapest way for the same shop to supply its part of the item.
fn padding_in(order: Order, item: Item, surplus: Int) -> Padding? {
  lines = lines_for(item, order)
  offers = offers_at(item, order.shop.id)
  plain = try cheapest_mix(offers.map(pack_of), units_of(lines) - surplus)

  var largest_plain = 0, plain_units = 0
  for at, count in plain.counts {
    if count > 0 { largest_plain = max(largest_plain, offers[at].pack_size) }
    plain_units += count * offers[at].pack_size
  }

  (spares, units_in_spares) = count_spares(lines, surplus)
  tactic = if spares > 0 {
    Tactic.spare_packs(spares)
  } else if lines.any(line => line.offer.pack_size > largest_plain) {
    Tactic.bigger_pack
  } else {
    Tactic.other_packs
  }

  extra = cost_of(lines) - Money.units(plain.cents)
  stretch = Stretch { shop: order.shop.id, item, tactic, extra, aim: try aim_of(order, extra) }

  // She may undo it by taking out the packs that it names, or by changing to the mix that it's
  // priced against. She has to have enough either way, so it uses up the larger amount.
  Padding { stretch, units: max(units_in_spares, units_of(lines) - plain_units) }
}

// Returns the number of packs, and how much is in them.
fn count_spares(lines: [Line], surplus: Int) -> (Int, Int) {
  var spares = 0, left = surplus
  for line in lines {
    packs = min(line.packs, left / line.offer.pack_size)
    spares += packs
    left -= packs * line.offer.pack_size
  }

  (spares, surplus - left)
}

// Looks for a lower price on all that's left of the item, at another shop that's sending a parcel
// anyway.
fn move_into(order: Order, item: Item, plan: Plan) -> Stretch? {
  lines = lines_for(item, order)
  aim = try aim_of(order, cost_of(lines))
  others = plan.orders.map(it => it.shop).filter(shop => shop.id != order.shop.id)
  rivals = others.filter_map(shop => {
    mix = try cheapest_mix(offers_at(item, shop.id).map(pack_of), plan.catalog.remainder(item))
    some(Stretch {
      shop: order.shop.id,
      item,
      tactic: :moved_from(shop.name),
      extra: cost_of(lines) - Money.units(mix.cents),
      aim,
    })
  })

  rivals.filter(rival => rival.extra > 0).max_by(rival => rival.extra)
}

fn offers_at(item: Item, shop: ShopId) -> List<Offer> {
  item.offers.filter(offer => offer.shop == shop)
}

fn lines_for(item: Item, order: Order) -> List<Line> {
  order.lines.filter(line => line.item.id == item.id)
}

fn units_of(lines: [Line]) -> Int { lines.sum(line => line.units()) }

fn cost_of(lines: [Line]) -> Money { lines.sum(line => line.cost()) }

fn unit_price(lines: [Line]) -> F64 { F64(cost_of(lines).units) / F64(units_of(lines)) }
