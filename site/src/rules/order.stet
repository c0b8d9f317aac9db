// One shop's basket, and what it costs.
import ./catalog { Item, ItemId, Offer, Shop }
import ./money { Money }

// Some packs of one offer. `position` is the offer's place among the item's offers, which tells
// apart two that look alike.
pub data Line { item: Item, position: Size, offer: Offer, packs: Int }

// Which offer a line is for.
pub data LineId { item: ItemId, position: Size }

pub fn Line.id(self) -> LineId {
  claim result.item == @item.id and result.position == @position

  LineId { item: @item.id, position: @position }
}

pub fn Line.units(self) -> Int { @offer.pack_size * @packs }

pub fn Line.cost(self) -> Money {
  claim result.units == @offer.price.units * @packs

  @offer.price * @packs
}

pub type Order {
  pub readonly shop: Shop,
  pub readonly lines: List<Line>,
  pub readonly goods: Money,
  pub readonly shipping: Money,
  pub readonly total: Money,
}
  // It has only what this shop sells, and is large enough for the shop to accept.
  claim not @lines.is_empty() and every line in @lines { line.offer.shop == @shop.id }
  claim @goods >= @shop.minimum
  // The totals are exact to the cent.
  claim @goods.units == @lines.sum(line => line.offer.price.units * line.packs)
  claim @total == @goods + @shipping
  // Shipping is free just when this basket's goods reach the shop's threshold.
  claim @shipping
    == if @shop.free_from is some(threshold) and @goods >= threshold { 0 } else { @shop.shipping }
  // The shopper is never quoted less than the goods, or more than the goods and one parcel.
  claim @goods <= @total <= @goods + @shop.shipping

// Returns none if the shop wouldn't take this order.
pub fn Order.at(shop: Shop, lines: [Line]) -> Order? {
  claim if result is some(order) { order.shop == shop and order.lines == lines }
  claim (result is not none)
    == (not lines.is_empty()
      and lines.all(line => line.offer.shop == shop.id)
      and lines.sum(line => line.offer.price.units * line.packs) >= shop.minimum.units)

  if lines.is_empty() or lines.any(line => line.offer.shop != shop.id) { return none }
  goods = Money.units(lines.sum(line => line.cost().units))
  if goods < shop.minimum { return none }
  shipping = shipping_for(shop, goods)
  Order { shop, lines, goods, shipping, total: goods + shipping }
}

// Returns the order that the other lines make by themselves, or none if the shop wouldn't take it.
pub fn Order.without(self, left_out: [LineId]) -> Order? {
  spec rest = @lines.filter(line => not left_out.has(line.id()))
  claim if result is some(order) { order.shop == @shop and order.lines == rest }
  claim (result is not none)
    == (not rest.is_empty()
      and rest.sum(line => line.offer.price.units * line.packs) >= @shop.minimum.units)
  claim if left_out.is_empty() { result == self }

  Order.at(@shop, @lines.filter(line => not left_out.has(line.id())))
}

pub fn shipping_for(shop: Shop, goods: Money) -> Money {
  threshold = shop.free_from else return shop.shipping
  if goods < threshold { shop.shipping } else { 0 }
}

// Returns how much more would earn free shipping, or none if there's nothing to earn.
pub fn Order.short_of_free(self) -> Money? {
  claim (result is none) == (@shipping == 0 or @shop.free_from is none)
  claim if result is some(gap) {
    gap > 0 and @shop.free_from is some(threshold) and @goods + gap == threshold
  }

  if @shipping == 0 { return none }
  (try @shop.free_from) - @goods
}
