// An order that she has paid for. It has its own copy of all that it shows, so that no change to
// her list can alter it.
import json { Json }
import time { Date }
import ./catalog { ItemId, Name, Quantity }
import ./money { Money, Price }
import ./order { Line, Order }

pub type OrderId = Int

// This many packs reach any quantity, and any threshold even at a cent each.
pub const plenty = 10_000_000

pub type Packs = Int where 1 <= it <= plenty

// `price` is for one pack. `item` may since have been removed from the list.
pub data PlacedLine {
  item: ItemId,
  name: Name,
  unit: Text,
  pack_size: Quantity,
  price: Price,
  packs: Packs,
}

pub data Placed {
  key id: OrderId,
  shop: Name,
  lines: List<PlacedLine>,
  shipping: Price,
  placed_on: Date,
  arrives_on: Date,
}

// A line of one of the other baskets, as it stood when she placed an order. `position` is the
// offer's place among the item's offers.
pub data KeptLine { item: ItemId, position: Size, packs: Packs }

pub PlacedLine is Json
pub KeptLine is Json
pub Placed is Json

pub fn Placed.of(order: Order, id: OrderId, today: Date) -> Placed {
  claim result.id == id and result.shop == order.shop.name and result.placed_on == today
  claim result.arrives_on.day_number() == today.day_number() + order.shop.days
  claim result.shipping == order.shipping and cents_paid(result) == order.total.units
  claim result.lines.size == order.lines.size
    and every at, line in order.lines { is_copy(result.lines[at], line) }

  Placed {
    id,
    shop: order.shop.name,
    lines: order.lines.map(line => PlacedLine {
      item: line.item.id,
      name: line.item.name,
      unit: line.item.unit,
      pack_size: line.offer.pack_size,
      price: line.offer.price,
      packs: line.packs,
    }),
    shipping: order.shipping,
    placed_on: today,
    arrives_on: order.shop.arrival(today),
  }
}

spec fn is_copy(placed: PlacedLine, line: Line) -> Bool {
  (placed.item, placed.name, placed.unit) == (line.item.id, line.item.name, line.item.unit)
    and placed.pack_size == line.offer.pack_size
    and placed.price == line.offer.price
    and placed.packs == line.packs
}

pub spec fn cents_paid(order: Placed) -> Int {
  order.lines.sum(line => line.price.units * line.packs) + order.shipping.units
}

pub fn PlacedLine.units(self) -> Int { @pack_size * @packs }

pub fn PlacedLine.cost(self) -> Money {
  claim result.units == @price.units * @packs

  @price * @packs
}

pub fn Placed.goods(self) -> Money {
  claim result.units + @shipping.units == cents_paid(self)

  Money.units(@lines.sum(line => line.cost().units))
}

pub fn Placed.total(self) -> Money {
  claim result.units == cents_paid(self)

  @goods() + @shipping
}
