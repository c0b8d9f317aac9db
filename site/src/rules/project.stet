// Everything that's saved, and the changes that can be made to it.
import json { Json }
import time { Date }
import ./catalog { Catalog, Item, ItemId, Shop, ShopId, is_left_after, units_placed }
import ./money { Currency }
import ./order { Line, LineId, Order }
import ./pasted { with_rows }
import ./placed { KeptLine, OrderId, Placed }
import ./plan { Plan, units_listed }
import ./preferences { Parcels, Preferences }

part saved_project

// `kept` has the other baskets from when she last placed one, until she changes the list or a
// preference. A new search might not find them again, and placing mustn't make the plan worse.
pub type Project {
  pub readonly catalog: Catalog,
  pub readonly wanted: Preferences,
  pub readonly kept: List<KeptLine> = [],
  pub currency: Currency,
  pub is_example: Bool,
}
  // Each pin's item and shop exist. Otherwise she couldn't see the pin, or take it off.
  claim every item, shop in @wanted.pins { can_pin(@catalog, item, shop) }
  // What's ordered of an item is in the item's own unit. Otherwise it couldn't count toward her
  // need.
  claim every item in @catalog.items { fits_placed(item, @catalog.placed) }
  // The kept baskets are given up just when the list or a preference really changes.
  claim every pub method except [place] {
    if @catalog == old @catalog and @wanted == old @wanted {
      @kept == old @kept
    } else {
      @kept.is_empty()
    }
  }

fn fits_placed(item: Item, placed: [Placed]) -> Bool {
  placed.all(order => order.lines.all(line => line.item != item.id or line.unit == item.unit))
}

fn can_pin(catalog: Catalog, item: ItemId, shop: ShopId) -> Bool {
  catalog.items.any(it => it.id == item) and catalog.shops.any(it => it.id == shop)
}

pub fn Project.new(
  catalog: Catalog,
  currency: Currency = :usd,
  is_example: Bool = false,
) -> Project {
  require catalog.items.all(item => fits_placed(item, catalog.placed))

  Project { catalog, wanted: Preferences {}, currency, is_example }
}

spec fn differ_only_in_pins(a: Preferences, b: Preferences) -> Bool {
  a.max_parcels == b.max_parcels and a.deadline == b.deadline
}

// Every change but placing goes through here, and gives up the kept baskets if it alters anything.
fn Project.change<E>(edit self, make: fn(edit Catalog, edit Preferences) fails E) fails E {
  before = copy self
  make(edit @catalog, edit @wanted)
  if @catalog != before.catalog or @wanted != before.wanted { @kept = [] }
}

// Pins the item to this shop, or unpins it if it's pinned there already.
pub fn Project.toggle_pin(edit self, item: ItemId, shop: ShopId) {
  claim if can_pin(@catalog, item, shop) {
    @wanted.pins.get(item) == if (old @wanted.pins).get(item) == shop { none } else { some(shop) }
  }

  claim every other: ItemId {
    other == item or @wanted.pins.get(other) == (old @wanted.pins).get(other)
  }

  claim @catalog == old @catalog and differ_only_in_pins(@wanted, old @wanted)

  @change((catalog, edit wanted) => {
    if wanted.pins.get(item) == shop {
      wanted = wanted.without(:pin(item))
    } else if can_pin(catalog, item, shop) {
      wanted.pins[item] = shop
    }
  })
}

pub fn Project.cap_parcels(edit self, cap: Parcels?) {
  claim @catalog == old @catalog and @wanted == Preferences { ..old @wanted, max_parcels: cap }

  @change((_, edit wanted) => wanted.max_parcels = cap)
}

pub fn Project.set_deadline(edit self, day: Date?) {
  claim @catalog == old @catalog and @wanted == Preferences { ..old @wanted, deadline: day }

  @change((_, edit wanted) => wanted.deadline = day)
}

pub fn Project.clear_preferences(edit self) {
  claim @catalog == old @catalog

  @change((_, edit wanted) => wanted = Preferences {})
}

// The item is in a placed order, in another unit.
pub data UnitInUse {}

pub fn Project.put_item(edit self, item: Item) {
  claim succeeds == fits_placed(item, old @catalog.placed)
  claim if fails { identical(self, old self) }
  claim if succeeds {
    @catalog.has_saved(item) or (@catalog == old @catalog and @catalog.has_in_any_order(item))
  }

  claim identical(@wanted, old @wanted) and @catalog.placed == old @catalog.placed

  if not fits_placed(item, @catalog.placed) { fail UnitInUse {} }
  @change((edit catalog, _) => catalog.put_item(item))
}

pub fn Project.put_shop(edit self, shop: Shop) {
  claim @catalog.shops.has(shop) and @catalog.placed == old @catalog.placed
  claim identical(@wanted, old @wanted)

  @change((edit catalog, _) => catalog.put_shop(shop))
}

pub fn Project.remove_item(edit self, item: ItemId) {
  claim every listed in @catalog.items { listed.id != item }
  claim every other, shop in old @wanted.pins { other == item or @wanted.pins.get(other) == shop }
  claim differ_only_in_pins(@wanted, old @wanted) and @catalog.placed == old @catalog.placed

  @change((edit catalog, edit wanted) => {
    catalog.remove_item(item)
    wanted = wanted.without(:pin(item))
  })
}

pub fn Project.remove_shop(edit self, shop: ShopId) {
  claim every listed in @catalog.shops { listed.id != shop }
  claim every item, other in old @wanted.pins { other == shop or @wanted.pins.get(item) == other }
  claim differ_only_in_pins(@wanted, old @wanted) and @catalog.placed == old @catalog.placed

  @change((edit catalog, edit wanted) => {
    catalog.remove_shop(shop)
    wanted.pins.retain((_, trusted) => trusted != shop)
  })
}

pub fn Project.add_rows(edit self, text: Str) {
  claim identical(@wanted, old @wanted) and @catalog.placed == old @catalog.placed
  claim if fails { identical(self, old self) }

  currency = @currency
  @change((edit catalog, _) => catalog = with_rows(copy catalog, text, currency))
}

// She pressed a button on a basket that was planned for an earlier list.
pub data OutOfDate {}

// Places one of the orders of a plan that was made for these preferences, less any lines that she
// left out. That changes the catalog, so the same plan can't be used again.
pub fn Project.place(
  edit self,
  order: Order,
  plan: Plan,
  wanted: Preferences,
  id: OrderId,
  today: Date,
  left_out: [LineId] = [],
) {
  require plan.orders.has(order), order.without(left_out) is not none
  claim succeeds == (plan.catalog == old @catalog and wanted == old @wanted)
  claim if fails { identical(self, old self) }
  claim identical(@wanted, old @wanted)
  claim if succeeds {
    order.without(left_out) is some(ticked)
      and @catalog.placed == old @catalog.placed + [Placed.of(ticked, id, today)]
      and every at, item in old @catalog.items { is_left_after(ticked, item, @catalog.items[at]) }
  }

  // With every line ticked, it's the basket itself that's placed.
  claim if succeeds and left_out.is_empty() {
    @catalog.placed == old @catalog.placed + [Placed.of(order, id, today)]
      and every at, item in old @catalog.items { is_left_after(order, item, @catalog.items[at]) }
  }

  // A line that she leaves out is never counted as ordered, and its stock is untouched.
  claim if succeeds {
    every item: ItemId {
      units_placed(@catalog.placed, item)
        == units_placed(old @catalog.placed, item) + units_ticked(order, left_out, item)
    }
  }

  claim every at, item in old @catalog.items {
    every position, offer in item.offers {
      if left_out.has(LineId { item: item.id, position }) {
        @catalog.items[at].offers[position] == offer
      }
    }
  }

  if plan.catalog != @catalog or wanted != @wanted { fail OutOfDate {} }
  chosen = order.without(left_out) else panic("the shop takes this order")

  // For the claim on lines that are left out: the chosen order has just the ticked ones.
  prove every item: ItemId {
    units_listed(chosen.lines, item) == units_ticked(order, left_out, item)
  }

  // The other three steps are for Project's claim that an item is in the unit it was ordered in.
  // Each chosen line is for a listed item, and no other item has that id, so their units agree.
  prove every line in chosen.lines { @catalog.items.has(line.item) }
  prove every item in @catalog.items {
    every line in chosen.lines { line.item.id != item.id or line.item.unit == item.unit }
  }

  @catalog.place(chosen, id, today)

  // So the items as they were fit the new order too, and placing has only changed their stock.
  prove every item in old @catalog.items { fits_placed(item, @catalog.placed) }

  others = plan.orders.filter(it => it.shop.id != order.shop.id).flat_map(it => it.lines)
  @kept =
    others.map(line => KeptLine { item: line.item.id, position: line.position, packs: line.packs })
}

spec fn units_ticked(order: Order, left_out: [LineId], item: ItemId) -> Int {
  order.lines.sum(line => {
    is_ticked = not left_out.has(LineId { item, position: line.position })
    if line.item.id == item and is_ticked { line.offer.pack_size * line.packs } else { 0 }
  })
}

pub fn Project.cancel(edit self, id: OrderId) {
  claim @catalog.placed == (old @catalog.placed).filter(order => order.id != id)
  claim @catalog.items == old @catalog.items and identical(@wanted, old @wanted)

  @change((edit catalog, _) => catalog.cancel(id))
}

// Sets the stock of the line's offer to 0. Its position means nothing once the item has been
// edited.
pub fn Project.sell_out(edit self, line: Line) {
  require line.position < line.item.offers.size
  claim succeeds == old @catalog.items.has(line.item)
  claim if fails { identical(self, old self) }
  claim identical(@wanted, old @wanted) and @catalog.placed == old @catalog.placed
  claim if succeeds { @catalog.has_sold_out(line) }
  claim every other in old @catalog.items { other.id == line.item.id or @catalog.items.has(other) }

  if not @catalog.items.has(line.item) { fail OutOfDate {} }
  @change((edit catalog, _) => catalog.sell_out(line))
}
