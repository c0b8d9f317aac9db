// What the shopper wants besides a low price, and how a plan is chosen to suit her.
import json { Json }
import time { Date }
import ./catalog { ItemId, Shop, ShopId }
import ./plan { Plan }

pub type Parcels = Int where it >= 1

// `pins` has the only shop that each pinned item may come from.
pub data Preferences {
  pins: Map<ItemId, ShopId> = Map(),
  max_parcels: Parcels? = none,
  deadline: Date? = none,
}

pub Preferences is Json

pub type Preference = pin(ItemId) | parcel_cap | deadline

pub spec fn is_set(wanted: Preferences, one: Preference) -> Bool {
  match one {
    :pin(item) => wanted.pins.has(item)
    :parcel_cap => wanted.max_parcels is not none
    :deadline => wanted.deadline is not none
  }
}

// Returns those that are set.
pub fn Preferences.each(self) -> List<Preference> {
  claim every one: Preference { result.has(one) == is_set(self, one) }

  var set = @pins.keys().map(item => Preference.pin(item))
  if @max_parcels is not none { set.push(:parcel_cap) }
  if @deadline is not none { set.push(:deadline) }
  set
}

pub fn Preferences.without(self, one: Preference) -> Preferences {
  claim every item: ItemId {
    result.pins.get(item) == if one == :pin(item) { none } else { @pins.get(item) }
  }

  claim result.max_parcels == if one == :parcel_cap { none } else { @max_parcels }
  claim result.deadline == if one == :deadline { none } else { @deadline }

  var rest = copy self
  match one {
    :pin(item) => rest.pins.retain((pinned, _) => pinned != item)
    :parcel_cap => rest.max_parcels = none
    :deadline => rest.deadline = none
  }

  rest
}

pub fn Preferences.only(self, one: Preference) -> Preferences {
  claim every item: ItemId {
    result.pins.get(item) == if one == :pin(item) { @pins.get(item) } else { none }
  }

  claim result.max_parcels == if one == :parcel_cap { @max_parcels } else { none }
  claim result.deadline == if one == :deadline { @deadline } else { none }

  var alone = Preferences {}
  match one {
    :pin(item) => if @pins.get(item) is some(shop) { alone.pins[item] = shop }
    :parcel_cap => alone.max_parcels = @max_parcels
    :deadline => alone.deadline = @deadline
  }

  alone
}

// Every new order is taken to be placed today.
pub fn Preferences.is_in_time(self, shop: Shop, today: Date) -> Bool {
  last_day = @deadline else return true
  shop.days <= time.days_between(today, last_day)
}

pub fn Preferences.pins_allow(self, item: ItemId, shop: ShopId) -> Bool {
  (@pins.get(item) else shop) == shop
}

// Placed orders count toward the cap, and may be past it already. Pins and the date don't bind
// them.
pub spec fn suits(plan: Plan, wanted: Preferences, today: Date) -> Bool {
  (if wanted.max_parcels is some(cap) {
    plan.orders.is_empty() or plan.catalog.placed.size + plan.orders.size <= cap
  })
    and every order in plan.orders {
      (if wanted.deadline is some(day) { today.day_number() + order.shop.days <= day.day_number() })
        and every line in order.lines {
          if wanted.pins.get(line.item.id) is some(trusted) { order.shop.id == trusted }
        }
    }
}

pub fn Preferences.are_met_by(self, plan: Plan, today: Date) -> Bool {
  claim result == suits(plan, self, today)

  if @max_parcels is some(cap) and plan.parcels() > cap { return plan.orders.is_empty() }
  plan.orders.all(
    order => @is_in_time(order.shop, today)
      and order.lines.all(line => @pins_allow(line.item.id, order.shop.id))
  )
}

// Returns the position of the best plan that meets the preferences.
pub fn Preferences.choose(self, plans: [Plan], today: Date) -> Size? {
  claim (result is none) == every plan in plans { not suits(plan, self, today) }
  claim if result is some(chosen) { chosen < plans.size and suits(plans[chosen], self, today) }

  // No plan that would suit her gets more of the list, or as much of it for less.
  claim if result is some(chosen) {
    every plan in plans {
      if suits(plan, self, today) {
        plan.unavailable.size > plans[chosen].unavailable.size
          or (plan.unavailable.size == plans[chosen].unavailable.size
            and plan.total >= plans[chosen].total)
      }
    }
  }

  // Of those that tie with it, none has fewer parcels.
  claim if result is some(chosen) {
    every plan in plans {
      is_tied = plan.unavailable.size == plans[chosen].unavailable.size
        and plan.total == plans[chosen].total
      if suits(plan, self, today) and is_tied { plan.orders.size >= plans[chosen].orders.size }
    }
  }

  var best: Size? = none
  for at, plan in plans {
    if not @are_met_by(plan, today) { continue }
    if best is some(leader) and not plan.is_better_than(plans[leader]) { continue }
    best = at
  }

  best
}
