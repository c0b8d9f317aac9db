// What her preferences cost, which is the difference between two of a pool's best plans.
import ../rules/catalog { Item }
import ../rules/money { Money }
import ../rules/plan { Plan, lack_the_same }
import ../rules/preferences { Preference, Preferences, is_set, suits }
import ./pool { Pool, is_no_worse }

// Totals for different items can't be compared, so a preference that loses items costs those.
// Under a cap on parcels, it may gain others in their place.
pub type Cost = money(Money) | items(lost: List<Item>, gained: List<Item>)

// A preference is never said to save her money, or to gain items without losing any.
pub spec fn is_no_gain(price: Cost) -> Bool {
  match price {
    :money(extra) => extra >= 0
    :items(lost, _) => not lost.is_empty()
  }
}

// Nor is it said to lose her an item that she's getting, or to gain one that she isn't.
pub spec fn is_believable(price: Cost, shown: Plan) -> Bool {
  is_no_gain(price)
    and if price is :items(lost, gained) {
      (every item in lost { shown.unavailable.has(item) })
        and every item in gained { not shown.unavailable.has(item) }
    }
}

spec fn is_difference(price: Cost, shown: Plan, other: Plan) -> Bool {
  match price {
    :money(extra) => shown.unavailable == other.unavailable and other.total + extra == shown.total
    :items(lost, gained) => {
      lost == shown.unavailable.filter(item => not other.unavailable.has(item))
        and gained == other.unavailable.filter(item => not shown.unavailable.has(item))
    }
  }
}

pub spec fn prices_at(pool: Pool, price: Cost, shown: Plan, looser: Preferences) -> Bool {
  any other in pool.plans {
    pool.has_as_best(other, looser) and is_difference(price, shown, other)
  }
}

pub spec fn prices_alone_at(pool: Pool, price: Cost, single: Preferences) -> Bool {
  any plan in pool.plans {
    pool.has_as_best(plan, single) and prices_at(pool, price, plan, Preferences {})
  }
}

// Returns what dropping each preference would save.
pub fn costs_of_each(pool: Pool, shown: Plan, wanted: Preferences) -> Map<Preference, Cost> {
  proved require pool.plans.has(shown) and suits(shown, wanted, pool.today)
  claim every one: Preference { result.has(one) == is_set(wanted, one) }
  claim every one, price in result {
    is_believable(price, shown) and prices_at(pool, price, shown, wanted.without(one))
  }

  Map.of(wanted.each(), one => (one, cost_against(pool, shown, wanted.without(one))))
}

// Returns what each preference would cost if it were her only one.
pub fn costs_of_each_alone(pool: Pool, wanted: Preferences) -> Map<Preference, Cost> {
  claim every one: Preference { result.has(one) == is_set(wanted, one) }
  claim every one, price in result {
    is_no_gain(price) and prices_alone_at(pool, price, wanted.only(one))
  }

  Map.of(wanted.each(), one => (one, cost_alone(pool, wanted.only(one))))
}

// Compares the plan with the best under looser preferences.
pub fn cost_against(pool: Pool, shown: Plan, looser: Preferences) -> Cost {
  proved require pool.plans.has(shown) and suits(shown, looser, pool.today)
  claim is_believable(result, shown) and prices_at(pool, result, shown, looser)

  difference(shown, pool.best(looser))
}

fn cost_alone(pool: Pool, single: Preferences) -> Cost {
  claim is_no_gain(result) and prices_alone_at(pool, result, single)

  cost_against(pool, pool.best(single), Preferences {})
}

fn difference(chosen: Plan, without: Plan) -> Cost {
  proved require chosen.catalog == without.catalog and is_no_worse(without, chosen)
  claim is_believable(result, chosen)
  claim is_difference(result, chosen, without)

  lost = chosen.unavailable.filter(item => not without.lacks(item.id))
  gained = without.unavailable.filter(item => not chosen.lacks(item.id))
  if not lost.is_empty() { return :items(lost, gained) }
  proof lack_the_same(chosen, without)
  :money(chosen.total - without.total)
}
