// The caps on parcels that she can choose from, and how the list would come out under each.
import ../rules/catalog { Catalog }
import ../rules/money { Money }
import ../rules/plan { Plan }
import ../rules/preferences { Parcels, Preferences }
import ./pool { Pool }

// How the list would come out under some cap on parcels.
pub data Rung { cap: Parcels?, total: Money, unavailable: Int }

pub spec fn describes(rung: Rung, plan: Plan) -> Bool {
  rung.total == plan.total and rung.unavailable == plan.unavailable.size
}

pub spec fn is_tighter(cap: Parcels?, other: Parcels?) -> Bool {
  cap is some(fewer) and if other is some(more) { fewer < more }
}

pub spec fn make_a_ladder(caps: [Parcels?], wanted: Preferences) -> Bool {
  caps.has(none) and caps.has(wanted.max_parcels) and every at, cap in caps {
    every above in 0..at { is_tighter(cap, caps[above]) }
  }
}

pub spec fn may_offer(cap: Parcels?, catalog: Catalog, wanted: Preferences) -> Bool {
  cap == wanted.max_parcels or if cap is some(most) { most >= catalog.placed.size }
}

pub spec fn has_as_rung(pool: Pool, rung: Rung, wanted: Preferences) -> Bool {
  any plan in pool.plans {
    pool.has_as_best(plan, Preferences { ..wanted, max_parcels: rung.cap })
      and describes(rung, plan)
  }
}

// A cap above what the uncapped plan uses would change nothing, and one below the number of placed
// orders can't be kept. So those are listed only if they're hers.
pub fn caps_to_offer(uncapped: Plan, wanted: Preferences) -> List<Parcels?> {
  claim make_a_ladder(result, wanted)
  claim every cap in result { may_offer(cap, uncapped.catalog, wanted) }

  (fewest, most) = (max(1, uncapped.catalog.placed.size), uncapped.parcels())
  var caps: List<Parcels?> = [none]
  if wanted.max_parcels is some(cap) and cap > most { caps.push(cap) }
  for cap in reverse fewest..=most {
    invariant caps.has(wanted.max_parcels) or (wanted.max_parcels is some(own) and own <= cap)

    caps.push(cap)
  }

  if wanted.max_parcels is some(cap) and cap < fewest { caps.push(cap) }
  caps
}

pub fn rung_for(pool: Pool, wanted: Preferences, cap: Parcels?) -> Rung {
  claim result.cap == cap and has_as_rung(pool, result, wanted)

  plan = pool.best(Preferences { ..wanted, max_parcels: cap })
  Rung { cap, total: plan.total, unavailable: plan.unavailable.size }
}

pub fn loosens(cap: Parcels?, wanted: Preferences) -> Bool {
  own = wanted.max_parcels else return false
  (cap else return true) > own
}
