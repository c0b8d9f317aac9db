// The total, and each preference beside what it costs.
import icons { Icon }
import locale
import ../advice/costs { Cost }
import ../rules/catalog { Item }
import ../rules/preferences { Preference }
import ../state/planner
import ../state/store
import ./parcel_ladder { ParcelLadder }
import ./shop_name { ShopName }
import ./words { price }

pub view Total() {
  plan = planner.report?.plan else return

  <section class="grand-total" class.stale={planner.is_stale} role="status">
    <span>
      if planner.is_stale { "Searching…" } else { "Cheapest found" }
    </span>
    <strong class="amount">{price(plan.total)}</strong>
    <p>"{price(plan.goods())} of goods + {price(plan.shipping())} shipping"</p>
    if not plan.catalog.placed.is_empty() {
      <div class="progress">
        <p>"{price(plan.catalog.paid())} placed"</p>
        <p>"{price(plan.still_to_order())} still to order"</p>
        if plan.is_all_ordered() {
          <p class="done"><Icon name={icons.check}/>"Everything is ordered"</p>
        }
      </div>
    }
    if not plan.unavailable.is_empty() {
      <p class="without">"Without {plan.unavailable.size.with_noun("item", "items")}"</p>
    }
  </section>
}

pub view PreferencePanel() {
  <section id="preferences" class="preferences paper" tabindex="-1">
    <h2>"Your preferences"</h2>
    <div class="parcels">
      <header>
        <h3><Icon name={icons.package}/>"Parcels"</h3><CostOf preference={:parcel_cap}/>
      </header>
      <ParcelLadder/>
    </div>
    <Deadline/>
    <Pins/>
    if store.wanted.each().size > 1 {
      <header class="together">
        <h3>"All together"</h3>
        <Costs cost={planner.report?.cost_of_all}/>
        <ClearButton label="Clear all preferences" on.clear={store.clear_preferences()}/>
      </header>
    }
  </section>
}

view Deadline() {
  var typed = store.wanted.deadline

  task follow_saved_date {
    restart on store.wanted.deadline

    @typed = store.wanted.deadline
  }

  // A date changes at each key, through years such as 0002, so this waits for a pause.
  action save_soon() {
    restart if running

    await sleep(400ms)
    store.set_deadline(@typed)
  }

  <div class="deadline">
    <header>
      <h3><Icon name={icons.calendar}/>"Arrive by"</h3><CostOf preference={:deadline}/>
    </header>
    <div class="entry">
      <input type="date" aria-label="Arrive by" value={edit @typed} on.input={save_soon()}/>
      if store.wanted.deadline is not none {
        <ClearButton label="Clear the date" on.clear={store.set_deadline(none)}/>
      }
    </div>
    if store.wanted.deadline is some(day) and day < planner.today {
      <small class="danger">"That day has passed."</small>
    } else {
      <small class="muted">"If you place the orders today."</small>
    }
  </div>
}

view Pins() {
  <div class="pins">
    <h3><Icon name={icons.pin}/>"Pinned items"</h3>
    if store.wanted.pins.size == 0 {
      <small class="muted">
        "Press a pin in a basket or in your list, to get that item only from a shop you trust."
      </small>
    }
    for item_id, shop_id in store.wanted.pins {
      item = store.catalog.item(item_id) else continue
      shop = store.catalog.shop(shop_id) else continue
      <div class="entry">
        <p>{item.name}<small class="muted"><ShopName shop={shop}/></small></p>
        <CostOf preference={:pin(item.id)}/>
        <ClearButton label="Unpin {item.name}" on.clear={store.toggle_pin(item.id, shop.id)}/>
      </div>
    }
  </div>
}

view CostOf(preference: Preference) {
  <Costs
    cost={planner.report?.costs.get(preference)}
    alone={planner.report?.cost_alone(preference)}
  />
}

view Costs(cost: Cost?, alone: Cost? = none) {
  known = cost else return

  <span class="cost" class.stale={planner.is_stale}><CostBadge cost={known}/></span>
  if alone is some(own) {
    <span class="alone" class.stale={planner.is_stale}>
      <CostBadge cost={own} label="On its own: "/>
    </span>
  }
}

view CostBadge(cost: Cost, label: Str = "") {
  match cost {
    :money(extra) if extra == 0 => <span class="badge success">"{label}No extra cost"</span>
    :money(extra) => <span class="badge warning">"{label}+{price(extra)}"</span>
    :items(lost, gained) => <span
      class="badge danger"
      tabindex="0"
      data-tip={name_items(lost, gained)}
    >
      "{label}Loses {lost.size.with_noun("item", "items")}"
      if not gained.is_empty() { ", gains {gained.size}" }
    </span>
  }
}

fn name_items(lost: [Item], gained: [Item]) -> Text {
  losses = locale.list(lost.map(item => item.name))
  if gained.is_empty() { return losses }
  "Loses {losses}. Gains {locale.list(gained.map(item => item.name))}."
}

view ClearButton(label: Str, on.clear) {
  <button class="ghost icon small" aria-label={label} data-tip={label} on.click={on.clear()}>
    <Icon name={icons.x}/>
  </button>
}
