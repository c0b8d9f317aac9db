// The answer: what it all comes to, what can't be had, a basket for each shop, and the orders that
// she has placed.
import ../advice/reasons { reason_for }
import ../advice/report { Report }
import ../advice/stretches { stretches }
import ../rules/catalog { Item }
import ../state/planner
import ../state/store
import ./basket { Basket, PlacedOrder }
import ./shop_name { PlacedName, ShopName, color_of }
import ./words { price, quantity }

pub view Baskets() {
  if planner.report is some(report) {
    <div class="answer" class.stale={planner.is_stale} tabindex="-1">
      <Summary report={report}/>
      if not report.plan.unavailable.is_empty() { <Unavailable report={report}/> }
      <NewOrders report={report}/>
    </div>
  } else {
    <p class="empty">"Comparing the shops…"</p>
  }
  <PlacedOrders/>
}

view NewOrders(report: Report) {
  live found = stretches(report.plan, report.wanted)

  // With no more columns than baskets, one or two spread out to fill the width.
  <div class="baskets" style.column-count="{max(1, report.plan.orders.size)}">
    for order in report.plan.orders key order.shop.id {
      <Basket
        order={order}
        report={report}
        stretches={@found.filter(it => it.shop == order.shop.id)}
      />
    }
  </div>
}

// These don't wait for a search, since none can change them.
view PlacedOrders() {
  placed = store.catalog.placed

  if placed.is_empty() { return }

  <section class="placed" tabindex="-1">
    <h2>"Placed"</h2>
    <p class="muted">
      "Cancelling an order plans its items again. It gives no stock back, since the shop may have sold it."
    </p>
    <div class="baskets" style.column-count="{placed.size}">
      for order in placed { <PlacedOrder order={order}/> }
    </div>
  </section>
}

view Summary(report: Report) {
  plan = report.plan

  <section class="summary paper">
    <h2>{headline(report)}</h2>
    if report.saving is some(saving) {
      <p class="saving"><b>"{price(saving)} less"</b>" {compared_with(report)}."</p>
    }
    if plan.total > 0 {
      <div class="shares" aria-hidden="true">
        for order in plan.catalog.placed {
          <div class="shop-placed" style.flex-grow="{order.total().units}"></div>
        }
        for order in plan.orders key order.shop.id {
          <div class="shop-{color_of(order.shop.id)}" style.flex-grow="{order.total.units}"></div>
        }
      </div>
      <ul class="legend">
        for order in plan.catalog.placed {
          <li><PlacedName order={order}/>" "<b class="amount">{price(order.total())}</b></li>
        }
        for order in plan.orders key order.shop.id {
          <li><ShopName shop={order.shop}/>" "<b class="amount">{price(order.total)}</b></li>
        }
      </ul>
    }
  </section>
}

// The other plan has the same placed orders, and keeps to her pins and her date, but not her cap.
fn compared_with(report: Report) -> Text {
  var kept_to = List<Text>()
  pins = report.wanted.pins.size
  if pins > 0 {
    kept_to.push(if pins == 1 { "your pin" } else { "your pins" })
  }

  if report.wanted.deadline is not none { kept_to.push("your date") }

  part = if report.plan.catalog.placed.is_empty() { "" } else { "on what's left to order " }
  terms = if kept_to.is_empty() {
    ""
  } else {
    ", in a plan that keeps to {kept_to.join(" and ")} too"
  }

  "{part}than buying each item wherever it's cheapest{terms}"
}

fn headline(report: Report) -> Text {
  plan = report.plan
  latest = plan.last_arrival(report.today) else return "Nothing can be ordered yet"
  listed = plan.catalog.items.size
  part = if plan.unavailable.is_empty() { "" } else { "{listed - plan.unavailable.size} of " }
  (items, parcels) =
    (listed.with_noun("item", "items"), plan.parcels().with_noun("parcel", "parcels"))
  "{part}{items} in {parcels}, here by {words.date(latest)}"
}

view Unavailable(report: Report) {
  <section class="unavailable paper">
    <h3>"{report.plan.unavailable.size.with_noun("item is", "items are")} unavailable"</h3>
    <ul>
      for item in report.plan.unavailable {
        <li><b>"{item.name}: "</b>"{why_not(item, report)}{part_ordered(item, report)}"</li>
      }
    </ul>
  </section>
}

fn part_ordered(item: Item, report: Report) -> Text {
  ordered = report.plan.catalog.ordered(item.id)
  if ordered == 0 { return "" }
  " ({quantity(ordered, item)} of {quantity(item.needed, item)} ordered)"
}

fn why_not(item: Item, report: Report) -> Text {
  left = report.plan.catalog.remainder(item)
  needed = if left == item.needed {
    quantity(left, item)
  } else {
    "{quantity(left, item)} still needed"
  }

  match reason_for(item, report.plan.catalog, report.wanted, report.today) {
    :no_offers => "no shop offers it yet"
    :low_stock(0) => "out of stock everywhere"
    :low_stock(units) => "only {quantity(units, item)} in stock, of {needed}"
    :pinned => "the shop it's pinned to hasn't enough"
    :too_late => "not enough can arrive by your date"
    :minimum => "its shop's minimum order is out of reach"
    :parcel_cap => "left out to keep to your parcel limit"
  }
}
