// One shop's order, drawn as a receipt, before and after it's placed.
import icons { Icon }
import widgets/toasts
import ../advice/report { Report }
import ../advice/stretches { Aim, Stretch }
import ../rules/catalog { Shop }
import ../rules/money { Money }
import ../rules/order { Line, LineId, Order }
import ../rules/placed { Placed }
import ../rules/plan { Plan }
import ../state/planner
import ../state/store
import ../state/ticks
import ./pin_button { PinButton }
import ./shop_name { color_of }
import ./words { price, quantity }

pub view Basket(order: Order, report: Report, stretches: [Stretch]) {
  left_out = ticks.left_out(order)

  <article class="basket shop-{color_of(order.shop.id)}" aria-label={order.shop.name}>
    <header>
      <hgroup>
        <h3>{order.shop.name}</h3>
        <p>"Arrives {words.date(order.shop.arrival(report.today))}"</p>
      </hgroup>
      <CopyButton order={order}/>
    </header>
    <Threshold order={order}/>
    for aim in Aim.all {
      <Stretches aim={aim} found={stretches.filter(it => it.aim == aim)}/>
    }
    <ul class="lines">
      for line in order.lines key (line.item.id, line.position) {
        <BasketLine
          line={line}
          shop={order.shop}
          plan={report.plan}
          is_ticked={left_out.map(ids => not ids.has(line.id()))}
        />
      }
    </ul>
    <Sums goods={order.goods} shipping={order.shipping} total={order.total}/>
    <div class="checkout">
      if left_out is some(ids) {
        <PlaceTicked order={order} report={report} left_out={ids}/>
      } else {
        <button
          aria-label="Mark as placed: {order.shop.name}"
          disabled={planner.is_stale}
          on.click={place(order, report, [])}
        >
          <Icon name={icons.check}/>"Mark as placed"
        </button>
      }
      if order.lines.size > 1 {
        <TicksButton order={order} is_on={left_out is not none}/>
      }
    </div>
  </article>
}

view PlaceTicked(order: Order, report: Report, left_out: [LineId]) {
  ticked = order.without(left_out)
  cost = ticked.map(it => " for {price(it.total)}") else ""

  <p class="ticked" class.danger={ticked is none} role="status">
    if ticked is some(part) {
      "{part.lines.size} of {order.lines.size} lines: "
      "{price(part.goods)} of goods + {price(part.shipping)} shipping"
    } else if left_out.size == order.lines.size {
      "Tick at least one line."
    } else {
      "The ticked lines are under this shop's minimum order of {price(order.shop.minimum)}."
    }
  </p>
  <button
    aria-label="Mark as placed{cost}: {order.shop.name}"
    disabled={planner.is_stale or ticked is none}
    on.click={place(order, report, left_out)}
  >
    <Icon name={icons.check}/>"Mark as placed{cost}"
  </button>
}

// It's one button both ways, so that it keeps the focus when she backs out.
view TicksButton(order: Order, is_on: Bool) {
  label = if is_on { "Back to the whole basket" } else { "Place only some" }

  fn toggle() {
    if is_on { return ticks.stop(order) }
    ticks.start(order)
    Window.focus(tick_id(order.lines[0]))
  }

  <button
    class="ghost small"
    aria-label="{label}: {order.shop.name}"
    disabled={planner.is_stale}
    on.click={toggle()}
  >
    {label}
  </button>
}

fn tick_id(line: Line) -> HtmlName { "tick-{line.item.id}-{line.position}" }

// The Placed section is often off the screen, so this says where the basket went.
fn place(order: Order, report: Report, left_out: [LineId]) {
  planner.place(order, report, left_out) catch _ { return say_out_of_date() }
  toasts.show("Moved the order from {order.shop.name} to Placed.", kind: :success)
}

fn say_out_of_date() {
  toasts.show("That basket was out of date, so nothing was changed.", kind: :error)
}

pub view PlacedOrder(order: Placed) {
  <article class="receipt shop-placed" aria-label="Placed with {order.shop}">
    <header>
      <hgroup>
        <h3>{order.shop}</h3>
        <p>"Placed {words.date(order.placed_on)}"</p>
        <p>"Arrives {words.date(order.arrives_on)}"</p>
      </hgroup>
    </header>
    if store.wanted.deadline is some(day) and order.arrives_on > day {
      <span class="badge warning">"Arrives after your date"</span>
    }
    <ul class="lines">
      for at, line in order.lines key at {
        <li>
          <div>
            <span class="name">{line.name}</span>
            <small>{words.packs_of(line.packs, line.pack_size, line.unit, line.price)}</small>
          </div>
          <span class="amount">{price(line.cost())}</span>
        </li>
      }
    </ul>
    <Sums goods={order.goods()} shipping={order.shipping} total={order.total()}/>
    <button
      class="cancel ghost danger"
      aria-label="Cancel order from {order.shop}"
      on.click={store.cancel(order.id)}
    >
      "Cancel order"
    </button>
  </article>
}

view Sums(goods: Money, shipping: Money, total: Money) {
  <dl>
    <div><dt>"Goods"</dt><dd class="amount">{price(goods)}</dd></div>
    <div>
      <dt>"Shipping"</dt>
      <dd class="amount">
        if shipping == 0 { "Free" } else { {price(shipping)} }
      </dd>
    </div>
    <div class="total"><dt>"Total"</dt><dd class="amount">{price(total)}</dd></div>
  </dl>
}

view CopyButton(order: Order) {
  action copy_order() {
    skip if running

    if await Clipboard.write(words.order_text(order)) {
      toasts.show("Copied the basket for {order.shop.name}.", kind: :success)
    } else {
      toasts.show("This browser wouldn't copy it.", kind: :error)
    }
  }

  <button
    class="copy ghost small"
    aria-label="Copy the basket for {order.shop.name}"
    disabled={planner.is_stale}
    on.click={copy_order()}
  >
    <Icon name={icons.clipboard}/>"Copy"
  </button>
}

// `is_ticked` is none if the line has no tick box.
view BasketLine(line: Line, shop: Shop, plan: Plan, is_ticked: Bool?) {
  <li class.left-out={is_ticked == false}>
    <PinButton item={line.item} shop={shop}/>
    if is_ticked is some(is_checked) {
      <label class="tick">
        <input
          type="checkbox"
          id={tick_id(line)}
          aria-label="{line.item.name}, {words.packs(line)}, from {shop.name}"
          checked={is_checked}
          on.change={ticks.set(line, checked)}
        />
        <NameAndPacks line={line} plan={plan}/>
      </label>
    } else {
      <NameAndPacks line={line} plan={plan}/>
    }
    <div class="cost-and-stock">
      <span class="amount">{price(line.cost())}</span>
      <button
        class="sold-out link"
        aria-label="Mark sold out: {line.item.name} at {shop.name}"
        data-tip="Set this offer's stock to 0"
        disabled={planner.is_stale}
        on.click={store.sell_out(line) catch _ { say_out_of_date() }}
      >
        "Mark sold out"
      </button>
    </div>
  </li>
}

view NameAndPacks(line: Line, plan: Plan) {
  <div>
    <span class="name">{line.item.name}</span>
    <small>"{words.packs(line)}{remark(line, plan)}"</small>
  </div>
}

fn remark(line: Line, plan: Plan) -> Text {
  (item, units) = (line.item, plan.catalog.ordered(line.item.id) + plan.units_of(line.item.id))
  if units > line.units() { return " · {quantity(units, item)} in all" }
  if units > item.needed { " · {quantity(units - item.needed, item)} spare" } else { "" }
}

view Threshold(order: Order) {
  threshold = order.shop.free_from else return

  if order.shop.shipping == 0 or threshold == 0 { return }

  <div class="threshold">
    <div class="track" aria-hidden="true">
      <div style.width="{min(100, order.goods.units * 100 / threshold.units)}%"></div>
    </div>
    <small>
      match order.short_of_free() {
        some(gap) => "{price(gap)} short of free shipping at {price(threshold)}"
        none => "Ships free, having reached {price(threshold)}"
      }
    </small>
  </div>
}

view Stretches(aim: Aim, found: [Stretch]) {
  if found.is_empty() { return }

  <div class="stretches">
    <h4>
      <Icon name={icons.lightbulb}/>
      match aim {
        :free_shipping => "To earn free shipping"
        :minimum => "To reach the minimum order"
        :both => "To reach the minimum order and free shipping"
      }
    </h4>
    <ul>
      for stretch in found key stretch.item.id {
        <li><b>"{stretch.item.name} "</b>{describe(stretch)}</li>
      }
    </ul>
  </div>
}

fn describe(stretch: Stretch) -> Text {
  extra = price(stretch.extra)
  match stretch.tactic {
    :spare_packs(count) => "{count.with_noun("extra pack", "extra packs")}, for {extra} more"
    :bigger_pack => "a bigger pack, for {extra} more"
    :other_packs => "a different mix of packs, for {extra} more"
    :moved_from(shop) => "{extra} more than at {shop}"
  }
}
