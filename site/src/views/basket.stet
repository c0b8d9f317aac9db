// One shop's order, drawn as a receipt, before and after it's placed.
import icons { Icon }
import widgets/toasts
import ../advice/report { Report }
import ../advice/stretches { Aim, Stretch, stretches }
import ../rules/catalog { Shop }
import ../rules/money { Money }
import ../rules/order { Line, Order }
import ../rules/placed { Placed }
import ../rules/plan { Plan }
import ../state/planner
import ../state/store
import ./pin_button { PinButton }
import ./shop_name { color_of }
import ./words { price, quantity }

pub view Basket(order: Order, report: Report) {
  found = stretches(order, report.plan, report.wanted)

  <article class="basket shop-{color_of(order.shop.id)}" aria-label={order.shop.name}>
    <header>
      <hgroup>
        <h3>{order.shop.name}</h3>
        <p>"Arrives {words.date(order.shop.arrival(report.today))}"</p>
      </hgroup>
      <CopyButton order={order}/>
    </header>
    <Threshold order={order}/>
    for aim in Aim.all {
      <Stretches aim={aim} found={found.filter(it => it.aim == aim)}/>
    }
    <ul class="lines">
      for line in order.lines key (line.item.id, line.position) {
        <BasketLine line={line} shop={order.shop} plan={report.plan}/>
      }
    </ul>
    <Sums goods={order.goods} shipping={order.shipping} total={order.total}/>
    <PlaceButton order={order} report={report}/>
  </article>
}

view PlaceButton(order: Order, report: Report) {
  // The Placed section is often off the screen, so this says where the basket went.
  fn place() {
    planner.place(order, report) catch _ { return say_out_of_date() }
    toasts.show("Moved the order from {order.shop.name} to Placed.", kind: :success)
  }

  <button
    class="checkout"
    aria-label="Mark as placed: {order.shop.name}"
    disabled={planner.is_stale}
    on.click={place()}
  >
    <Icon name={icons.check}/>"Mark as placed"
  </button>
}

fn say_out_of_date() {
  toasts.show("That basket was out of date, so nothing was changed.", kind: :error)
}

pub view PlacedOrder(order: Placed) {
  <article class="receipt shop-placed" aria-label="Placed with {order.shop}">
    <header>
      <hgroup>
        <h3>{order.shop}</h3>
        <p>"Placed {words.date(order.placed_on)}"</p>
        <p>"Arrives {words.date(order.arrives_on)}"</p>
      </hgroup>
    </header>
    if store.wanted.deadline is some(day) and order.arrives_on > day {
      <span class="badge warning">"Arrives after your date"</span>
    }
    <ul class="lines">
      for at, line in order.lines key at {
        <li>
          <div>
            <span class="name">{line.name}</span>
            <small>{words.packs_of(line.packs, line.pack_size, line.unit, line.price)}</small>
          </div>
          <span class="amount">{price(line.cost())}</span>
        </li>
      }
    </ul>
    <Sums goods={order.goods()} shipping={order.shipping} total={order.total()}/>
    <button
      class="checkout ghost danger"
      aria-label="Cancel order from {order.shop}"
      on.click={store.cancel(order.id)}
    >
      "Cancel order"
    </button>
  </article>
}

view Sums(goods: Money, shipping: Money, total: Money) {
  <dl>
    <div><dt>"Goods"</dt><dd class="amount">{price(goods)}</dd></div>
    <div>
      <dt>"Shipping"</dt>
      <dd class="amount">
        if shipping == 0 { "Free" } else { {price(shipping)} }
      </dd>
    </div>
    <div class="total"><dt>"Total"</dt><dd class="amount">{price(total)}</dd></div>
  </dl>
}

view CopyButton(order: Order) {
  action copy_order() {
    skip if running

    if await Clipboard.write(words.order_text(order)) {
      toasts.show("Copied the basket for {order.shop.name}.", kind: :success)
    } else {
      toasts.show("This browser wouldn't copy it.", kind: :error)
    }
  }

  <button
    class="copy ghost small"
    aria-label="Copy the basket for {order.shop.name}"
    disabled={planner.is_stale}
    on.click={copy_order()}
  >
    <Icon name={icons.clipboard}/>"Copy"
  </button>
}

view BasketLine(line: Line, shop: Shop, plan: Plan) {
  <li>
    <PinButton item={line.item} shop={shop}/>
    <div>
      <span class="name">{line.item.name}</span>
      <small>"{words.packs(line)}{remark(line, plan)}"</small>
    </div>
    <div class="cost-and-stock">
      <span class="amount">{price(line.cost())}</span>
      <button
        class="sold-out link"
        aria-label="Mark sold out: {line.item.name} at {shop.name}"
        data-tip="Set this offer's stock to 0"
        disabled={planner.is_stale}
        on.click={store.sell_out(line) catch _ { say_out_of_date() }}
      >
        "Mark sold out"
      </button>
    </div>
  </li>
}

fn remark(line: Line, plan: Plan) -> Text {
  (item, units) = (line.item, plan.catalog.ordered(line.item.id) + plan.units_of(line.item.id))
  if units > line.units() { return " · {quantity(units, item)} in all" }
  if units > item.needed { " · {quantity(units - item.needed, item)} spare" } else { "" }
}

view Threshold(order: Order) {
  threshold = order.shop.free_from else return

  if order.shop.shipping == 0 or threshold == 0 { return }

  <div class="threshold">
    <div class="track" aria-hidden="true">
      <div style.width="{min(100, order.goods.units * 100 / threshold.units)}%"></div>
    </div>
    <small>
      match order.short_of_free() {
        some(gap) => "{price(gap)} short of free shipping at {price(threshold)}"
        none => "Ships free, having reached {price(threshold)}"
      }
    </small>
  </div>
}

view Stretches(aim: Aim, found: [Stretch]) {
  if found.is_empty() { return }

  <div class="stretches">
    <h4>
      <Icon name={icons.lightbulb}/>
      match aim {
        :free_shipping => "To earn free shipping"
        :minimum => "To reach the minimum order"
        :both => "To reach the minimum order and free shipping"
      }
    </h4>
    <ul>
      for stretch in found key stretch.item.id {
        <li><b>"{stretch.item.name} "</b>{describe(stretch)}</li>
      }
    </ul>
  </div>
}

fn describe(stretch: Stretch) -> Text {
  extra = price(stretch.extra)
  match stretch.tactic {
    :spare_packs(count) => "{count.with_noun("extra pack", "extra packs")}, for {extra} more"
    :bigger_pack => "a bigger pack, for {extra} more"
    :other_packs => "a different mix of packs, for {extra} more"
    :moved_from(shop) => "{extra} more than at {shop}"
  }
}
