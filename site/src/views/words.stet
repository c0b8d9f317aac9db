// How amounts, quantities and dates are written on the page.
import locale
import time { Date }
import ../rules/catalog { Item }
import ../rules/money { Money }
import ../rules/order { Line, Order }
import ../state/store

pub fn price(amount: Money) -> Text { locale.money(amount, store.project.currency.code) }

pub fn quantity(units: Int, item: Item) -> Text { "{locale.number(units)} {item.unit}".trim() }

pub fn packs(line: Line) -> Text {
  (count, size) = (locale.number(line.packs), quantity(line.offer.pack_size, line.item))
  each = price(line.offer.price)
  if not line.item.unit.is_blank() { return "{count} × {size} at {each}" }
  if line.offer.pack_size == 1 { "{count} at {each}" } else { "{count} × pack of {size} at {each}" }
}

pub fn order_text(order: Order) -> Text {
  lines = order.lines.map(line => "{line.item.name}: {packs(line)} = {price(line.cost())}")
  totals = "Shipping: {price(order.shipping)}\nTotal: {price(order.total)}"
  "{order.shop.name}\n{lines.join("\n")}\n{totals}"
}

pub fn arrival(today: Date, days: Int) -> Text {
  day = today.plus_days(days) else panic("delivery takes a year at most")
  "{locale.date(day, :short_weekday)}, {locale.date(day, :month_and_day)}"
}
