// How amounts, quantities and dates are written on the page.
import locale
import time { Date }
import ../rules/catalog { Item }
import ../rules/money { Money }
import ../rules/order { Line, Order }
import ../state/store

pub fn price(amount: Money) -> Text { locale.money(amount, store.project.currency.code) }

pub fn quantity(units: Int, item: Item) -> Text { in_unit(units, item.unit) }

fn in_unit(units: Int, unit: Str) -> Text { "{locale.number(units)} {unit}".trim() }

pub fn packs(line: Line) -> Text {
  packs_of(line.packs, line.offer.pack_size, line.item.unit, line.offer.price)
}

pub fn packs_of(number: Int, pack_size: Int, unit: Str, pack_price: Money) -> Text {
  (count, size, each) = (locale.number(number), in_unit(pack_size, unit), price(pack_price))
  if not unit.is_blank() { return "{count} × {size} at {each}" }
  if pack_size == 1 { "{count} at {each}" } else { "{count} × pack of {size} at {each}" }
}

pub fn order_text(order: Order) -> Text {
  lines = order.lines.map(line => "{line.item.name}: {packs(line)} = {price(line.cost())}")
  totals = "Shipping: {price(order.shipping)}\nTotal: {price(order.total)}"
  "{order.shop.name}\n{lines.join("\n")}\n{totals}"
}

pub fn date(day: Date) -> Text {
  "{locale.date(day, :short_weekday)}, {locale.date(day, :month_and_day)}"
}
