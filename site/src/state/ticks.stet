// The lines that she has unticked, in baskets that she's placing only some of. None of it is saved.
import ../rules/catalog { ShopId }
import ../rules/order { Line, LineId, Order }
import ./store

data Choice { basket: Order, left_out: List<LineId> = [] }

var choices = Map<ShopId, Choice>()

task drop_on_change {
  restart on store.catalog, store.wanted, store.project.kept, store.project.currency

  @choices.clear()
}

// Returns none if this basket has no tick boxes. A new day can change a basket while the list stays
// the same, and ticks don't carry over to the new one.
pub fn left_out(basket: Order) -> List<LineId>? {
  choice = try @choices.get(basket.shop.id)
  if choice.basket == basket { choice.left_out } else { none }
}

pub fn start(basket: Order) { @choices[basket.shop.id] = Choice { basket } }

pub fn stop(basket: Order) { _ = @choices.swap_remove(basket.shop.id) }

pub fn set(line: Line, is_ticked: Bool) {
  if edit @choices.get(line.offer.shop) is some(choice) {
    choice.left_out.retain(id => id != line.id())
    if not is_ticked { choice.left_out.push(line.id()) }
  }
}
