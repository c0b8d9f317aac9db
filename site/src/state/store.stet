// The project, which is kept in the browser's storage, and every change that can be made to it.
import storage
import time { Date }
import extra/undo { History }
import ../advice/report { Report }
import ../example
import ../rules/catalog { Catalog, Item, ItemId, Shop, ShopId }
import ../rules/money { Currency }
import ../rules/order { Line, LineId, Order }
import ../rules/placed { OrderId }
import ../rules/preferences { Parcels }
import ../rules/project { Project }

var history = History<Project>.new(max_steps: 100)

// An undo would erase another tab's work, so its changes end the history here.
live saved = storage.slot("project", example_project(), on.outside_change: @history.clear())

pub live project = @saved.value
pub live catalog = @project.catalog
pub live wanted = @project.wanted
pub live is_unreadable = @saved.is_unreadable
pub live can_undo = @history.can_undo()
pub live can_redo = @history.can_redo()

fn example_project(currency: Currency = :usd) -> Project {
  Project(example.catalog(), currency: currency, is_example: true)
}

// A tab can miss another's save. So call this before a change, and before deciding to warn of one.
pub fn catch_up() { @saved.read_again() }

fn change<E>(make_change: pure fn(edit Project) fails E) fails E {
  catch_up()
  before = copy @saved.value
  @saved.change(make_change)
  if @saved.value != before { @history.record(before) }
}

pub fn undo() {
  catch_up()
  var earlier = copy @saved.value
  if @history.undo(edit earlier) { @saved.set(earlier) }
}

pub fn redo() {
  catch_up()
  var later = copy @saved.value
  if @history.redo(edit later) { @saved.set(later) }
}

pub fn replace_with(other: Project) { change(it => it = other) }

pub fn start_over() {
  replace_with(Project(Catalog(), currency: @project.currency))
}

pub fn load_example() { replace_with(example_project(currency: @project.currency)) }

pub fn keep_example() { change(it => it.is_example = false) }

pub fn set_currency(currency: Currency) { change(it => it.currency = currency) }

// If another tab has already done the same, this mustn't reverse it.
pub fn toggle_pin(item: ItemId, shop: ShopId) {
  looks_pinned = @wanted.pins.get(item) == shop
  change(it => if (it.wanted.pins.get(item) == shop) == looks_pinned { it.toggle_pin(item, shop) })
}

pub fn cap_parcels(cap: Parcels?) { change(it => it.cap_parcels(cap)) }

pub fn set_deadline(day: Date?) { change(it => it.set_deadline(day)) }

pub fn clear_preferences() { change(it => it.clear_preferences()) }

pub fn put_shop(shop: Shop) { change(it => it.put_shop(shop)) }

pub fn remove_shop(shop: ShopId) { change(it => it.remove_shop(shop)) }

pub fn put_item(item: Item) { change(it => it.put_item(item)) }

pub fn remove_item(item: ItemId) { change(it => it.remove_item(item)) }

pub fn add_rows(text: Str) { change(it => it.add_rows(text)) }

// Fails if the report isn't for the newest saved list, as when another tab has placed this order.
pub fn place(order: Order, report: Report, left_out: [LineId]) {
  id = new_id()
  change(it => it.place(order, report.plan, report.wanted, id, report.today, left_out: left_out))
}

pub fn cancel(order: OrderId) { change(it => it.cancel(order)) }

pub fn sell_out(line: Line) { change(it => it.sell_out(line)) }

// Ids are random so that two tabs can each add something.
pub fn new_id() -> Int { Random.below(1 << 48) }
