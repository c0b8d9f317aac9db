// Placing a basket without some of its lines.
import test_tabs { BrowserTab, css, open_blank_tab, open_tab, role, wait }
import ../fixtures { catalog_of, offer }
import ../pages { choose_cap, open_with, paste, read, set_currency, settle, total, use }
import ../rules/catalog { Item, Shop }

with test_tabs

const alder = Shop { id: 1, name: "Alder", shipping: 5.00, days: 2 }
const birch = Shop { id: 2, name: "Birch", shipping: 4.00, days: 5 }

const glue = "Glue, 1 at $6.00, from Alder"
const tape = "Tape, 1 at $3.00, from Alder"
const saw = "Saw, 1 at $25.00, from Alder"

// The plan is Glue, Tape and the Saw from Alder for 39.00, and Paint from Birch for 14.00.
fn open_two_baskets(first_shop: Shop = alder) -> BrowserTab {
  items = [
    Item { id: 1, name: "Glue", needed: 1, offers: [offer(1, 6.00), offer(2, 8.00)] },
    Item { id: 2, name: "Tape", needed: 1, offers: [offer(1, 3.00, stock: 4)] },
    Item { id: 3, name: "Saw", needed: 1, offers: [offer(1, 25.00, stock: 1)] },
    Item { id: 4, name: "Paint", needed: 1, offers: [offer(2, 10.00)] },
  ]
  open_with(catalog_of([first_shop, birch], items))
}

fn untick(tab: BrowserTab, lines: [Str]) {
  use(tab, ["Place only some: Alder"])
  use(tab, lines)
}

fn baskets(tab: BrowserTab) -> List<Text> { read(tab, ".basket :is(h3, .name, .total dd)") }
fn placed(tab: BrowserTab) -> List<Text> { read(tab, ".receipt :is(h3, .name, .total dd)") }
fn tick_boxes(tab: BrowserTab) -> Int { tab.count(css(".basket [type=checkbox]")) }

fn on_the_list(tab: BrowserTab, ending: Str) -> List<Text> {
  tab.click(role(:tab, "Shopping list"))
  found = read(tab, "main small").filter(text => text.ends_with(ending))
  tab.click(role(:tab, "Baskets"))
  found
}

test "only a basket of two or more lines can be placed in part" {
  tab = open_two_baskets()
  expect baskets(tab) == ["Alder", "Glue", "Tape", "Saw", "$39.00", "Birch", "Paint", "$14.00"]
  expect read(tab, ".checkout button") == ["Mark as placed", "Place only some", "Mark as placed"]
  expect tick_boxes(tab) == 0 and total(tab) == "$53.00"
}

test "a line that's left out goes to another shop, and placing is one step to undo" {
  tab = open_two_baskets()
  untick(tab, [glue])
  expect tab.is_visible("Mark as placed for $33.00") and total(tab) == "$53.00"
  expect read(tab, ".ticked") == ["2 of 3 lines: $28.00 of goods + $5.00 shipping"]
  use(tab, ["Mark as placed for $33.00: Alder"])
  expect placed(tab) == ["Alder", "Tape", "Saw", "$33.00"]
  expect on_the_list(tab, "in stock") == ["3 in stock", "0 in stock"]
  expect baskets(tab) == ["Birch", "Glue", "Paint", "$22.00"] and total(tab) == "$55.00"

  use(tab, ["Undo"])
  expect placed(tab).is_empty() and total(tab) == "$53.00" and tick_boxes(tab) == 0
  expect on_the_list(tab, "in stock") == ["4 in stock", "1 in stock"] and tab.is_disabled("Undo")
}

test "a line that's left out keeps its stock, and can come from the same shop" {
  tab = open_two_baskets()
  untick(tab, [tape])
  use(tab, ["Mark as placed for $36.00: Alder"])
  for _ in 0..2 {
    expect placed(tab) == ["Alder", "Glue", "Saw", "$36.00"]
    expect on_the_list(tab, "in stock") == ["4 in stock", "0 in stock"]
    expect baskets(tab) == ["Alder", "Tape", "$8.00", "Birch", "Paint", "$14.00"]
    expect total(tab) == "$58.00" and tab.has_text(css(".summary h2"), "4 items in 3 parcels")
    tab.reload()
    settle()
  }

  use(tab, ["Mark sold out: Tape at Alder"])
  expect read(tab, ".unavailable li") == ["Tape: out of stock everywhere"]
  expect total(tab) == "$50.00"
}

test "under a cap, a line that's left out may be flagged" {
  tab = open_two_baskets()
  choose_cap(tab, "At most 1")
  expect read(tab, ".unavailable b") == ["Paint:"] and total(tab) == "$39.00"
  untick(tab, [glue])
  use(tab, ["Mark as placed for $33.00: Alder"])
  expect read(tab, ".unavailable li") == [
    "Glue: left out to keep to your parcel limit",
    "Paint: left out to keep to your parcel limit",
  ]
  expect total(tab) == "$33.00"
}

test "with none ticked nothing can be placed, and with all ticked it's the whole basket" {
  tab = open_two_baskets()
  use(tab, ["Mark as placed: Alder"])
  whole = tab.stored(:local, "project") else panic("it was just stored")
  use(tab, ["Undo"])

  untick(tab, [glue, tape, saw])
  expect tab.is_disabled("Mark as placed: Alder") and tab.is_visible("Tick at least one line.")
  use(tab, [saw, glue, tape, "Mark as placed for $39.00: Alder"])
  expect placed(tab) == ["Alder", "Glue", "Tape", "Saw", "$39.00"] and total(tab) == "$53.00"
  expect without_order_id(tab.stored(:local, "project") else "") == without_order_id(whole)
}

fn without_order_id(saved: Str) -> Text {
  (before, some(after)) = saved.cut_text(`"placed":[{"id":`) else panic("nothing was placed")
  "{before}{after.cut(',').1 else panic("an order has more than an id")}"
}

test "another tab's change drops the ticks" {
  tab = open_two_baskets()
  untick(tab, [glue])
  expect tick_boxes(tab) == 3
  paste(open_tab("/"), "Tape,,Alder,3.50")
  expect tick_boxes(tab) == 0 and placed(tab).is_empty() and total(tab) == "$53.50"
  use(tab, ["Place only some: Alder"])
  expect [glue, "Tape, 1 at $3.50, from Alder", saw].all(line => tab.is_checked(line))
}

test "one of an item's two lines can be left out" {
  offers = [offer(1, 10.00, of: 4), offer(1, 3.00)]
  tab = open_with(catalog_of([alder], [Item { id: 1, name: "Glue", needed: 5, offers }]))
  expect baskets(tab) == ["Alder", "Glue", "Glue", "$18.00"]
  untick(tab, ["Glue, 1 at $3.00, from Alder"])
  use(tab, ["Mark as placed for $15.00: Alder"])
  expect read(tab, ".receipt small") == ["1 × pack of 4 at $10.00"]
  expect on_the_list(tab, "ordered") == ["Need 5 · 4 ordered"]
  expect baskets(tab) == ["Alder", "Glue", "$8.00"] and total(tab) == "$23.00"
}

test "the ticked lines pay for shipping if they miss the threshold" {
  tab = open_two_baskets(first_shop: Shop { ..alder, free_from: 31.00 })
  untick(tab, [tape])
  expect tab.is_visible("Mark as placed for $31.00")
  use(tab, [tape, glue, "Mark as placed for $33.00: Alder"])
  expect read(tab, ".receipt dd") == ["$28.00", "$5.00", "$33.00"]
}

test "the ticked lines can't be placed if they're under the minimum" {
  tab = open_two_baskets(first_shop: Shop { ..alder, minimum: 31.00 })
  untick(tab, [glue])
  expect tab.is_disabled("Mark as placed: Alder")
  expect read(tab, ".ticked") == ["The ticked lines are under this shop's minimum order of $31.00."]
  use(tab, [glue, tape, "Mark as placed for $36.00: Alder"])
  expect placed(tab) == ["Alder", "Glue", "Saw", "$36.00"]
}

test "ticking and backing out change no figure, nothing that's saved or copied, and no undo" {
  tab = open_two_baskets()
  figures = ":is(.grand-total, .summary, .preferences, .basket dl, .lines)"
  (before, saved) = (read(tab, figures), tab.stored(:local, "project"))
  tab.click("Copy the basket for Alder")
  text = tab.copied()

  untick(tab, [glue])
  use(tab, ["Copy the basket for Birch", "Copy the basket for Alder"])
  expect tab.copied() == text and read(tab, figures) == before
  expect tab.stored(:local, "project") == saved and tab.is_disabled("Undo")

  use(tab, ["Back to the whole basket: Alder"])
  expect tick_boxes(tab) == 0 and read(tab, figures) == before
  use(tab, ["Place only some: Alder"])
  expect tab.is_checked(glue)
  use(tab, [glue, "Back to the whole basket: Alder", "Mark as placed: Alder"])
  expect placed(tab) == ["Alder", "Glue", "Tape", "Saw", "$39.00"]
}

test "a change that leaves the basket as it was drops the ticks, and undoing it doesn't restore them" {
  tab = open_two_baskets()
  untick(tab, [glue])
  changer = if each(true, false) { tab } else { open_tab("/") }
  settle()
  expect tick_boxes(tab) == 3
  changer.click(
    each("Pin Paint to Birch", "Mark sold out: Paint at Birch", "Mark as placed: Birch")
  )
  if each(true, false) { changer.click("Undo") }
  settle()
  expect tick_boxes(tab) == 0 and baskets(tab)[..5] == ["Alder", "Glue", "Tape", "Saw", "$39.00"]
}

test "a reload or another currency drops the ticks" {
  tab = open_two_baskets()
  untick(tab, [glue])
  if each(true, false) { tab.reload() } else { set_currency(tab, "EUR") }
  settle()
  expect tick_boxes(tab) == 0 and tab.is_visible("Place only some")
}

test "ticks outlast a look at the list, and each basket has its own" {
  set_time_limit(120s)
  tab = open_tab("/")
  settle()
  use(tab, ["Place only some: Tiny Acres", "Static grass, 2 × 50 g at $7.95, from Tiny Acres"])
  use(tab, ["Place only some: The Paint Pot", "Hide this note"])
  tab.click(role(:tab, "Shopping list"))
  tab.click(role(:tab, "Baskets"))
  expect read(tab, ".ticked") == [
    "4 of 5 lines: $40.95 of goods + $4.95 shipping",
    "8 of 8 lines: $36.15 of goods + $0.00 shipping",
  ]
}

test "ticks don't carry over to a basket that a new day has changed" {
  tab = open_two_baskets(first_shop: Shop { ..alder, days: 1 })
  paste(tab, "Paint,,Alder,20")
  tab.type("Arrive by", "2027-03-06")
  settle()
  untick(tab, [glue])
  expect tick_boxes(tab) == 3
  wait(24h)
  expect baskets(tab) == ["Alder", "Glue", "Tape", "Saw", "Paint", "$59.00"]
  expect tick_boxes(tab) == 0
}

test "a tab that missed another's save can't place its ticked lines" {
  tab = open_two_baskets()
  untick(tab, [glue])
  newer = (tab.stored(:local, "project") else panic("it was just stored")).replace("3.00", "3.50")
  tab.store(:local, "project", newer, is_heard: false)
  use(tab, ["Mark as placed for $33.00: Alder"])
  expect tab.is_visible("That basket was out of date, so nothing was changed.")
  expect tab.stored(:local, "project") == newer and tick_boxes(tab) == 0
}

test "when two tabs have ticks on one basket, placing in one drops the other's" {
  first = open_two_baskets()
  second = open_tab("/")
  settle()
  untick(first, [glue])
  untick(second, [tape])
  second.click("Mark as placed for $36.00: Alder")
  expect tick_boxes(first) == 0 and first.is_disabled("Place only some: Alder")
  settle()
  expect placed(first) == ["Alder", "Glue", "Saw", "$36.00"]
}

test "it can all be done by keyboard, and a second Enter doesn't place what was left out" {
  tab = open_two_baskets()
  tab.press_in("Place only some: Alder", "enter")
  expect tab.is_focused(glue)
  tab.press_in("Back to the whole basket: Alder", "enter")
  expect tab.is_focused("Place only some: Alder")

  // Each line also has a pin, and "Mark sold out".
  for key in ["enter", "tab", "tab", "tab", "space"] { tab.press(key) }
  expect tab.is_focused(tape) and not tab.is_checked(tape)
  for _ in 0..5 { tab.press("tab") }
  for _ in 0..2 {
    tab.press("enter")
    settle()
    expect placed(tab) == ["Alder", "Glue", "Saw", "$36.00"]
  }
}

test "on a phone, a tap on a line's words unticks it" {
  set_time_limit(120s)
  tab = open_blank_tab()
  tab.add_touch_screen()
  tab.resize(360, 740)
  tab.visit("/")
  settle()
  tab.tap("Place only some: Tiny Acres")
  settle()
  tab.tap(css(".tick .name", text: "Static grass"))
  settle()
  expect not tab.overflows_horizontally(css("html"))
  tab.tap("Mark as placed for $45.90: Tiny Acres")
  settle()
  expect placed(tab)
    == ["Tiny Acres", "Pine trees", "Plaster cloth", "Foam board", "Balsa strips", "$45.90"]
}
