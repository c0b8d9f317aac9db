import test_tabs { BrowserTab, css, role }
import time
import ../drawn { small_problem }
import ../fixtures { catalog_of, january, offer }
import ../pages {
  choose_cap, open_pasted, open_with, pin, place_only, read, settle, total, use, usual_shops,
  workshop,
}
import ../rules/catalog { Item, Shop }
import ../rules/money { Money }
import ../rules/preferences { Preferences }
import ../search/brute_force
import ../search/outcomes { Outcome }

with test_tabs

test "each cap shows its total, and the cap of one parcel loses the wire" {
  tab = open_with(workshop())
  expect read(tab, ".grand-total strong, .grand-total p")
    == ["$29.50", "$26.50 of goods + $3.00 shipping"]
  expect read(tab, ".ladder .title") == ["No limit", "At most 2", "At most 1"]
  expect read(tab, ".ladder .outcome") == ["$29.50", "$29.50", "1 missing $20.50"]

  choose_cap(tab, "At most 1")
  expect read(tab, ".basket h3") == ["Alder"]
  expect read(tab, ".ladder :checked + .title") == ["At most 1"]
  expect tab.attribute(css(".parcels .badge"), "data-tip") == "Wire"
  expect read(tab, ".parcels .cost") == ["Loses 1 item"] and tab.is_visible("Without 1 item")
  expect read(tab, ".unavailable li") == ["Wire: left out to keep to your parcel limit"]
}

test "a deadline rules out the slow shop, until it's cleared" {
  tab = open_with(workshop())
  for (day, cost) in [("2027-03-10", "No extra cost"), ("2027-03-09", "Loses 1 item")] {
    tab.type("Arrive by", day)
    settle()
    expect read(tab, ".deadline .cost") == [cost]
  }

  expect read(tab, ".unavailable li") == ["Wire: not enough can arrive by your date"]
  tab.click("Clear the date")
  settle()
  expect read(tab, ".cost, .unavailable").is_empty() and tab.value("Arrive by") == ""
}

test "clearing all preferences clears the pins, the cap and the date" {
  tab = open_with(workshop())
  tab.click("Pin Glue to Alder")
  choose_cap(tab, "At most 1")
  tab.type("Arrive by", "2027-03-09")
  settle()

  // The cap and the date each rule out the wire, so dropping just one gains nothing.
  expect read(tab, ".cost") == ["No extra cost", "No extra cost", "No extra cost", "Loses 1 item"]
  expect read(tab, ".alone") == ["On its own: Loses 1 item", "On its own: Loses 1 item"]
  tab.click("Clear all preferences")
  settle()
  expect read(tab, ".cost").is_empty() and total(tab) == "$29.50"
}

test "a date in the past is pointed out" {
  tab = open_with(workshop())
  tab.type("Arrive by", "2027-02-28")
  settle()
  expect tab.is_visible("That day has passed.") and tab.is_visible("4 items are unavailable")
}

test "a pin from a basket outlasts a reload, and figures are marked while they're out of date" {
  tab = open_with(workshop())
  tab.click("Pin Screws to Alder")
  expect tab.is_visible(css(".answer.stale"))
  tab.reload()
  settle()
  expect read(tab, ".pins .cost") == ["No extra cost"] and tab.count(css(".stale")) == 0
  tab.click("Unpin Screws")
  expect tab.attribute("Pin Screws to Alder", "aria-pressed") == "false"
}

test "the keyboard can find out which items a preference loses" {
  tab = open_with(workshop())
  tab.type("Arrive by", "2027-03-09")
  settle()
  tab.focus(css(".ladder :checked"))
  tab.press("tab")
  settle()
  expect read(tab, "[role=tooltip]") == ["Wire"]
}

const alder = Shop { id: 1, name: "Alder", shipping: 0, days: 2 }
const birch = Shop { id: 2, name: "Birch", shipping: 0, days: 9 }

test "two pins to one shop each show the shipping that they bring on their own" {
  glue = Item { id: 1, name: "Glue", needed: 1, offers: [offer(1, 5.00), offer(2, 5.00)] }
  tape = Item { id: 2, name: "Tape", needed: 1, offers: [offer(1, 3.00), offer(2, 3.00)] }
  tab = open_with(catalog_of([alder, Shop { ..birch, shipping: 9.00 }], [glue, tape]))
  tab.click(role(:tab, "Shopping list"))
  tab.click("Pin Glue to Birch")
  tab.click("Pin Tape to Birch")
  settle()
  expect total(tab) == "$17.00"
  expect read(tab, ".pins .badge")
    == ["No extra cost", "On its own: +$9.00", "No extra cost", "On its own: +$9.00"]
  expect read(tab, ".together .badge") == ["+$9.00"]

  tab.click("Unpin Tape")
  settle()
  expect read(tab, ".preferences .badge") == ["+$9.00"]
}

// One parcel could bring either item, and the date rules out the cheaper.
fn open_saw_or_glue() -> BrowserTab {
  saw = Item { id: 1, name: "Saw", needed: 1, offers: [offer(1, 30.00)] }
  glue = Item { id: 2, name: "Glue", needed: 1, offers: [offer(2, 20.00)] }
  tab = open_with(catalog_of([alder, birch], [saw, glue]))
  choose_cap(tab, "At most 1")
  tab.type("Arrive by", "2027-03-06")
  settle()
  tab
}

test "a date that changes which item is left out says what it gains, too" {
  tab = open_saw_or_glue()
  expect read(tab, ".lines .name, .grand-total strong") == ["$30.00", "Saw"]
  expect read(tab, ".deadline .badge") == ["Loses 1 item, gains 1", "On its own: Loses 1 item"]
  expect read(tab, ".parcels .badge") == ["No extra cost", "On its own: Loses 1 item"]
  expect read(tab, ".together .badge") == ["Loses 1 item"]
  expect tab.attribute(css(".together .badge"), "data-tip") == "Glue"
}

test "the keyboard and the mouse can both find what's lost and gained, and lost on its own" {
  tab = open_saw_or_glue()
  tab.focus(css(".ladder :checked"))
  for (keys, tip) in [
    ("shift+tab", "Saw"),
    ("tab tab", "Loses Glue. Gains Saw."),
    ("tab", "Glue"),
  ] {
    for key in keys.words() { tab.press(key) }
    settle()
    expect read(tab, "[role=tooltip]") == [tip]
  }

  tab.hover(css(".deadline .cost .badge"))
  settle()
  expect read(tab, "[role=tooltip]") == ["Loses Glue. Gains Saw."]
}

// Returns what a badge may say of the difference. There's a choice only where purchases tie.
fn fair_words(tighter: [Outcome], looser: [Outcome]) -> List<Text> {
  tighter.flat_map(one => looser.map(other => {
    lost = one.left_out.count(id => not other.left_out.has(id))
    gained = other.left_out.count(id => not one.left_out.has(id))
    if gained > 0 {
      return "Loses {lost.with_noun("item", "items")}, gains {gained}"
    }

    if lost > 0 { return "Loses {lost.with_noun("item", "items")}" }
    if one.cents == other.cents { return "No extra cost" }
    "+${Money.units(one.cents - other.cents)}"
  }))
}

test "each preference shows what dropping it saves, and what it costs on its own" (seed: u32) {
  set_time_limit(240s)
  catalog = small_problem(seed).0
  pins = catalog.items[1..].map(it => Preferences {
    pins: Map.of([it], _ => (it.id, it.offers[0].shop)),
  })

  wanted = Preferences {
    pins: Map.of(catalog.items[1..], it => (it.id, it.offers[0].shop)),
    max_parcels: 1 + Int(seed) % 2,
    deadline: january(4),
  }

  // The model orders on January 1, and the page on March 1.
  in_march = Preferences { ..wanted, deadline: time.Date.of(2027, 3, 4) }
  tab = open_with(catalog, wanted: in_march)

  (with_all, with_none) =
    (brute_force.best(catalog, wanted), brute_force.best(catalog, Preferences {}))
  for (place, alone) in [
    (".pins .entry:nth-of-type(1)", pins[0]),
    (".pins .entry:nth-of-type(2)", pins[1]),
    (".parcels", Preferences { max_parcels: wanted.max_parcels }),
    (".deadline", Preferences { deadline: wanted.deadline }),
  ] {
    badges = read(tab, "{place} .badge")
    with_others = brute_force.best(catalog, wanted.without(alone.each()[0]))
    expect fair_words(with_all, with_others).has(badges[0])
    on_its_own = badges[badges.size - 1].replace("On its own: ", "")
    expect fair_words(brute_force.best(catalog, alone), with_none).has(on_its_own)
  }
}

test "after placing under a cap, a pin or a date costs what dropping it changes" {
  set_time_limit(120s)
  rows = "Saw,1,Alder,25\nGlue,1,Alder,6\nTape,1,Alder,3\nPaint,1,Birch,10\nPaint,1,Cedar,2"
  tab = open_pasted(usual_shops, rows)
  (place, drop) = each((".pins", "Unpin Paint"), (".deadline", "Clear the date"))
  if place == ".pins" { pin(tab, "Paint", "Birch") } else { tab.type("Arrive by", "2027-03-06") }

  settle()
  choose_cap(tab, "At most 2")
  place_only(tab, "Saw", "Alder")
  plan = ".unavailable b, .basket :is(h3, .name)"
  for _ in 0..2 {
    expect read(tab, plan) == ["Glue:", "Tape:", "Birch", "Paint"] and total(tab) == "$44.00"
    expect read(tab, "{place} .badge") == ["Loses 2 items, gains 1", "On its own: +$8.00"]
    expect tab.attribute(css("{place} .cost .badge"), "data-tip")
      == "Loses Glue and Tape. Gains Paint."
    tab.reload()
    settle()
  }

  use(tab, [drop])
  expect read(tab, plan) == ["Paint:", "Alder", "Glue", "Tape"] and total(tab) == "$44.00"
}
