# Split Shopping Basket

This web page decides which shop should supply each item on a long shopping list. It counts pack
sizes, stock, shipping and minimum orders, and it notices when a bigger pack, an extra one or a
dearer shop earns free shipping and lowers the total. It has no server, and your list stays in your
browser.

To start it, run this in the project's folder, and open the address that it prints:

    stet run --watch

It's written in Stet, whose pages are experimental, and it has only been tried in Chromium.

## Splitting a list

The page opens on an example of forty supplies from six made-up shops. Press **Start my own list**.
Then, under **Shops**, add these two:

| Name  | Shipping charge | Free shipping from | Days to arrive |
|-------|-----------------|--------------------|----------------|
| Alder | 5.00            | 20.00              | 3              |
| Birch | 4.00            |                    | 3              |

Under **Shopping list**, you can add each item by hand, or press **Paste rows** and add these:

    Item,Needed,Shop,Price,Pack size
    Saw,1,Alder,16.00
    Glue,1,Alder,4.00
    Glue,1,Birch,3.10
    Screws,25,Birch,1.50,10

**Baskets** now has an order for each shop, ready to copy, and they come to **$28.50**:

| Shop  | Basket                    | Goods  | Shipping | Total  |
|-------|---------------------------|--------|----------|--------|
| Alder | The Saw and the Glue      | $20.00 | Free     | $20.00 |
| Birch | Three packs of ten Screws | $4.50  | $4.00    | $8.50  |

The Glue costs $0.90 more at Alder, but it earns free shipping there. So the plan is $4.10 less than
buying each item wherever it's cheapest.

From here you can pin an item to a shop that you trust, cap the number of parcels, or set a date.
Those are your *preferences*, and the page shows what each one costs. As you check out at each shop,
press **Mark as placed** on its basket, and the rest is planned around what you've ordered.

## What's proved, and what's only tested

These are proved of every plan that the page shows:

- Counting placed orders, each item is bought in at least the quantity needed, or is flagged as
  unavailable. No more of a flagged item is bought, and a fully ordered one is never flagged.
- Every new line is an offer that you entered, at its price, and each shop gets one new order at
  most.
- No new order exceeds the stock that's left, or is under its shop's minimum by itself.
- A shop's shipping charge is dropped just when that basket's own goods reach the shop's threshold.
- Each basket's total is exact to the cent. So are the amounts placed and still to order, and their
  sum.
- New orders keep to your pins and your date, and to what the placed orders leave of your cap.

Proved code works out the totals and the shipping. The search only proposes what to buy, so the
other rules are checked on every search, and what's proved is that check. A proposal becomes a plan
just when it keeps to the offers, quantities, stock and minimums, and the plan then has exactly its
lines. That the search's proposals pass is only tested. One that broke a preference would be passed
over, and one that broke another rule would stop the search with a panic.

The page runs several searches, and puts their plans on a shortlist. In this README, the *best* plan
is the one on that shortlist that gets the most items, and then costs least. It's proved that the
plan that's shown is the best that keeps to your preferences, apart from any that are passed over
for [the kept baskets](#the-kept-baskets). **Which plans get on the shortlist is only tested,** so a
better one may exist. The tests draw these kinds of list:

- On small lists, the plan matches what slow, separate models find. They have up to six items and
  six shops with needs of up to six, or up to five items and three shops with needs of up to 40, and
  may have orders placed. With the smaller needs, so do each cost, each cap's figure and the plan
  after lines are left out.
- With up to forty items, twelve shops and numbers of any size, the search keeps the rules. Without
  a cap, it gets every item that an allowed shop has in unlimited stock, at a price above zero.
- With nine to twelve shops that have no minimums, a cap leaves out as few items as trying every set
  of shops does.
- During a checkout on which no plans tie, each cost is what dropping that preference really
  changes.

In the rules below, a point that begins with **Proved** is proved too. The rest are at most tested,
and so is all that the page draws, along with its forms, files, undo and use in two tabs.

## Your list

- Quantities are whole numbers up to a million, and amounts go up to 100,000. Stock counts packs.
- Thresholds and minimums count goods only, and reaching one exactly is enough. There's no tax.
- The menu sets the currency. That changes the sign on every amount, placed orders included, and
  converts nothing.
- Saving an item or a shop as it already is, pasting rows that say nothing new, or typing the same
  date again is no change, even if an item's offers come in another order. It alters no basket and
  no figure, and isn't a step to undo.
- **Proved:** An item or a shop that's saved is on the list as it was given, less any offers from
  unknown shops. An item's offers are in the order given, unless it was there already and nothing
  changes.
- **Proved:** Every offer's shop exists, and so do every pin's item and shop. No two shops share an
  id, and no two items or placed orders do.
- **Proved:** Saving or pasting changes none of your preferences, and setting one changes no other.
  Removing an item or a shop takes off just its own pins.

## Pasting rows

Each line is a row for one offer, and tabs, commas or semicolons separate its cells. Blank lines are
skipped, and so is a row of these headings, in this order. A row can leave off the columns at its
end.

| Column    | What it holds               | What a blank means                                        |
|-----------|-----------------------------|-----------------------------------------------------------|
| Item      | The item's name             | The row is refused.                                       |
| Needed    | The quantity that you need  | The quantity stays as it is. A new item has to give one.  |
| Shop      | One of your shops           | If the price is blank too, the row has no offer.          |
| Price     | The price of one pack       | If the shop is blank too, the row has no offer.           |
| Pack size | How much is in a pack       | The pack size is 1.                                       |
| Stock     | How many packs there are    | An offer keeps its stock, even 0. A new one has no limit. |
| Unit      | What the item is counted in | An item keeps its unit. A new one is counted in pieces.   |

- **One bad row stops them all,** and the page names its line.
- Items and shops are matched by name, ignoring case and surrounding spaces, and a name that fits
  more than one is refused. **So "10 mΩ" and "10 MΩ" paste as one item.** Give such items names that
  differ in some other way.
- A row replaces that shop's offer of the same pack size. If you've typed in several of that size, a
  row with a stock replaces them all, and one without gives them all its price. A stock of
  "unlimited", in any case, lifts a limit.
- The rows of one paste have to agree on an item's quantity, and on the price and stock of each
  shop's pack size. If two don't, the page names both lines. A repeat is fine, a blank disagrees
  with nothing, and a later paste still updates the list.
- A new item takes its unit from its first row. Units are matched as names are, and aren't
  converted. A row in another unit than its item's is refused, even if it has no offer. "Pieces"
  fits an item that has no unit, but "pcs" doesn't. To change a unit, use the item's own form.
- A price may have the sign of the list's currency, or none. "$" fits any kind of dollar, and CHF
  has no sign. Any other sign is refused, and so is one among the digits, as in `4€50`.
- Where commas separate the cells, write numbers without them. `Glue, 10, Alder, 4,50` is refused,
  but `Glue,10,Alder,4,50` means 4.00 for a pack of 50. If semicolons separate the cells and a cell
  has a comma, a sound paste may be refused, so use tabs for those.
- **A quoted cell can't hold a line break,** so a quote that opens a cell has to close on the same
  line. An inch mark can be inside a name, but as a whole cell it has to be written `""""`.
- **Proved:** A refused paste leaves the list as it was. A row can only change an item if its name
  matches that one and no other, and if any unit that it gives matches too. No row changes a listed
  item's unit, or even its spelling, and a row that gives no stock changes no stock. Splitting the
  text and matching the words are only tested, so it isn't proved that every row is added.

## The plan

- Getting more of the list comes before price, and price comes before fewer parcels. So an order is
  padded to a shop's minimum if that's the only way to get an item.
- An item may be split between shops and pack sizes. If there isn't enough of it, none is bought,
  and the page says why it's unavailable.
- A basket says what it has added for free shipping or for a minimum. You can do without all those
  extras at once, and still have what you need. If several baskets are padded with one item, its
  spare packs are named first where it's dearest.
- New orders are taken to be placed today, and delivery is in calendar days.
- The saving above the baskets compares the plan with buying each item wherever it's cheapest. That
  other plan keeps to your pins and your date, and the page names those, but it ignores your cap.
  With an order placed, the saving is on what's left to order, and the page says so.
- **Proved:** The plan is no worse than that other plan, if that keeps to your cap. A saving is the
  difference from it, for the same items, and is above zero. Finding where each item is cheapest is
  only tested.
- **Proved:** An item is never blamed on a pin or a date that you haven't set, and "only 4 in stock"
  is the sum of what its offers have.

The search's effort is limited, so it may miss the very cheapest, and the page says "Cheapest
found".

- On a small list, of up to 10 items and 60 offers, it tries every split, for up to about a second
  in all. That can run out near that size, if needs run to thousands, or if the shops' thresholds
  add up to almost exactly the cost of the goods. The list is then searched as a long one, which can
  take a few seconds more.
- On a long list, it tries only some ways to split a large quantity, so it can miss a split that
  would earn free shipping or meet a minimum. It tries only some mixes of padding too, so it can
  overshoot one.
- With over eight shops, it doesn't price every set of them. Under a cap it may then leave out more
  items than it had to, if a shop's minimum is out of reach, or if there are over sixteen shops or
  forty items.
- A list of forty items takes from a tenth of a second to about a second, and 300 items from 20
  shops take 3 to 7 seconds. Each preference adds up to two searches, so forty pins take over a
  second. The old figures are dimmed until the search is done.

## Preferences and their costs

- An item that a pin or the date rules out is flagged. A parcel that arrives on the date itself is
  in time.
- If a cap has to leave items out, it leaves out as few as it can. There's no way to say which
  matter most.
- A date only counts 0.4 seconds after it's typed, and until then the old baskets can be copied or
  placed.
- On a phone, the baskets come before the preferences, and a **Preferences** button stays on the
  screen.
- **Proved:** Each preference has a cost, which is the difference from the best plan without just
  that one. "All together" is the difference from the best plan with none, so the costs needn't add
  up to it.
- **Proved:** A cost "on its own" compares the best plan with only that preference and the best with
  none. It's hidden just when the two costs are the same, as they always are if it's your only
  preference.
- **Proved:** A cost in money is exact to the cent, is never negative, and compares two plans that
  get the same items. If their items differ, the cost is just those that the preference loses and
  those that it gains.
- A cost in items reads like "Loses 1 item, gains 1". Point at it or tab to it, to see their names.
- **Proved:** Each cap that's listed shows the best plan under it, so a tighter cap never shows a
  better result. "No limit" is always listed, and so is your own cap, with the figures of the plan
  that's shown. No other cap is below the number of placed orders.
- Under a cap, two plans can leave out different items, and tie in their number and in the total. A
  cost may then be measured against one, though dropping the preference gives the other. So dropping
  one that says "No extra cost" can swap items, but gets no more of them and saves nothing.

## Placing orders

**Mark as placed** moves a basket to **Placed**, with its shop, lines, prices, shipping, total and
two dates. It stays just so until you cancel it, undo it or replace the whole list. **Mark sold
out** is for a basket's line that the shop no longer has. Both wait for the search, and the page
never tells a shop anything.

- Placed units count toward an item's need, and only the remainder is planned. A fully ordered item
  is bought again only as padding, for a minimum or free shipping.
- The total, the headline and each cap's figures include placed orders, even one for an item that
  you've since removed. Costs and the saving compare plans with the same placed orders.
- Each placed order is a parcel, and another order from the same shop is a new one. Once placed
  orders reach your cap, nothing more is ordered.
- Pins and the date bind only new orders. A placed order that's due later says "Arrives after your
  date".
- **Cancel order** removes a placed order without asking first, and its items are planned again. It
  gives no stock back, since the shop may have sold it.
- Placing, cancelling and marking a line sold out are each one step to undo, stock included. A stock
  that you enter later is taken as it stands.
- **Proved:** A basket is placed just when it was planned for the list, the placed orders and the
  preferences as they now are, so two tabs can't place the same one twice. Otherwise nothing
  changes. That it's also refused on a later day is only tested.
- **Proved:** A placed order has its basket's shop, and just the lines that weren't left out, with
  their packs and prices. Its shipping and total are those of these lines alone, and it's due the
  shop's delivery time after its own date. Only its packs count as ordered, and only they come off a
  limited stock.
- **Proved:** "Mark sold out" sets that offer's stock to 0, and changes or moves no other offer.
- **Proved:** Saving, removing, pasting, setting a preference, marking a line sold out and placing
  another basket change no placed order. Cancelling removes just that one, and changes no stock.
- **Proved:** Saving an item is refused just when it was ordered in another unit, even "mL" for
  "ml".
- **Proved:** A plan only counts as "Everything is ordered" if placed orders cover every item's
  need, so that none is flagged. It also needs no basket to be left, but that isn't proved.
- **Proved:** An item that a paste adds starts with nothing ordered, even if it has a removed one's
  name. So does one from the form, but that isn't proved, and rests on its random id being new.

### The kept baskets

When you place a basket, the others are *kept*. They only give way to a better plan that has all of
their items, since otherwise a cap could trade an item that you've half paid for to get a cheaper
one.

- So placing a whole basket doesn't raise the total or lose an item. There's one exception. Under a
  cap with over eight shops, the search may now find room for an item that it had missed, and the
  total can then rise.
- A better plan that gives up a kept basket's item is passed over. It isn't shown, and a tighter
  cap's figure leaves it out, so choosing that cap can do better than it showed.
- Such a plan does count for each preference's costs, and for a looser cap, since those changes plan
  afresh. So under a cap, even a pin that's in no plan's way can lose items and gain others.
- **Proved:** The plan is no worse than the kept baskets, if they still keep to your preferences.
  Recording and restoring them is only tested.
- **Proved:** Saving, removing, pasting, setting a preference, marking a line sold out and
  cancelling give up the kept baskets just when they alter the list, the placed orders or the
  preferences.

### Placing only some lines

**Place only some,** on a basket of two or more lines, puts a tick box on each. **Mark as placed**
then shows what you'll pay, and places the ticked lines as an ordinary order, each with all of its
packs.

- **Proved:** The ticked lines can be placed just when there's at least one, and they reach the
  shop's minimum. With every line ticked, it's the same as placing the basket. The tick boxes
  themselves are only tested.
- If they can't be placed, the basket says why. If the shop took the order anyway, lower its minimum
  under **Shops** first.
- What you left out is planned again, from any shop, even this one, and that may raise the total.
  Under a cap it's what you left out that's flagged, even if giving up a kept basket would cost less
  or flag fewer items.
- An item that's split between a line you left out and another basket is planned again as a whole.
  If that basket is under its minimum without it, all of the rest is planned afresh.
- Ticking changes neither the plan, nor its figures, nor what **Copy** gives. Several baskets can
  have ticks at once, and they outlast a look at another screen.
- Ticks aren't saved, and aren't steps to undo. A reload drops them, and so does any change to the
  list, its currency, the preferences or the placed orders, in any tab. At midnight, a basket only
  loses them if it changes.

## Saving and undoing

- Your list is saved in the browser, with its preferences and placed orders, and the menu saves it
  to a file. A list that an earlier version saved still opens.
- The last 100 changes can be undone, until you reload or another tab makes a change.
- Escape or a reload discards an open form, and a browser that's killed can lose its last minute of
  saves.
- A saved list that has an offer from an unknown shop, or a pin on an unknown item or shop, opens
  without that offer or pin, and doesn't say so. One is refused if two shops, items or placed orders
  share an id, or if an item isn't in the unit that it was ordered in.
- **Proved:** Those checks change nothing in a sound list. That its text reads back is only tested.
- A list that can't be read gives way to the example, with a notice. After the next change it's only
  in the browser's storage, under "project.unread". Only editing a list by hand is known to damage
  one.

## The code

    stet test       # runs the tests
    stet prove      # proves the claims
    stet release    # writes the site to site/dist

In site/src, `rules/` has the types and their claims, `search/` proposes plans, and `advice/`
chooses one, prices the preferences and explains the result. None of those has any state. `state/`
has the saved project, the search that runs in a worker and the ticks, and `views/` draws them.

Tests get their values from `fixtures.tests` and `drawn.tests`, and their steps from `pages.tests`
and `advice/checkout.tests`. The three slow models in `search/` are `brute_force.tests`,
`shop_by_shop.tests` and `offer_by_offer.tests`. Keep them apart from the code that they check, and
from each other.

The page uses Stet's look, data table, undo, icons, file button, dialogs, menus, tabs, toasts,
tooltips and shortcuts. It leaves out two parts that might have fitted. The data table's editable
grid holds one value in a cell, and here a cell has several offers. The combobox isn't needed, since
an item's form has a row for every shop.
