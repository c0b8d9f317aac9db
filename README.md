# Split Shopping Basket

A web page that decides which shop should supply each item on a long list. It counts pack sizes,
stock, shipping, minimum orders and free shipping, and it notices when a bigger pack, an extra one
or a dearer shop lowers the total. It has no server, and your list stays in your browser.

It's written in Stet, whose pages are experimental. It has only been tried in Chromium.

    stet run --watch    # serves it
    stet test           # runs the tests
    stet prove          # proves the claims
    stet release        # writes the site to site/dist

## Using it

It opens on an example, of forty supplies from six made-up shops. Press **Start my own list**, and:

1. Under **Shops**, enter each shop's shipping terms.
2. Under **Shopping list**, add each item with its offers, or paste rows from a spreadsheet.
3. **Baskets** has an order for each shop, ready to copy, and says why anything is unavailable.
4. Pin items to a shop, cap the parcels or set a date. Each of those shows what it costs you, and also
   what it would cost on its own, if that's different.
5. As you check out at each shop, press **Mark as placed** on its basket, or **Mark sold out** on a line
   that the shop no longer has. If you go ahead without some lines, press **Place only some** first. The
   rest is planned around what you've ordered.

When you paste, a row ends at the end of its line, so **a quoted cell can't hold a line break.** If a quote
opens a cell and doesn't close it on that line, the paste is refused, naming the line. An inch mark can be
inside a name, but as a whole cell it has to be written `""""`.

An item's pasted rows share one unit, and units aren't converted. A new item takes its unit from its first
row, where a blank means pieces. In any later row, a blank means the item's own unit. Units are matched as
names are, ignoring case and surrounding spaces. A row in any other unit is refused, even if it has no
offer, and then nothing is added. To change a unit, use the item's own form.

A row replaces that shop's offer of the same pack size. A blank or missing stock keeps that offer's stock,
even 0, and for a new offer it means unlimited. The word "unlimited", in any case, lifts a limit.

The rows of one paste have to agree. A row is refused, naming both lines, if it gives a different quantity
needed than an earlier row for that item, or a different price or stock than an earlier row for that item,
shop and pack size. A repeat is fine, a blank quantity or stock disagrees with nothing, and a later paste
still updates the list. **Names ignore case, so "10 mΩ" and "10 MΩ" paste as one item.** Give such items
names that differ in some other way.

A price is refused if its sign isn't that of the list's currency, and nothing is converted. "$" fits any
kind of dollar, and a price with no sign fits any list. Prices in CHF take no sign.

A row is also refused if its name fits more than one of your items or shops, or if its price has a sign
among its digits, as in `4€50`. Where commas separate the cells, write numbers without them.
`Glue, 10, Alder, 4,50` is refused, but `Glue,10,Alder,4,50` means 4.00 for a pack of 50.
If semicolons separate the cells and a cell has a comma, a sound paste may be refused. Use tabs for those.

Above the baskets, the saving compares the plan with buying each item wherever it's cheapest. That other plan
keeps to your pins and your date too, and the page names those that you've set. It ignores your cap. With an
order placed, the saving is on what's left to order, and the page says so.

On a phone, the baskets come before the preferences, and a **Preferences** button stays on the screen.

The last 100 changes can be undone until you reload. The menu saves the list to a file, and sets the
currency, which converts nothing.

### Placed orders

A placed order moves to **Placed**, with its shop, lines, prices, shipping, total and two dates. It stays
just so until you cancel it, undo it or replace the whole list, and it's saved with the list. A basket
that's out of date can't be placed, so two tabs can't place the same one twice.

- Placed units count toward an item's need, and only the remainder is planned. If that can't be had in
  full, none of it is bought, and the item is flagged. A fully ordered item is bought again only as
  padding, for a minimum or free shipping.
- Placing takes its packs off any limited stock, and **Mark sold out** sets an offer's stock to 0. A stock
  that you enter later is taken as it stands.
- Another order from the same shop is a new parcel, and has to meet the minimum and earn free shipping by
  itself.
- Placing a whole basket, with nothing else changed, doesn't raise the total or lose an item. The other
  baskets are saved, and only give way to a better plan that has all of their items. **The search puts one
  limit on this:** under a cap with over eight shops, it may now find room for an item that it had missed,
  and the total can then rise by getting more of the list. After any other change, the rest is planned afresh.
- Saving an item or a shop as it already is, pasting rows that say nothing new, or typing the same date again
  is no change. It alters no basket and no figure, and isn't a step to undo.
- A new item starts with nothing ordered, even if it has a removed one's name. The unit of an item that's
  in a placed order can't be changed.
- Placed orders count toward the parcel cap, and once they reach it nothing more is ordered. No cap below
  their number is offered, unless it's already yours.
- Pins and the date bind only new orders. A placed order that's due later says "Arrives after your date".
- The total, the headline and each cap's figures include placed orders. A preference's costs, and the
  saving, compare plans with the same placed orders.
- A preference's cost compares the plan that's shown with the one that you'd get by dropping it. Dropping it
  plans the rest afresh, so under a cap even a pin that's in no plan's way can lose items and gain others.
- **Cancel order** removes a placed order, and its items are planned again. It gives no stock back, since
  the shop may have sold it. Placing, cancelling and **Mark sold out** are each one step to undo, stock
  included.

### Placing only some lines

**Place only some,** on a basket of two or more lines, puts a tick box on each. **Mark as placed** then shows
what you'll pay, and places just the ticked lines, each with all of its packs. The result is an ordinary
placed order, and one step to undo. With every line ticked, it's the same as placing the basket.

- The ticked lines have to earn free shipping by themselves. They can't be placed if there are none, or if
  they're under the shop's minimum order, and the basket says why.
- Only the ticked lines count as ordered and come off the stock. What you left out is planned again, from
  any shop, even this one. That may raise the total, or leave an item flagged under a parcel cap.
- The other baskets are still saved, and only give way to a better plan that has all of their items. So
  under a cap it's what you left out that's flagged, even if giving up another basket would cost less or
  flag fewer items.
- An item that's split between a line you left out and another basket is planned again as a whole. If that
  basket is under its minimum without it, all of the rest is planned afresh.
- Ticking changes nothing else: not the plan, its figures or what **Copy** gives. Ticks aren't saved, and
  aren't steps to undo. A reload drops them, and so does any change to the list, its currency, the
  preferences or the placed orders, in any tab.

## The rules, and what's proved

These are proved of every plan, as claims on the types `Order`, `Plan` and `Report`:

- Counting placed orders, each item is bought in at least the quantity needed, or is flagged as
  unavailable. No more of a flagged item is bought, and a fully ordered one is never flagged.
- No new order exceeds the stock that's left, or is under its shop's minimum by itself.
- Every new line is an offer that you entered, at its price, and each shop gets one new order at most.
- Each basket's total, and the total of them all with the placed orders, is exact to the cent. So are the
  amounts placed and still to order.
- A shop's shipping charge is dropped just when that basket's goods reach the shop's threshold.
- New orders keep to your pins and your date, and to what the placed orders leave of your cap on parcels.
- A plan only counts as "Everything is ordered" if placed orders cover every item's need.

The totals and the shipping are worked out by proved code. The other rules are checked on every
search, since the search only proposes what to buy. What's proved is that check:

- A proposal becomes a plan just when it keeps to the offers, quantities, stock and minimums. The plan
  then has exactly the lines proposed, and flags just the items that they don't buy and that aren't
  fully ordered.

That the search's proposals pass the check is only tested. One that broke a preference would be passed
over, and one that broke another rule would stop the search with a panic.

The page runs several searches, and keeps their plans on a shortlist. Below, the "best" plan is the one on
that shortlist that gets the most items, and then costs least. **Which plans get on the shortlist is only
tested,** so a better one may exist. After you place a basket, and until your next change, a better plan is
passed over if it gives up another basket's item. It isn't shown, and a tighter cap's figure leaves it out, so
that cap can look worse than it is. It does count for each preference's costs, and for a looser cap.

These are proved of how the plan is chosen, and of the figures beside it:

- The plan that's shown is the best that keeps to your preferences.
- Each preference that you've set has a cost, which is the difference from the best plan without it. "All
  together" is the difference from the best plan with none.
- Its cost "on its own" compares the best plan with only that preference and the best with none. It's
  hidden just when the two costs are the same, as they always are if it's your only one.
- A cost in money is exact to the cent, is never negative, and compares two plans that get the same items.
  If their items differ, the cost names just those that the preference loses and those that it gains.
- Each cap on parcels shows the best plan under it, so a tighter cap never shows a better result. "No limit"
  is always listed. So is your own cap, with the figures of the plan that's shown. No other is below the
  number of placed orders.
- The plan is no worse than buying what's left to order where each item is cheapest, within your pins and
  your date, if that keeps to your cap. A saving is the difference from that plan, for the same items, and
  is above zero. Finding where each item is cheapest within those is only tested, as are the saving's words.
- After you place a basket, the plan is no worse than keeping the other baskets, if they still keep to your
  preferences. Saving and restoring those baskets is only tested. So is the rule that placing a whole
  basket loses no item and doesn't raise the total.
- An item is never blamed on a pin or a date that you haven't set, and "only 4 in stock" is the sum of
  what its offers have.

These are proved of your list:

- Every offer's shop exists, and so do every pin's item and shop. No two shops share an id, and no two
  items or placed orders do. An item is in the unit that it was ordered in. A saved list is checked for
  those as it's read, and that check changes nothing in a sound one.
- An item or a shop that's saved is on the list as it was given, less any offers from unknown shops, and
  apart from the order of its offers. Reading it from the form is only tested.
- Saving an item or a shop, or pasting, changes none of your preferences. Removing an item or a shop
  takes off just its own pins, and leaves your cap and your date. Setting one preference changes no other.
- A pasted row can only change an item if its name matches that one and no other. Splitting a paste into
  rows is only tested, so it isn't proved that every row is added.
- Once an item is on the list, no pasted row changes its unit, or even how that's spelled.
- A pasted row that gives a unit can only add or change an item whose unit matches it.
- A pasted row that gives no stock changes no offer's stock. What a row does when it gives one is only tested.
- A paste that's refused leaves the list as it was. That the page then saves nothing is only tested.

These are proved of placed orders:

- A placed order has its basket's shop, and just the lines that weren't left out, with their packs and prices.
  Its shipping and total are those of these lines alone, and it's due the shop's delivery time after its own
  date. Placing takes just its packs off each limited stock.
- A line that's left out is never counted as ordered, and its stock is untouched. With none left out, the
  order has the basket's own lines, shipping and total.
- Part of a basket can be placed just when it has at least one line, and reaches the shop's minimum. The tick
  boxes that choose those lines, and the total on the button, are only tested.
- A basket is placed just when it was planned for the list, the placed orders and the preferences as they
  now are. Otherwise nothing changes. That it's also refused on a later day is only tested.
- Saving or removing an item or a shop, pasting, setting a preference, "Mark sold out" and placing
  another basket change no placed order. Cancelling removes just that one, and changes no stock.
- Saving, removing, pasting, setting a preference, "Mark sold out" and cancelling give up the saved baskets
  just when they alter the list, the placed orders or the preferences. That saving or pasting what's already
  there alters none of those is only tested.
- "Mark sold out" sets that offer's stock to 0, and changes no other offer.
- Saving an item is refused just when it was ordered in another unit.
- An item that a paste adds starts with nothing ordered. For an item from the form that isn't proved, and
  rests on its random id being new.

## What's only tested

A search that proposed nothing would keep those rules. So that the plan is a *good* one is only
tested, as is the rest of this list.

- **The search,** on five kinds of generated list:
  - With three items, three shops and small stocks, it matches trying every possible purchase.
  - With up to six items and six shops, needs of up to six and mostly unlimited stock, it matches trying
    every order at each shop. On both kinds, so do each preference's two costs, the items that it loses
    and gains, "All together" and each cap's figures.
  - With up to five items and three shops, needs of up to 40, limited stock and tied prices, it matches
    the true cheapest, which a separate model works out.
  - With up to forty items, twelve shops and numbers of any size, it keeps the rules. Without a cap, it
    gets every item that an allowed shop has in unlimited stock, at a price above zero.
  - With nine to twelve shops that have no minimums, a cap leaves out as few items as trying every set of
    shops does.
- **The search with orders placed,** in the same ways on the first four kinds of list. On the first two, no
  basket is all padding. On the first three, placing the baskets in a drawn order changes neither the total
  nor the items, and on one hard list of 60 items the total never rises.
- **The search after lines are left out.** On the first two kinds of list, it matches the best plan that has
  the other baskets' items. On lists of twenty shops under a cap, it keeps those items, and flags none that
  a basket's shop sells.
- **The costs during a checkout.** On drawn lists of seven items under a cap, where no plans tie, each cost
  and each looser cap's figure is what making that change really gives, after each basket or part of one.
- **The explanations:** which reason is given for an unavailable item, what was added for free shipping
  or for a minimum, that you can do without all the extras at once, and when a saving is shown.
- **The rest of pasting:** how the text is split into rows and cells and read as numbers, which names, units and
  signs match, which rows disagree or are otherwise refused, and that the others are added.
- **Saving:** that a list's text reads back, including one that the first version wrote.
- **The page:** that it shows the plan's figures and today's dates, and its forms, files, tick boxes, undo,
  use in two tabs and layout on a phone.

The search's effort is limited, so on a real list it may miss the very cheapest, and the page says
"Cheapest found".

- **On a small list,** of up to 10 items and 60 offers, it tries every split, for up to about a second in
  all. That can run out if the shops' thresholds add up to almost exactly the cost of the goods, if needs
  run to thousands, or near that size. The list is then searched as a long one, which can take a few
  seconds more. In a trial on 8,000 lists of up to five items and three shops, with needs of up to 40, it
  never missed. On 3,000 more that were made to be hard, a search twenty times as long did better on 3, by
  under 0.1%.
- **On a long list,** it tries only some ways to split a large quantity, so it can miss a split that would
  earn free shipping or meet a minimum. It tries only some mixes of padding too, so it can overshoot one.
- **With over eight shops,** it doesn't price every set of them. Under a parcel cap it may then leave out
  more items than it had to, if a shop's minimum is out of reach, or if there are over sixteen shops or
  forty items.

In Chromium on one machine, a change to the example took a tenth of a second, hard lists of its size
took up to about a second, and 300 items from 20 shops took 3 to 7 seconds. Each preference adds up to two
searches, so pinning all forty of the example's items takes over a second. The search runs in a worker,
and the old figures are dimmed until it's done.

## Where the brief was silent

- Getting more of the list comes before price, and price comes before fewer parcels. So an order is
  padded to a shop's minimum if that's the only way to get an item, and its basket says so.
- If a parcel cap has to leave items out, it leaves out as few as it can, and then takes the cheapest
  plan. There's no way to say which items matter most.
- On a small list, a cheaper plan is worth a slower search, up to about a second. The limits that are given
  above, including those under a cap, are accepted.
- An item may be split between shops and pack sizes. If there isn't enough of it, none is bought.
- You can do without all that the baskets call extra, at once, and still have what you need. If several are
  padded with one item, its spare packs are named first where it's dearest.
- Pins and the date are never bent. An item that they rule out is flagged.
- A preference costs what you'd save by dropping just that one, so the costs needn't add up to "All
  together". With two or more set, each is also priced on its own, against having none, and that's shown
  if the amount or the items differ.
- Under a cap, two plans can leave out different items, and tie in their number and in the total. A cost may
  then be measured against one, though dropping the preference gives the other. So dropping one that says "No
  extra cost" can swap items, but gets no more of them and saves nothing.
- If a preference loses items, that's shown in place of an amount. If it gains others, it says "Loses 1
  item, gains 1". Point at that badge or tab to it, to see their names.
- New orders are taken to be placed today, delivery is in calendar days, and the date itself is in time.
- Thresholds and minimums count goods only, and reaching one exactly is enough. There's no tax.
- Stock counts packs. Quantities are whole numbers up to a million, and amounts go up to 100,000.
- Pasted rows are matched to items and shops by name. One bad row stops them all, and so do two that
  disagree or a price in another currency. A row with no stock keeps the old one.
- If you've typed in several offers of one pack size at one shop, a pasted row with no stock gives them all
  its price, and each keeps its stock. A row with a stock replaces them all.
- A blank unit means pieces, and a pasted row may say "pieces" for such an item. Any other word, even
  "pcs", is another unit.
- A saved list that has an offer from an unknown shop, or a pin on an unknown item or shop, opens without
  that offer or pin, and doesn't say so. One in which two shops, items or placed orders share an id is
  refused, and so is one in which an item isn't in the unit that it was ordered in.
- A list that can't be read gives way to the example, with a notice. After the next change it's only in the
  browser's storage, under "project.unread". Only editing a list by hand is known to damage one.
- Unfinished typing isn't kept. Escape or a reload discards an open form, and a browser that's killed can
  lose its last minute of saves.
- A date only counts 0.4 seconds after it's typed, and until then the old baskets can be copied or placed.
- A change in another tab clears this tab's undo history.
- Not losing an item when you place a basket comes before the cheapest plan under a cap. Otherwise the page
  could give up an item that you've half paid for, to get a cheaper one.
- "Everything is ordered" needs both that no basket is left and that no item is flagged.
- An order for an item that you've since removed still counts in the total and toward the cap.
- An ordered item's unit can't even be respelled, as from "ml" to "mL".
- Changing the currency changes the sign on placed orders too, and none of their amounts.
- Cancelling doesn't ask first, since it can be undone. Like placing, it tells the shop nothing.
- "Mark sold out" waits for the search, as placing does. A placed order's lines don't have it.
- Ticked lines under a shop's minimum can't be placed, since no order may be. If the shop took the order
  anyway, lower its minimum under **Shops** first.
- Ticks outlast a look at another screen, and several baskets can have them at once. At midnight, a basket
  only loses them if it changes.
- While the other baskets are saved, a tighter cap's figure also passes over a plan that would beat them by
  giving up one of their items. Choosing that cap plans afresh, so it can then do better than it showed.

## The code

In site/src, `rules/` has the types and their claims (with some lemmas in `rules/proofs/`),
`search/` proposes plans, and `advice/` prices the preferences and explains the result. None of those
has any state. `state/` has the saved project, the running search and the ticks, and `views/` draws them.

The page uses Stet's look, data table, undo, icons, file button, dialogs, menus, tabs, toasts,
tooltips and shortcuts. It leaves out two parts that might have fitted:

- The data table's editable grid holds one value in a cell, and here a cell has several offers.
- The combobox isn't needed, since an item's form has a row for every shop.
