# Split Shopping Basket

A web page that decides which shop should supply each item on a long list. It counts pack sizes,
stock, shipping, minimum orders and free shipping, and it notices when a bigger pack, an extra one
or a dearer shop lowers the total. It has no server, and your list stays in your browser.

It's written in Stet, whose pages are experimental. It has only been tried in Chromium.

    stet run --watch    # serves it
    stet test           # runs the tests
    stet prove          # proves the claims
    stet release        # writes the site to site/dist

## Using it

It opens on an example, of forty supplies from six made-up shops. Press **Start my own list**, and:

1. Under **Shops**, enter each shop's shipping terms.
2. Under **Shopping list**, add each item with its offers, or paste rows from a spreadsheet.
3. **Baskets** has an order for each shop, ready to copy, and says why anything is unavailable.
4. Pin items to a shop, cap the parcels or set a date. Each of those shows what it costs you.

When you paste, an item's rows share one unit, and units aren't converted. A new item takes its unit
from its first row, where a blank means pieces. In any later row, a blank means the item's own unit.
Units are matched as names are, ignoring case and surrounding spaces. A row in any other unit is
refused, even if it has no offer, and then nothing is added. To change a unit, use the item's own form.

Every change can be undone until you reload. The menu saves the list to a file, and sets the
currency's sign.

## The rules, and what's proved

These are proved of every plan, as claims on the types `Order`, `Plan` and `Report`:

- Each item is bought in at least the quantity needed, or is flagged as unavailable. None of a
  flagged item is bought.
- No order exceeds an offer's stock, or is under its shop's minimum.
- Every line is an offer that you entered, at its price, and each shop gets one order at most.
- Each basket's total, and the total of them all, is exact to the cent.
- A shop's shipping charge is dropped just when that basket's goods reach the shop's threshold.
- The plan keeps to your pins, your cap on parcels and your date.

The totals and the shipping are worked out by proved code. The other rules are checked on every
search: the search only proposes what to buy, and what's proved is that a bad proposal can't get
past that check.

These are proved of pasting:

- Once an item is on the list, no row changes its unit, or even how that's spelled.
- A row that gives a unit can only add or change an item whose unit matches it.

## What's only tested

A plan that flagged everything would keep those rules. So that the plan is a *good* one is only
tested, as is the rest of this list.

- **The search.** On generated lists of three items and three shops, it matches trying every possible
  purchase, and so do the amounts given for preferences. Its effort is limited, so on a real list
  it may miss the very cheapest, and the page says "Cheapest found". With over eight shops it doesn't
  try every set of them, so under a parcel cap it may also leave out more items than it had to.
- **The explanations:** why an item is unavailable, what was added for free shipping, and the saving.
- **The rest of pasting:** how the text is split into cells, which units match, which rows are
  refused, that the others are added, and that a refused paste leaves your list as it was.
- **The page:** that it shows the plan's figures and today's dates, and its forms, files, undo
  and use in two tabs.

In Chromium on one machine, a change to the example took a tenth of a second, hard lists of its size
took up to about a second, and 300 items from 20 shops took 3 to 7 seconds. The search runs in a worker,
and the old figures are dimmed until it's done.

## Where the brief was silent

- Getting more of the list comes before price, and price comes before fewer parcels. So an order is
  padded to a shop's minimum if that's the only way to get an item, and its basket says so.
- If a parcel cap has to leave items out, it leaves out as few as it can, and then takes the cheapest
  plan. There's no way to say which items matter most.
- An item may be split between shops and pack sizes. If there isn't enough of it, none is bought.
- Pins and the date are never bent. An item that they rule out is flagged.
- A preference costs what you'd save by dropping just that one, so the costs needn't add up to "All
  together". If it loses items, that's shown in place of an amount.
- Orders are taken to be placed today, delivery is in calendar days, and the date itself is in time.
- Thresholds and minimums count goods only, and reaching one exactly is enough. There's no tax.
- Stock counts packs. Quantities are whole numbers up to a million, and amounts go up to 100,000.
- Pasted rows are matched to items and shops by name, and the last quantity given for an item stands.
  One bad row stops them all.
- A pasted row may say "pieces" for an item whose unit is blank. Any other word, even "pcs", is
  another unit.
- A change in another tab clears this tab's undo history.

## The code

In site/src, `rules/` has the types and their claims, `search/` proposes plans, and `advice/` prices
the preferences and explains the result. None of those has any state. `state/` has the saved project
and the running search, and `views/` draws them.

The page uses Stet's look, data table, undo, icons, file button, dialogs, menus, tabs, toasts,
tooltips and shortcuts. It leaves out two parts that might have fitted:

- The data table's editable grid holds one value in a cell, and here a cell has several offers.
- The combobox isn't needed, since an item's form has a row for every shop.
