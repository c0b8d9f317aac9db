# Reviews

Bugs 1 to 5 below have since been mended. Bug 6 is still open.

## 2027-01-08, of a70b72e

Three bugs, each seen on the built page in Chromium.

### Bugs, worst first

**1. A paste drops rows, and says nothing, if two of them give the inch mark as their unit.** With shops
Alder (shipping $5.00) and Birch ($4.00) and no items, paste:

    Dowel,24,Alder,1.50,12,,"
    Glue,1,Birch,3
    Tape,1,Birch,2
    Brass rod,36,Birch,1.40,12,,"

- Right: four items for $21.20, or a refusal that adds nothing. Each item has to be bought or flagged, and
  "one bad row stops them all". A bare inch mark is taken in a name, as in `1/4" dowel`, and the first two
  rows by themselves are refused.
- Seen: the paste is accepted, and the page says "1 item in 1 parcel" for $8.00. Glue, Tape and Brass rod
  are neither listed nor flagged, and their rows have become Dowel's unit. Tabs, or a space after each
  comma, do the same. So do two ditto marks in the Item column. A unit that's quoted, as `""""`, is read well.

**2. Pressing Save with nothing changed gives up an item that's half paid for.** Alder ships for $10.00,
or free from $28.00, and Birch and Cedar ship for $4.00. Paste these rows, choose "At most 2", and mark
Alder's basket as placed. It has the Saw and one Wire. Birch's basket has the other Wire, Brush is flagged,
and the total is $40.00. Now open Saw in the list, and press Save without typing.

    Saw,1,Alder,25
    Wire,2,Alder,3,1,1
    Wire,2,Birch,8,1,1
    Brush,1,Cedar,5

- Right: the same plan, since the list is the same. README.md says that until something changes, the other
  baskets "only give way to a better plan that has all of their items".
- Seen: Birch's basket gives way to Brush from Cedar, the total is $37.00, and Wire is "left out to keep to
  your parcel limit (1 of 2 ordered)". Pasting `Saw,1,Alder,25` again does the same. On bug 3's list with
  no pin, so does saving a shop unchanged. Undo brings the basket back.

**3. After a basket is placed under a cap, a pin that does cost something says "No extra cost".** Alder
ships for $5.00, and Birch and Cedar for $4.00. Paste these rows, pin Paint to Birch, and choose "At most
2". The pin says "+$8.00". Place only the Saw from Alder's basket. That leaves Paint from Birch, with Glue
and Tape flagged, for $44.00 in all.

    Saw,1,Alder,25
    Glue,1,Alder,6
    Tape,1,Alder,3
    Paint,1,Birch,10
    Paint,1,Cedar,2

- Right: "+$8.00", since Paint from Cedar gets the same items in two parcels for $36.00, which is the
  page's own plan after the same steps with no pin. "Loses 2 items, gains 1" would be fair too, since
  that's what unpinning then changes. A preference costs "what you'd save by dropping just that one".
- Seen: "No extra cost", with "On its own: +$8.00" beside it, and the same after a reload. README.md gives
  such a limit only for a tighter cap's figure. In 4,000 drawn checkouts, a preference said "No extra cost"
  73 times when dropping it changed the total or the items, 6 of them just after placing a whole basket.

### For the owner to decide

README.md gives each of these, and some were accepted before. Each was tried, and could hurt a user.

- **Any real change after placing can give up a half-paid item.** In bug 2's list, pasting a new price for
  the Saw, which is already ordered, also swaps Wire for Brush. Only the flag tells her.
- **A tighter cap's figure can be far out after placing.** Three shops ship for $1.00. Alder has a Saw at
  $25.00 and three items at $1.00, Birch has Paint and Cedar has a Brush. Under "At most 3", place only the
  Saw. "At most 2" says "5 missing", as if its second parcel could bring nothing. Choosing it leaves 2 missing.
- **Leaving out a cheap line can buy ordered items again.** Give Alder a $30.00 minimum in the ticket's
  list, and leave out the $3.00 Tape. The new Alder basket is $35.00, with four more of the Glue that she
  has just ordered. The basket does say that they're for the minimum.
- **Leaving out half of a split item can cost another basket its items,** if that basket then misses its
  minimum. Under a cap, Paint was flagged though she had only left out Wire.
- **Cancelling gives no stock back.** Place Alder's basket in the ticket's list by mistake, and cancel it.
  The Saw is "out of stock everywhere". After a reload there's no Undo, so she has to retype each stock.
- **An ordered item that's removed and added again is bought twice,** with no warning.
- **"10 mΩ" and "10 MΩ" paste as one item,** so one of them is never bought or flagged.
- **An unreadable list can't be got back from the page,** and the notice goes at the next change.

### What was tried, and held

- Double clicks, double taps, and Enter or Space twice, on placing, ticking, "Mark sold out" and cancelling.
- Ticks in two tabs, past midnight and on a phone. Replacing a list and getting it back, by Undo and from a
  file. A file that's cut short, and full storage.
- Some thirty odd pastes. Decimal marks in the item form in English and German, dates in far time zones,
  and years of two and five digits.
- The 4,000 checkouts, on lists of up to 12 items and 5 shops, placing whole baskets and parts in a drawn
  order. None panicked, no whole basket raised the total or lost an item, and no other basket's item was lost.
- 159 drawn lists of 40 to 300 items. Each total matched a separate sum of its lines and shipping. Moving one
  item or adding one pack beat just one plan, by 6 cents on $584.10.
- The largest amounts and quantities, 1,000 items, and 60 shops. The slowest was 300 items from 20 shops
  with 100 pins, at 20 seconds on a busy machine.

## 2027-01-08, a second review, of 0f8a24d

The code is the same as above, so bugs 1 to 3 still stand. Here are three more, each seen on the built
page in Chromium. All are smaller than those: none makes a basket or a total wrong, or loses data.

### Bugs, worst first

**4. With a pin or a date, the page can claim a saving over a plan that's cheaper than its own.** Alder
ships for $5.00, and Birch for $4.00. Paste these rows, and pin Glue to Alder.

    Glue,1,Alder,20
    Glue,1,Birch,5
    Paint,1,Alder,10
    Paint,1,Birch,9

- Right: no saving, or words that say what it's really measured against. Both items are cheapest at Birch,
  for $18.00 with shipping, and the pinned plan is $35.00. README.md says that a saving is the difference
  from "buying each item where it's cheapest".
- Seen: $35.00, and "$3.00 less than buying each item wherever it's cheapest", though it's $17.00 more. The
  pin's own "+$17.00" is right. The example does it too. It opens at $272.30 and "$11.90 less", which makes
  that plan $284.20. With a date five days off, it says $299.05 and "$12.75 less".

**5. Two baskets each call the same spare packs their own, so packs that she needs are called extra.** Alder
and Birch each ship for $9.00, or free from $20.00. Paste:

    Saw,1,Alder,14
    Paint,1,Birch,14
    Glue,3,Alder,2
    Glue,3,Birch,2

- Right: 3 extra packs in all, for $6.00. The plan rightly buys three Glue at each shop, and she needs three.
- Seen: both baskets say "To earn free shipping: Glue, 3 extra packs, for $6.00 more". That's 6 extra for
  $12.00, and it reads as if she needs none of the Glue. It didn't come up in 400 drawn lists.

**6. A sound paste with semicolons and decimal commas is refused, depending on the order of its rows.** Alder
ships for $5.00, and Birch for $4.00. Paste:

    Glue;1;Alder;4,50
    Tape;2;Birch;3,20;10

- Right: two items for $16.70. The form says that the last three columns are optional. Each row is taken by
  itself, and so are both in the other order, or with tabs.
- Seen: "Nothing was added. On line 2, “20;10” isn't a whole number from 1 to 1000000."

### For the owner to decide

README.md gives each of these limits, and the first review didn't list them. Each was tried.

- **With many shops, the plan can be several percent too dear.** On 20 drawn lists of 40 items from 15 to 30
  shops with small stocks, a separate search beat 8 by over 2%. The worst was $228.92 from a choice
  of 27 shops. Given only 6 of those shops, the page itself finds $212.25.
- **With many shops, a cap can flag an item that would fit.** With 24 or 30 shops and a cap of 4 or 6, it
  flagged one too many in 3 of 80 tries.
- **On a long list, a pin's cost isn't always what unpinning saves,** even with nothing placed. With 40 items,
  6 shops and needs in the hundreds, a pin said "+$4.77", and unpinning saved $5.40. On another list, adding a
  pin lowered the total by $1.65.
- **Pasting the same sheet again undoes "Mark sold out",** if the sheet has stocks. The sold-out line is back
  in its basket, with no warning.
- **`Glue,10,Alder,4,50` is taken as $4.00 for a pack of 50.** If she meant 4,50 each, her $45.00 of Glue is
  planned as $4.00. `$1,250` likewise becomes $1.00 for 250. The paste form doesn't mention this.

### What was tried, and held

- 400 drawn lists from six shops, with pins, caps and dates. Read off the page and checked separately, every
  plan kept to its needs, stock, minimums, thresholds and preferences, and added up to the cent.
- A separate search, on 136 lists of 11 to 240 items from 6 to 12 shops, with tied prices and large needs. It
  never beat the page by 1%. On 48 lists with nothing placed, each cap gave just the figures that it had shown.
- Dates typed slowly, in part, with a short year, and as February 31. A bad one takes off the date that she
  had, but a notice says that it's bad once she leaves the field, and Undo brings the old one back.
- Both forms in ten browser languages, and the item form on a phone. Double clicks on its buttons, and on
  unpinning. Ctrl+Z in a dialog or a field, which leaves the list alone. Sorting and searching the tables.
- Names that are blank, very long or full of markup, through placing and a reload. Twenty more odd pastes.
  Files with damaged saved baskets, far dates or a byte order mark.
- Changes during a search, and with the connection gone. 300 items in 51 parcels took 23 seconds on a busy machine.
