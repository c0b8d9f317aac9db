# Reviews

## 2027-01-08, of a70b72e

Three bugs, each seen on the built page in Chromium. None is mended yet.

### Bugs, worst first

**1. A paste drops rows, and says nothing, if two of them give the inch mark as their unit.** With shops
Alder (shipping $5.00) and Birch ($4.00) and no items, paste:

    Dowel,24,Alder,1.50,12,,"
    Glue,1,Birch,3
    Tape,1,Birch,2
    Brass rod,36,Birch,1.40,12,,"

- Right: four items for $21.20, or a refusal that adds nothing. Each item has to be bought or flagged, and
  "one bad row stops them all". A bare inch mark is taken in a name, as in `1/4" dowel`, and the first two
  rows by themselves are refused.
- Seen: the paste is accepted, and the page says "1 item in 1 parcel" for $8.00. Glue, Tape and Brass rod
  are neither listed nor flagged, and their rows have become Dowel's unit. Tabs, or a space after each
  comma, do the same. So do two ditto marks in the Item column. A unit that's quoted, as `""""`, is read well.

**2. Pressing Save with nothing changed gives up an item that's half paid for.** Alder ships for $10.00,
or free from $28.00, and Birch and Cedar ship for $4.00. Paste these rows, choose "At most 2", and mark
Alder's basket as placed. It has the Saw and one Wire. Birch's basket has the other Wire, Brush is flagged,
and the total is $40.00. Now open Saw in the list, and press Save without typing.

    Saw,1,Alder,25
    Wire,2,Alder,3,1,1
    Wire,2,Birch,8,1,1
    Brush,1,Cedar,5

- Right: the same plan, since the list is the same. README.md says that until something changes, the other
  baskets "only give way to a better plan that has all of their items".
- Seen: Birch's basket gives way to Brush from Cedar, the total is $37.00, and Wire is "left out to keep to
  your parcel limit (1 of 2 ordered)". Pasting `Saw,1,Alder,25` again does the same. On bug 3's list with
  no pin, so does saving a shop unchanged. Undo brings the basket back.

**3. After a basket is placed under a cap, a pin that does cost something says "No extra cost".** Alder
ships for $5.00, and Birch and Cedar for $4.00. Paste these rows, pin Paint to Birch, and choose "At most
2". The pin says "+$8.00". Place only the Saw from Alder's basket. That leaves Paint from Birch, with Glue
and Tape flagged, for $44.00 in all.

    Saw,1,Alder,25
    Glue,1,Alder,6
    Tape,1,Alder,3
    Paint,1,Birch,10
    Paint,1,Cedar,2

- Right: "+$8.00", since Paint from Cedar gets the same items in two parcels for $36.00, which is the
  page's own plan after the same steps with no pin. "Loses 2 items, gains 1" would be fair too, since
  that's what unpinning then changes. A preference costs "what you'd save by dropping just that one".
- Seen: "No extra cost", with "On its own: +$8.00" beside it, and the same after a reload. README.md gives
  such a limit only for a tighter cap's figure. In 4,000 drawn checkouts, a preference said "No extra cost"
  73 times when dropping it changed the total or the items, 6 of them just after placing a whole basket.

### For the owner to decide

README.md gives each of these, and some were accepted before. Each was tried, and could hurt a user.

- **Any real change after placing can give up a half-paid item.** In bug 2's list, pasting a new price for
  the Saw, which is already ordered, also swaps Wire for Brush. Only the flag tells her.
- **A tighter cap's figure can be far out after placing.** Three shops ship for $1.00. Alder has a Saw at
  $25.00 and three items at $1.00, Birch has Paint and Cedar has a Brush. Under "At most 3", place only the
  Saw. "At most 2" says "5 missing", as if its second parcel could bring nothing. Choosing it leaves 2 missing.
- **Leaving out a cheap line can buy ordered items again.** Give Alder a $30.00 minimum in the ticket's
  list, and leave out the $3.00 Tape. The new Alder basket is $35.00, with four more of the Glue that she
  has just ordered. The basket does say that they're for the minimum.
- **Leaving out half of a split item can cost another basket its items,** if that basket then misses its
  minimum. Under a cap, Paint was flagged though she had only left out Wire.
- **Cancelling gives no stock back.** Place Alder's basket in the ticket's list by mistake, and cancel it.
  The Saw is "out of stock everywhere". After a reload there's no Undo, so she has to retype each stock.
- **An ordered item that's removed and added again is bought twice,** with no warning.
- **"10 mΩ" and "10 MΩ" paste as one item,** so one of them is never bought or flagged.
- **An unreadable list can't be got back from the page,** and the notice goes at the next change.

### What was tried, and held

- Double clicks, double taps, and Enter or Space twice, on placing, ticking, "Mark sold out" and cancelling.
- Ticks in two tabs, past midnight and on a phone. Replacing a list and getting it back, by Undo and from a
  file. A file that's cut short, and full storage.
- Some thirty odd pastes. Decimal marks in the item form in English and German, dates in far time zones,
  and years of two and five digits.
- The 4,000 checkouts, on lists of up to 12 items and 5 shops, placing whole baskets and parts in a drawn
  order. None panicked, no whole basket raised the total or lost an item, and no other basket's item was lost.
- 159 drawn lists of 40 to 300 items. Each total matched a separate sum of its lines and shipping. Moving one
  item or adding one pack beat just one plan, by 6 cents on $584.10.
- The largest amounts and quantities, 1,000 items, and 60 shops. The slowest was 300 items from 20 shops
  with 100 pins, at 20 seconds on a busy machine.
