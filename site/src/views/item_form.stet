// The form for an item and all of its offers.
import icons { Icon }
import widgets/dialog
import ../rules/catalog { Item, ItemId, Name, Offer, Quantity, Shop, ShopId, Stock }
import ../rules/money { Price }
import ../state/store
import ./shop_name { ShopName }

// What's typed in one row. A row that's left blank isn't an offer.
data Entry { shop: ShopId, pack_size: Quantity?, stock: Stock?, price: Price? }
  where (pack_size is none and stock is none) or price is not none,
    "Enter a price, or clear this row."

// One row of the form, and the offer that it starts with.
data Row { key id: Int, shop: ShopId, offer: Offer? = none }

fn offer_from(entry: Entry) -> Offer? {
  Offer {
    shop: entry.shop,
    price: try entry.price,
    pack_size: entry.pack_size else 1,
    stock: entry.stock,
  }
}

// Edits the item that has this id, or adds one if there's none. `on.next` asks for a new one.
pub view ItemForm(id: ItemId, on.close, on.next) {
  var item = store.catalog.item(id)
  var is_unit_refused = false

  fn save(
    name: Name,
    needed: Quantity,
    unit: Text,
    entries: List<Entry>,
    adds_another: Bool = false,
  ) {
    // If this brings news of the item, the form stays open with its warning.
    last_seen = copy store.catalog.item(id)
    store.catch_up()
    if store.catalog.item(id) != last_seen { return }

    offers = entries.filter_map(offer_from)
    store.put_item(Item { id, name: name.trim(), needed, unit: unit.trim(), offers }) catch _ {
      @is_unit_refused = true
      Window.focus("unit")
      return
    }

    if adds_another { on.next() } else { on.close() }
  }

  fn remove() {
    store.remove_item(id)
    on.close()
  }

  <dialog.AlertDialog class="editor" aria-labelledby="item-title" on.close={on.close()}>
    // allow(unchecked-edit): Only her other tabs can change it meanwhile, and she's warned of that.
    <form on.submit={save(form)}>
      <h2 id="item-title">
        if @item is none { "Add an item" } else { "Edit item" }
      </h2>
      if store.catalog.item(id) != @item {
        <p class="alert warning">"Another tab has changed this item. Saving will replace that."</p>
      }
      <div class="fields">
        <label class="name">
          "Name" <input name="name" value={@item?.name} autocomplete="off" autofocus/>
        </label>
        <label>
          "Needed" <input name="needed" inputmode="numeric" value={@item?.needed else 1}/>
        </label>
        <label>
          "Unit"
          <input
            id="unit"
            name="unit"
            placeholder="pieces"
            value={@item?.unit}
            on.input={@is_unit_refused = false}
          />
        </label>
      </div>
      if @is_unit_refused {
        <p class="alert danger" role="alert">
          "The unit can't be changed, since this item is in a placed order and units aren't converted."
        </p>
      }
      if store.catalog.shops.is_empty() {
        <p class="muted">"Once you've added a shop, you can enter its prices here."</p>
      } else {
        <OfferRows offers={@item?.offers else []}/>
      }
      <footer>
        if @item is not none {
          <button type="button" class="ghost danger" on.click={remove()}>"Remove"</button>
        }
        <button type="button" on.click={on.close()}>"Cancel"</button>
        <button class="primary">"Save"</button>
        if @item is none {
          <button name="adds_another" value="true">"Save and add another"</button>
        }
      </footer>
    </form>
  </dialog.AlertDialog>
}

// Every shop has at least one row, so that prices can be typed straight down the form.
view OfferRows(offers: [Offer]) {
  var rows = first_rows(offers)

  fn add(shop: ShopId) {
    id = store.new_id()
    @rows.push(Row { id, shop })
    Window.focus("price-{id}")
  }

  fn clear(row: Row) {
    @rows.retain(other => other.id != row.id)
    if not @rows.any(other => other.shop == row.shop) { add(row.shop) }
  }

  <div class="offers">
    <div class="offer headings" aria-hidden="true">
      <span>"Shop"</span>
      <span>"Pack price"</span>
      <span>"Pack size"</span>
      <span>"Packs in stock"</span>
    </div>
    for shop in store.catalog.shops {
      for at, row in @rows.filter(it => it.shop == shop.id) {
        <OfferRow
          shop={shop}
          row={row}
          number={at + 1}
          on.add={add(shop.id)}
          on.clear={clear(row)}
        />
      }
    }
    <small class="muted">
      "Pack sizes are in the item's unit. Skip any shop that doesn't sell it."
    </small>
  </div>
}

fn first_rows(offers: [Offer]) -> List<Row> {
  others = store.catalog.shops.filter(shop => not offers.any(offer => offer.shop == shop.id))
  offers.map(offer => Row { id: store.new_id(), shop: offer.shop, offer })
    + others.map(shop => Row { id: store.new_id(), shop: shop.id })
}

view OfferRow(shop: Shop, row: Row, number: Int, on.add, on.clear) {
  place = if number == 1 { "at {shop.name}" } else { "{number} at {shop.name}" }

  <fieldset class="offer" name="entries[{row.id}]">
    <span>
      if number == 1 { <ShopName shop={shop}/> }
    </span>
    <input type="hidden" name="entries[{row.id}].shop" value={shop.id}/>
    <input
      id="price-{row.id}"
      name="entries[{row.id}].price"
      aria-label="Price {place}"
      inputmode="decimal"
      value={row.offer?.price}
    />
    <input
      name="entries[{row.id}].pack_size"
      aria-label="Pack size {place}"
      inputmode="numeric"
      placeholder="1"
      value={row.offer?.pack_size}
    />
    <input
      name="entries[{row.id}].stock"
      aria-label="Stock {place}"
      inputmode="numeric"
      placeholder="Plenty"
      value={row.offer?.stock}
    />
    <button
      type="button"
      class="ghost icon small"
      aria-label="Add a size after offer {place}"
      data-tip="Another pack size"
      on.click={on.add()}
    >
      <Icon name={icons.plus}/>
    </button>
    <button
      type="button"
      class="ghost icon small"
      aria-label="Clear offer {place}"
      data-tip="Clear"
      on.click={on.clear()}
    >
      <Icon name={icons.x}/>
    </button>
  </fieldset>
}
