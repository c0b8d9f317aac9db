// The shopping list, with a column of offers for each shop.
import fields
import icons { Icon }
import extra/data_table { Column, column }
import ../rules/catalog { Item, ItemId, Offer, Shop }
import ../state/planner
import ../state/store
import ./item_form { ItemForm }
import ./paste_form { PasteForm }
import ./pin_button { PinButton }
import ./shop_name { color_of }
import ./words { price, quantity }

data Row { id: ItemId, name: Text }

Row is fields.Fields

pub view Items() {
  var editing: ItemId? = none
  var is_pasting = false

  live columns = columns_for(store.catalog.shops)
  live rows = store.catalog.items.map(item => Row { id: item.id, name: item.name })
  live table = data_table.table(@rows, row => "{row.id}", @columns, is_paged: false)

  <section class="listing paper">
    <header>
      <h2>"Shopping list"</h2>
      <data_table.Search table={@table} label="Find an item"/>
      <button on.click={@is_pasting = true}>
        <Icon name={icons.clipboard_paste}/>"Paste rows"
      </button>
      <button class="primary" on.click={@editing = store.new_id()}>
        <Icon name={icons.plus}/>"Add item"
      </button>
    </header>
    <small class="muted">
      "Press an item's name to edit its offers. The tinted ones are in your baskets."
    </small>
    <data_table.Table
      table={@table}
      class="prices pin-first"
      label="Items and their offers"
      empty="No items yet. Add one, or paste rows from a spreadsheet."
    >
      view cell(row, field) {
        item = store.catalog.item(row.id) else return
        match store.catalog.shops.first_where(shop => field_for(shop) == field) {
          some(shop) => <ShopOffers item={item} shop={shop}/>
          none => <ItemName item={item} on.open={@editing = item.id}/>
        }
      }
    </data_table.Table>
    if @is_pasting { <PasteForm on.close={@is_pasting = false}/> }
    if @editing is some(id) {
      <ItemForm key={id} id={id} on.close={@editing = none} on.next={@editing = store.new_id()}/>
    }
  </section>
}

fn field_for(shop: Shop) -> Text { "shop_{shop.id}" }

fn columns_for(shops: [Shop]) -> List<Column> {
  [column("name", "Item")] + shops.map(shop => column(field_for(shop), shop.name, has_data: false))
}

view ItemName(item: Item, on.open) {
  ordered = store.catalog.ordered(item.id)

  <div class="item">
    <button class="link" aria-label="Edit {item.name}" on.click={on.open()}>{item.name}</button>
    <small>
      "Need {quantity(item.needed, item)}"
      if ordered > 0 { " · {quantity(ordered, item)} ordered" }
      if planner.report is some(report) and report.plan.lacks(item.id) {
        " " <span class="badge warning">"Unavailable"</span>
      }
    </small>
  </div>
}

view ShopOffers(item: Item, shop: Shop) {
  if not item.offers.any(offer => offer.shop == shop.id) { return }

  <div class="shop-offers shop-{color_of(shop.id)}">
    <div>
      for position, offer in item.offers key position {
        if offer.shop == shop.id {
          <OfferTag item={item} offer={offer} packs={packs_chosen(item, position)}/>
        }
      }
    </div>
    <PinButton item={item} shop={shop}/>
  </div>
}

// A plan that was made before the item was edited says nothing about its offers now.
fn packs_chosen(item: Item, position: Int) -> Int {
  report = planner.report else return 0
  if report.plan.catalog.items.has(item) { report.plan.packs_of(item.id, position) } else { 0 }
}

view OfferTag(item: Item, offer: Offer, packs: Int) {
  <div class="tag" class.chosen={packs > 0}>
    <span class="amount">
      if packs > 1 { "{packs} × " } {price(offer.price)}
    </span>
    <small>"for {quantity(offer.pack_size, item)}"</small>
    if offer.stock is some(stock) { <small>"{stock} in stock"</small> }
  </div>
}
