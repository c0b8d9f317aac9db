// The table of shops and their terms.
import fields
import icons { Icon }
import extra/data_table { column }
import ../rules/catalog { Shop, ShopId }
import ../state/store
import ./shop_form { ShopForm }
import ./shop_name { ShopName }
import ./words { price }

data Row { shop: Shop, items: Int }

Row is fields.Fields

pub view Shops() {
  var editing: ShopId? = none

  live columns = [
    column("shop.name", "Shop"),
    column("shop.shipping", "Shipping"),
    column("shop.free_from", "Free from"),
    column("shop.minimum", "Minimum"),
    column("shop.days", "Delivery"),
    column("items", "Sells"),
    data_table.actions_column("Edit"),
  ]
  live rows = store.catalog.shops.map(shop => Row { shop, items: items_sold_by(shop) })
  live table = data_table.table(@rows, row => "{row.shop.id}", @columns, is_paged: false)

  <section class="listing paper">
    <header>
      <h2>"Shops"</h2>
      <button class="primary" on.click={@editing = store.new_id()}>
        <Icon name={icons.plus}/>"Add shop"
      </button>
    </header>
    <data_table.Table
      table={@table}
      label="Shops and their terms"
      empty="Add each shop that you might order from."
    >
      view cell(row, field) {
        match field {
          "shop.name" => <ShopName shop={row.shop}/>
          "actions" => <button
            class="ghost icon small"
            aria-label="Edit {row.shop.name}"
            on.click={@editing = row.shop.id}
          >
            <Icon name={icons.pencil}/>
          </button>
          else => "{cell_text(row, field)}"
        }
      }
    </data_table.Table>
    if @editing is some(id) { <ShopForm id={id} on.close={@editing = none}/> }
  </section>
}

fn items_sold_by(shop: Shop) -> Int {
  store.catalog.items.count(item => item.offers.any(offer => offer.shop == shop.id))
}

fn cell_text(row: Row, field: Str) -> Text {
  shop = row.shop
  match field {
    "shop.shipping" => price(shop.shipping)
    "shop.free_from" => if shop.free_from is some(threshold) { price(threshold) } else { "Never" }
    "shop.minimum" => if shop.minimum > 0 { price(shop.minimum) } else { "None" }
    "shop.days" => shop.days.with_noun("day", "days")
    else => row.items.with_noun("item", "items")
  }
}
