import widgets/dialog
import ../rules/catalog { Days, Name, Shop, ShopId }
import ../rules/money { Price }
import ../state/store

// Edits the shop that has this id, or adds one if there's none.
pub view ShopForm(id: ShopId, on.close) {
  var shop = store.catalog.shop(id)

  fn save(name: Name, shipping: Price, free_from: Price?, minimum: Price?, days: Days) {
    // If this brings news of the shop, the form stays open with its warning.
    last_seen = copy store.catalog.shop(id)
    store.catch_up()
    if store.catalog.shop(id) != last_seen { return }

    store.put_shop(Shop {
      id,
      name: name.trim(),
      shipping,
      free_from,
      minimum: minimum else 0,
      days,
    })

    on.close()
  }

  fn remove() {
    store.remove_shop(id)
    on.close()
  }

  <dialog.AlertDialog class="editor" aria-labelledby="shop-title" on.close={on.close()}>
    // allow(unchecked-edit): Only her other tabs can change it meanwhile, and she's warned of that.
    <form on.submit={save(form)}>
      <h2 id="shop-title">
        if @shop is none { "Add a shop" } else { "Edit shop" }
      </h2>
      if store.catalog.shop(id) != @shop {
        <p class="alert warning">"Another tab has changed this shop. Saving will replace that."</p>
      }
      <label>"Name" <input name="name" value={@shop?.name} autocomplete="off" autofocus/></label>
      <div class="fields">
        <label>
          "Shipping charge" <input name="shipping" inputmode="decimal" value={@shop?.shipping}/>
        </label>
        <label>
          "Free shipping from"
          <input name="free_from" inputmode="decimal" placeholder="Never" value={@shop?.free_from}/>
        </label>
      </div>
      <div class="fields">
        <label>
          "Minimum order"
          <input name="minimum" inputmode="decimal" placeholder="None" value={@shop?.minimum}/>
        </label>
        <label>"Days to arrive" <input name="days" inputmode="numeric" value={@shop?.days}/></label>
      </div>
      <small class="muted">
        "Thresholds and minimums count goods only. Days include weekends."
      </small>
      <footer>
        if @shop is not none {
          <button type="button" class="ghost danger" on.click={remove()}>
            "Remove with its offers"
          </button>
        }
        <button type="button" on.click={on.close()}>"Cancel"</button>
        <button class="primary">"Save"</button>
      </footer>
    </form>
  </dialog.AlertDialog>
}
