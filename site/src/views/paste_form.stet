import widgets/dialog
import ../rules/cells { headings }
import ../state/store

pub view PasteForm(on.close) {
  var text = ""
  var problem: Text? = none

  live some_shop = store.catalog.shops.first()?.name else "Your shop"

  fn add() {
    store.add_rows(@text) catch e {
      @problem = "Nothing was added. On line {e.line}, {e.problem}."
      return
    }

    on.close()
  }

  currency = store.project.currency

  <dialog.AlertDialog class="editor" aria-labelledby="paste-title" on.close={on.close()}>
    <form on.submit={add()}>
      <h2 id="paste-title">"Paste from a spreadsheet"</h2>
      <p>
        "Use a row for each offer, with these columns: " <b>{headings.join(", ")}</b>
        ". The last three are optional. A row replaces that shop's offer of the same pack size."
      </p>
      <ul>
        <li>
          "An item's rows share one unit, and units aren't converted. "
          "A blank unit means the item's own, or pieces for a new item."
        </li>
        <li>
          "A blank stock keeps the old offer's stock, or means unlimited for a new offer. "
          "Write “unlimited” to lift a limit."
        </li>
        <li>
          "Your list is in {currency.code}, and prices aren't converted. "
          if currency.sign is some(sign) {
            "A price may have the sign “{sign}” or none, and any other sign is refused."
          } else {
            "A price with a currency sign is refused."
          }
        </li>
      </ul>
      <textarea
        aria-label="Rows"
        placeholder="Wood glue, 500, {@some_shop}, 3.95, 250, 4, ml"
        value={edit @text}
        on.input={@problem = none}
      ></textarea>
      if @problem is some(message) { <p class="alert danger" role="alert">{message}</p> }
      <footer>
        <button type="button" on.click={on.close()}>"Cancel"</button>
        <button class="primary" disabled={@text.is_blank()}>"Add to the list"</button>
      </footer>
    </form>
  </dialog.AlertDialog>
}
