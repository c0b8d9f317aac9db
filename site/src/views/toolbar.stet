// Undo and redo, and the menu of things that apply to the whole list.
import browser
import icons { Icon }
import json
import uploads
import widgets/dialog
import widgets/menus
import widgets/toasts
import ../example
import ../rules/catalog { Catalog }
import ../rules/money { Currency }
import ../rules/project { Project }
import ../state/store

pub view Toolbar() {
  <div class="toolbar">
    <button
      class="ghost icon"
      aria-label="Undo"
      data-tip="Undo"
      disabled={not store.can_undo}
      on.click={store.undo()}
    >
      <Icon name={icons.undo_2}/>
    </button>
    <button
      class="ghost icon"
      aria-label="Redo"
      data-tip="Redo"
      disabled={not store.can_redo}
      on.click={store.redo()}
    >
      <Icon name={icons.redo_2}/>
    </button>
    <uploads.FileButton
      class="ghost icon"
      aria-label="Open a saved list"
      data-tip="Open a saved list"
      accept=".json"
      multiple={false}
      on.files={for file in value { open_file(file) }}
    >
      <Icon name={icons.folder_open}/>
    </uploads.FileButton>
    <ListMenu/>
  </div>
}

view ListMenu() {
  <menus.Menu class="ghost icon" aria-label="Menu">
    view label() { <Icon name={icons.menu}/> }
    <menus.MenuItem on.click={start_over()}>"Start a new list"</menus.MenuItem>
    <menus.MenuItem on.click={load_example()}>"Load the example"</menus.MenuItem>
    <menus.MenuItem on.click={save_file()}>"Save to a file"</menus.MenuItem>
    <menus.Submenu>
      view label() { "Currency" }
      for currency in Currency.all {
        <menus.RadioItem
          checked={store.project.currency == currency}
          on.click={store.set_currency(currency)}
        >
          {currency.code}
        </menus.RadioItem>
      }
    </menus.Submenu>
  </menus.Menu>
}

pub action start_over() {
  skip if running

  if await may_replace_list() { store.start_over() }
}

pub action load_example() {
  skip if running

  if await may_replace_list() { store.load_example() }
}

fn save_file() {
  Files.download(File([json.encode(store.project)], "shopping-list.json"))
}

action open_file(file: File) {
  skip if running

  text = (await Files.read_text(file)) else ""
  opened = json.try_decode<Project>(text) else {
    toasts.show("That file isn't a list that was saved from this page.", kind: :error)
    return
  }

  if await may_replace_list() { store.replace_with(opened) }
}

// Undo doesn't outlast a reload, so this asks first if she has typed anything in.
fn may_replace_list() -> Bool {
  store.catch_up()
  if store.catalog == Catalog() or store.catalog == example.catalog() { return true }

  orders = if store.catalog.placed.is_empty() { "" } else { ", placed orders" }
  detail = "Its items, shops{orders} and preferences will be removed."
  await dialog.confirm(
    "Replace your list?",
    detail: detail,
    accept: "Replace",
    is_destructive: true,
  )
}
