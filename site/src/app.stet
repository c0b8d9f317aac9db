import icons { Icon }
import widgets/dialog
import widgets/shortcuts { Command }
import widgets/tabs
import widgets/toasts
import widgets/tooltips
import ./state/store
import ./views/baskets { Baskets }
import ./views/items { Items }
import ./views/shops { Shops }
import ./views/sidebar { PreferencePanel, Total }
import ./views/toolbar { Toolbar }
import ./views/welcome { ExampleNotice, FirstSteps }

table Screen | title: Str {
  baskets    | "Baskets"
  items      | "Shopping list"
  shops      | "Shops"
}

type Shortcut = undo | redo

const commands = [
  Command { id: Shortcut.undo, label: "Undo", keys: "mod+z" },
  Command { id: Shortcut.redo, label: "Redo", keys: "mod+shift+z" },
]

var screen = Screen.baskets
var listener = shortcuts.Listener()

view Page() {
  <div class="page" on.keydown={press(event)}>
    <Masthead/>
    if store.is_unreadable {
      <p class="alert warning">"Your saved list couldn't be read, so this is the example."</p>
    }
    if store.project.is_example { <ExampleNotice/> }
    <Workspace/>
    <dialog.ConfirmDialog/>
    <toasts.ToastList/>
    <tooltips.Tooltips/>
  </div>
}

fn press(event: KeyEvent) {
  shortcut = @listener.press(event, commands) else return
  match shortcut {
    :undo => store.undo()
    :redo => store.redo()
  }
}

view Masthead() {
  <header class="masthead">
    <h1><img src="/icon.svg" alt=""/>"Split Shopping Basket"</h1>
    <tabs.Tabs
      id="screens"
      class="screens"
      aria-label="Screens"
      items={Screen.all}
      selected={@screen}
      on.select={@screen = value}
    >
      view label(tab) { {tab.title} }
    </tabs.Tabs>
    <Toolbar/>
  </header>
}

view Workspace() {
  has_plan = not (store.catalog.items.is_empty() and store.catalog.placed.is_empty())

  <div class="workspace on-{@screen.name}">
    if has_plan {
      <aside>
        <Total/>
        <PreferencePanel/>
      </aside>
    }
    <main>
      <tabs.Panel id="screens" class="panel">
        match @screen {
          :baskets if has_plan => <Baskets/>
          :baskets => <FirstSteps on.shops={@screen = :shops} on.items={@screen = :items}/>
          :items => <Items/>
          :shops => <Shops/>
        }
      </tabs.Panel>
      if has_plan and @screen == :baskets {
        <button class="to-preferences" on.click={Window.focus("preferences")}>
          <Icon name={icons.sliders_horizontal}/>"Preferences"
        </button>
      }
    </main>
  </div>
}
