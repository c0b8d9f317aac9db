import widgets/tabs
import widgets/tooltips
import ./views/baskets { Baskets }
import ./views/items { Items }
import ./views/shops { Shops }
import ./views/sidebar { PreferencePanel, Total }

table Screen | title: Str {
  baskets    | "Baskets"
  items      | "Shopping list"
  shops      | "Shops"
}

var screen = Screen.baskets

view Page() {
  <div class="page">
    <header class="masthead">
      <h1><img src="/icon.svg" alt=""/>"Split Shopping Basket"</h1>
      <tabs.Tabs
        id="screens"
        class="screens"
        aria-label="Screens"
        items={Screen.all}
        selected={@screen}
        on.select={@screen = value}
      >
        view label(tab) { {tab.title} }
      </tabs.Tabs>
    </header>
    <div class="workspace on-{@screen.name}">
      <aside>
        <Total/>
        <PreferencePanel/>
      </aside>
      <main>
        <tabs.Panel id="screens" class="panel">
          match @screen {
            :baskets => <Baskets/>
            :items => <Items/>
            :shops => <Shops/>
          }
        </tabs.Panel>
      </main>
    </div>
    <tooltips.Tooltips/>
  </div>
}
