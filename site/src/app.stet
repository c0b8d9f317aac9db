import widgets/tooltips
import ./views/baskets { Baskets }
import ./views/sidebar { PreferencePanel, Total }

view Page() {
  <div class="page">
    <header class="masthead">
      <h1><img src="/icon.svg" alt=""/>"Split Shopping Basket"</h1>
    </header>
    <div class="workspace">
      <aside>
        <Total/>
        <PreferencePanel/>
      </aside>
      <main><Baskets/></main>
    </div>
    <tooltips.Tooltips/>
  </div>
}
