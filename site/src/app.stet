import ./views/baskets { Baskets }

view Page() {
  <div class="page">
    <header class="masthead">
      <h1><img src="/icon.svg" alt=""/>"Split Shopping Basket"</h1>
    </header>
    <main><Baskets/></main>
  </div>
}
