// What's said to someone who's looking at the example, or who has no items yet.
import icons { Icon }
import ../state/store
import ./toolbar

pub view ExampleNotice() {
  <div class="notice">
    <p>
      <b>"Which shop should supply what? "</b>
      "This example is a model railway's supplies. Try a parcel limit, a date or a pin."
    </p>
    <button class="primary" on.click={toolbar.start_over()}>"Start my own list"</button>
    <button class="ghost icon" aria-label="Hide this note" on.click={store.keep_example()}>
      <Icon name={icons.x}/>
    </button>
  </div>
}

pub view FirstSteps(on.shops, on.items) {
  has_shops = not store.catalog.shops.is_empty()

  <section class="steps paper">
    <h2>"Let's split a list"</h2>
    <ol>
      <li>
        <p>"Say what each shop charges for shipping, when it ships free, and how long it takes."</p>
        <button class.primary={not has_shops} on.click={on.shops()}>"Enter your shops"</button>
      </li>
      <li>
        <p>"List what you need, with the packs and prices that you've found."</p>
        <button class.primary={has_shops} on.click={on.items()}>"Enter your items"</button>
      </li>
      <li>
        <p>"Come back here for a basket for each shop. Your list stays in this browser."</p>
        <button on.click={toolbar.load_example()}>"See an example"</button>
      </li>
    </ol>
  </section>
}
