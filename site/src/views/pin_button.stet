import icons { Icon }
import ../rules/catalog { Item, Shop }
import ../state/store

pub view PinButton(item: Item, shop: Shop) {
  is_pinned = store.wanted.pins.get(item.id) == shop.id

  <button
    type="button"
    class="pin plain"
    aria-label="Pin {item.name} to {shop.name}"
    aria-pressed={is_pinned}
    data-tip={if is_pinned { "Unpin" } else { "Only buy this from {shop.name}" }}
    on.click={store.toggle_pin(item.id, shop.id)}
  >
    <Icon name={icons.pin}/>
  </button>
}
