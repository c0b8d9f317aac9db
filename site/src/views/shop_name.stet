import ../rules/catalog { Shop, ShopId }
import ../rules/placed { Placed }
import ../state/store

// style.css has a class for each of these, from shop-0 on.
const color_count = 8

pub fn color_of(shop: ShopId) -> Int {
  (store.catalog.shops.find_where(it => it.id == shop) else 0) % color_count
}

pub view ShopName(shop: Shop) {
  <span class="shop-name shop-{color_of(shop.id)}">{shop.name}</span>
}

// Its shop may be gone, or have a new basket too, so a placed order doesn't take the shop's color.
pub view PlacedName(order: Placed) {
  <span class="shop-name shop-placed">"{order.shop} (placed)"</span>
}
