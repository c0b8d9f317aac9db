import ../rules/catalog { Shop, ShopId }
import ../state/store

// style.css has a class for each of these, from shop-0 on.
const color_count = 8

pub fn color_of(shop: ShopId) -> Int {
  (store.catalog.shops.find_where(it => it.id == shop) else 0) % color_count
}

pub view ShopName(shop: Shop) {
  <span class="shop-name shop-{color_of(shop.id)}">{shop.name}</span>
}
