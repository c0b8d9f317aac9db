// Everything that's saved, and the changes that touch more than one part of it.
import json { Json }
import ./catalog { Catalog, ItemId, ShopId }
import ./pasted { with_rows }
import ./preferences { Preferences }

// The currency only changes how amounts are shown. Each of these has a hundred cents.
pub table Currency | code: Str {
  usd              | "USD"
  eur              | "EUR"
  gbp              | "GBP"
  cad              | "CAD"
  aud              | "AUD"
  chf              | "CHF"
}

pub data Project {
  catalog: Catalog,
  wanted: Preferences = Preferences {},
  currency: Currency = :usd,
  is_example: Bool = false,
}

pub Currency is Json
pub Project is Json

// Pins the item to this shop, or unpins it if it's pinned there already.
pub fn Project.toggle_pin(edit self, item: ItemId, shop: ShopId) {
  if @wanted.pins.get(item) == shop {
    @wanted = @wanted.without(:pin(item))
  } else if @catalog.item(item) is not none and @catalog.shop(shop) is not none {
    @wanted.pins[item] = shop
  }
}

pub fn Project.remove_item(edit self, item: ItemId) {
  @catalog.remove_item(item)
  @wanted = @wanted.without(:pin(item))
}

pub fn Project.remove_shop(edit self, shop: ShopId) {
  @catalog.remove_shop(shop)
  @wanted.pins.retain((_, trusted) => trusted != shop)
}

pub fn Project.add_rows(edit self, text: Str) {
  claim if fails { identical(self, old self) }

  added = with_rows(@catalog, text)
  @catalog = added
}
