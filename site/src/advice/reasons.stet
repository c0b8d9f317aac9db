// Why an item is unavailable.
import time { Date }
import ../rules/catalog { Catalog, Item, supply, units_placed }
import ../rules/preferences { Preferences }
import ../search/market { Market }

pub type Reason = no_offers | low_stock(units: Int) | pinned | too_late | minimum | parcel_cap

// Returns the first thing that stands in the way of the rest of an item that the search left out.
pub fn reason_for(item: Item, catalog: Catalog, wanted: Preferences, today: Date) -> Reason {
  claim (result == :no_offers) == item.offers.is_empty()
  claim if result is :low_stock(units) {
    units_placed(catalog.placed, item.id) + units < item.needed
      and units == item.offers.sum(offer => offer.pack_size * (offer.stock else 0))
      and every offer in item.offers { offer.stock is not none }
  }

  // She's never sent looking for a pin or a date that she hasn't set.
  claim if result == :pinned { wanted.pins.has(item.id) }
  claim if result == :too_late and catalog.items.has(item) { wanted.deadline is not none }

  if item.offers.is_empty() { return :no_offers }

  needed = catalog.remainder(item)
  in_stock = supply(item.offers, needed)
  if in_stock < needed { return :low_stock(in_stock) }

  trusted = item.offers.filter(offer => wanted.pins_allow(item.id, offer.shop))
  if supply(trusted, needed) < needed { return :pinned }

  in_time = trusted.filter(
    offer => catalog.shop(offer.shop) is some(shop) and wanted.is_in_time(shop, today)
  )
  if supply(in_time, needed) < needed { return :too_late }

  market = Market.of(catalog, wanted, today)
  if market.needs.any(need => catalog.items[need.item].id == item.id) {
    :parcel_cap
  } else {
    :minimum
  }
}
