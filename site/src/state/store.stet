// The project, which is kept in the browser's storage.
import storage
import time { Date }
import ../example
import ../rules/catalog { Item, ItemId, Shop, ShopId }
import ../rules/preferences { Parcels, Preferences }
import ../rules/project { Project }

live saved = storage.slot("project", Project { catalog: example.catalog(), is_example: true })

pub live project = @saved.value
pub live catalog = @project.catalog
pub live wanted = @project.wanted

fn change(make_change: pure fn(edit Project)) { @saved.change(make_change) }

pub fn toggle_pin(item: ItemId, shop: ShopId) { change(it => it.toggle_pin(item, shop)) }

pub fn cap_parcels(cap: Parcels?) { change(it => it.wanted.max_parcels = cap) }

pub fn set_deadline(day: Date?) { change(it => it.wanted.deadline = day) }

pub fn clear_preferences() { change(it => it.wanted = Preferences {}) }

pub fn put_shop(shop: Shop) { change(it => it.catalog.put_shop(shop)) }

pub fn remove_shop(shop: ShopId) { change(it => it.remove_shop(shop)) }

pub fn put_item(item: Item) { change(it => it.catalog.put_item(item)) }

pub fn remove_item(item: ItemId) { change(it => it.remove_item(item)) }

// Ids are random so that two tabs can each add something.
pub fn new_id() -> Int { Random.below(1 << 48) }
