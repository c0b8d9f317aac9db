// The list that a first visit opens with: forty supplies for a model railway, from six made-up
// shops.
import ./rules/catalog { Catalog, Item, Name, Offer, Quantity, Shop, Stock }
import ./rules/money { Price }

const finch = Shop { id: 1, name: "Finch & Daughter", shipping: 5.95, free_from: 60, days: 2 }
const depot = Shop { id: 2, name: "Hobby Depot", shipping: 7.50, free_from: 75, days: 4 }

const acres = Shop {
  id: 3,
  name: "Tiny Acres",
  shipping: 4.95,
  free_from: 45,
  minimum: 15,
  days: 5,
}

const sparks = Shop {
  id: 4,
  name: "Sparks & Solder",
  shipping: 3.90,
  free_from: 30,
  minimum: 10,
  days: 3,
}

const boat = Shop { id: 5, name: "Slow Boat Supply", shipping: 9.95, minimum: 40, days: 12 }
const pot = Shop { id: 6, name: "The Paint Pot", shipping: 4.50, free_from: 35, days: 6 }

pub fn catalog() -> Catalog {
  var list = Catalog()
  for shop in [finch, depot, acres, sparks, boat, pot] { list.put_shop(shop) }
  add_scenery(edit list)
  add_materials(edit list)
  add_paints(edit list)
  add_electrics(edit list)
  add_sundries(edit list)
  list
}

fn add(edit list: Catalog, name: Name, needed: Quantity, unit: Str, offers: [Offer]) {
  list.put_item(Item { id: list.items.size + 1, name, needed, unit, offers })
}

fn at(shop: Shop, pack_size: Quantity, price: Price, stock: Stock? = none) -> Offer {
  Offer { shop: shop.id, pack_size, price, stock }
}

fn add_scenery(edit list: Catalog) {
  add(edit list, "Static grass", 100, "g", [
    at(acres, 20, 3.55, stock: 5),
    at(acres, 50, 7.95),
    at(depot, 100, 17.90),
    at(finch, 50, 9.70),
  ])
  add(edit list, "Granite ballast", 500, "g", [
    at(acres, 400, 6.60, stock: 2),
    at(acres, 1000, 14.55),
    at(boat, 400, 4.60),
    at(depot, 400, 6.20),
  ])
  add(edit list, "Pine trees", 12, "", [
    at(acres, 3, 4.25),
    at(depot, 3, 4.40),
    at(boat, 10, 9.85, stock: 1),
  ])
  add(edit list, "Birch trees", 5, "", [at(acres, 5, 10.85), at(depot, 3, 6.90), at(boat, 5, 8.55)])
  add(edit list, "Clump foliage", 60, "g", [
    at(acres, 30, 4.45),
    at(acres, 45, 6.05),
    at(boat, 45, 4.95),
    at(finch, 30, 4.60),
  ])
  add(edit list, "Flower tufts", 40, "", [
    at(acres, 20, 3.25),
    at(finch, 50, 6.90),
    at(boat, 20, 2.35),
  ])
  add(edit list, "Water resin", 200, "ml", [
    at(acres, 100, 7.20),
    at(acres, 250, 17.05),
    at(boat, 100, 5.50),
    at(finch, 250, 20.10),
  ])
  add(edit list, "Sheep", 8, "", [at(acres, 6, 4.50), at(boat, 6, 3.65), at(depot, 6, 4.75)])
  add(edit list, "Farm fencing", 3, "m", [
    at(acres, 1, 2.80),
    at(acres, 2, 4.60),
    at(finch, 1, 2.90),
    at(boat, 2, 3.60),
  ])
  add(edit list, "Lichen", 50, "g", [
    at(acres, 25, 2.20),
    at(acres, 75, 5.55),
    at(boat, 75, 4.30),
    at(depot, 75, 6.30),
  ])
}

fn add_materials(edit list: Catalog) {
  add(edit list, "Plaster cloth", 6, "m", [
    at(depot, 5, 8.55),
    at(finch, 5, 8.20),
    at(acres, 5, 7.15),
  ])
  add(edit list, "Foam board", 4, "", [
    at(depot, 1, 3.90),
    at(depot, 5, 15.65),
    at(finch, 1, 3.95),
    at(acres, 5, 14.50),
  ])
  add(edit list, "Cork roadbed", 5, "m", [
    at(depot, 1, 2.10),
    at(acres, 5, 9.05),
    at(finch, 5, 8.45),
  ])
  add(edit list, "Balsa strips", 20, "", [
    at(depot, 5, 2.20),
    at(depot, 25, 9.40),
    at(finch, 10, 4.35),
    at(acres, 10, 3.95),
  ])
  add(edit list, "Styrene sheet", 6, "", [
    at(depot, 2, 3.20),
    at(depot, 3, 4.15),
    at(boat, 3, 3.15),
    at(finch, 8, 11.10),
  ])
  add(edit list, "Brass rod", 5, "", [
    at(depot, 1, 1.10),
    at(depot, 5, 4.95),
    at(boat, 5, 3.10),
    at(acres, 5, 4.25),
  ])
  add(edit list, "Brick paper", 4, "", [
    at(depot, 2, 2.45),
    at(depot, 5, 5.70),
    at(acres, 5, 5.65),
    at(boat, 2, 1.90),
  ])
  add(edit list, "Track pins", 200, "", [
    at(depot, 100, 2.45),
    at(acres, 250, 4.40),
    at(boat, 250, 3.55),
  ])
  add(edit list, "Window frames", 16, "", [
    at(depot, 8, 3.50),
    at(boat, 8, 2.40),
    at(finch, 12, 5.75),
  ])
}

fn add_paints(edit list: Catalog) {
  add(edit list, "Burnt umber acrylic", 60, "ml", [
    at(pot, 20, 1.50),
    at(pot, 60, 4.45),
    at(depot, 20, 1.65),
    at(finch, 20, 1.95),
  ])
  add(edit list, "Slate gray acrylic", 40, "ml", [
    at(pot, 20, 1.85, stock: 2),
    at(pot, 60, 4.55),
    at(depot, 60, 5.05),
    at(finch, 60, 5.20),
  ])
  add(edit list, "Moss green acrylic", 40, "ml", [
    at(pot, 20, 1.80, stock: 2),
    at(pot, 60, 4.55),
    at(finch, 60, 5.50),
    at(depot, 60, 5.65),
  ])
  add(edit list, "Gray primer", 1, "", [
    at(pot, 1, 7.50, stock: 1),
    at(depot, 1, 9.50),
    at(finch, 1, 9.40),
  ])
  add(edit list, "Matte varnish", 100, "ml", [
    at(pot, 60, 3.60),
    at(pot, 120, 7.15),
    at(finch, 120, 7.20),
    at(depot, 60, 3.90),
  ])
  add(edit list, "Rust wash", 1, "", [at(pot, 1, 4.10), at(finch, 1, 4.50), at(depot, 1, 4.65)])
  add(edit list, "Detail brushes", 3, "", [
    at(pot, 4, 8.35),
    at(depot, 1, 3.10),
    at(finch, 1, 3.15),
  ])
}

fn add_electrics(edit list: Catalog) {
  add(edit list, "Warm white LEDs", 24, "", [
    at(sparks, 10, 2.10),
    at(boat, 25, 4.25),
    at(depot, 10, 2.65),
  ])
  add(edit list, "1 kΩ resistors", 24, "", [
    at(sparks, 10, 0.50),
    at(sparks, 100, 3.85),
    at(depot, 10, 0.55),
    at(boat, 10, 0.40),
  ])
  add(edit list, "Hookup wire", 15, "m", [
    at(sparks, 10, 3.15),
    at(boat, 5, 1.40),
    at(depot, 10, 3.75),
  ])
  add(edit list, "Toggle switches", 4, "", [
    at(sparks, 1, 1.30, stock: 3),
    at(sparks, 5, 5.20),
    at(depot, 5, 5.05),
    at(boat, 5, 3.85),
  ])
  add(edit list, "Street lamps", 6, "", [
    at(sparks, 2, 4.25),
    at(sparks, 3, 6.30, stock: 2),
    at(boat, 2, 3.35, stock: 3),
    at(depot, 2, 4.25),
  ])
  add(edit list, "Heat shrink", 2, "m", [
    at(sparks, 1, 0.95, stock: 2),
    at(sparks, 5, 3.70, stock: 1),
    at(depot, 1, 0.99),
    at(boat, 1, 0.70),
  ])
  add(edit list, "Solder", 50, "g", [
    at(sparks, 25, 2.75),
    at(sparks, 100, 8.45),
    at(depot, 100, 9.80),
    at(boat, 25, 2.15),
  ])
}

fn add_sundries(edit list: Catalog) {
  add(edit list, "PVA glue", 500, "ml", [
    at(finch, 250, 4.05),
    at(finch, 500, 7.15),
    at(sparks, 250, 3.45),
    at(depot, 500, 7.05),
  ])
  add(edit list, "Plastic cement", 1, "", [
    at(finch, 1, 5.99),
    at(pot, 1, 5.25, stock: 1),
    at(depot, 1, 5.10),
  ])
  add(edit list, "Superglue", 2, "", [
    at(finch, 1, 2.80),
    at(finch, 3, 7.55),
    at(sparks, 1, 2.20),
    at(depot, 3, 6.90),
  ])
  add(edit list, "Scalpel blades", 15, "", [
    at(finch, 5, 1.90),
    at(finch, 10, 3.90),
    at(depot, 5, 1.85),
    at(pot, 5, 1.75),
  ])
  add(edit list, "Masking tape", 2, "", [
    at(finch, 3, 7.05),
    at(depot, 1, 2.35),
    at(sparks, 1, 2.35),
  ])
  add(edit list, "Sanding sticks", 6, "", [
    at(finch, 3, 2.20),
    at(pot, 3, 1.70, stock: 1),
    at(depot, 10, 5.25),
  ])
  add(edit list, "Pipettes", 10, "", [at(finch, 12, 1.95), at(pot, 12, 1.60), at(sparks, 12, 1.50)])
}
