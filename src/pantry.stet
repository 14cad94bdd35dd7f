// Reads the ingredients: what each costs from prices.csv, and what's in it from declarations.csv.
import ./allergens { Allergen, AllergenList }
import ./csv_rows
import ./quantity { Quantity }
import ./source { Mistake, Place, name_key, singulars_and_plurals }

// A price may be finer than a cent.
pub type UnitPrice = Decimal(4)
pub type Price = UnitPrice where 0 <= it <= 1_000_000_000

// What a supplier says of an ingredient. It's only declared if "contains" has been filled in.
pub data Label { contains: List<Allergen>? = none, may_contain: List<Allergen> = [] }

pub fn Label.is_declared(self) -> Bool { @contains is not none }

pub data Ingredient {
  name: Text,
  supplier: Text,
  pack: Quantity,
  price: Price,  // of one pack
  label: Label,  // blank if its supplier has no row for it
}

pub data Pantry { ingredients: List<Ingredient>, unused_rows: List<Mistake> }

pub fn parse(prices: Str, declarations: Str, allergen_list: AllergenList) -> Pantry {
  listings = read_declarations(declarations, allergen_list)
  var ingredients = List<Ingredient>(), seen = Set<Text>()
  for row in csv_rows.parse(:prices, prices, ["ingredient", "supplier", "pack", "price"]) {
    [name, supplier, pack, price] = row.cells else panic("a row has a cell for each column")
    if name.is_empty() { fail row.place.mistake("the ingredient has no name") }
    if not seen.add(name_key(name)) { fail row.place.mistake("\"{name}\" already has a price") }

    // A blank isn't another supplier, so that row's allergens can't just be ignored.
    if not supplier.is_empty() and listings.get(product_key(name, "")) is some(unsigned) {
      fail unsigned.place.mistake("\"{name}\" has no supplier, but is bought from \"{supplier}\"")
    }

    ingredients.push(Ingredient {
      name,
      supplier,
      pack: quantity.parse(row.place, pack),
      price: parse_price(price) else fail row.place.mistake("\"{price}\" isn't a price like 2.50"),
      label: label_of(name, supplier, listings, allergen_list),
    })
  }

  Pantry { unused_rows: unused_rows(listings, ingredients), ingredients }
}

// Such a row may be for something that isn't bought. It may also be mistyped, and hold an allergen,
// so it's refused if only a plural keeps it from matching.
fn unused_rows(listings: Map<(Text, Text), Listing>, ingredients: [Ingredient]) -> List<Mistake> {
  bought = Map.of(
    ingredients,
    each => (product_key(each.name, each.supplier), quoted(each.name, each.supplier)),
  )
  var unused = List<Mistake>()
  for product, row in listings {
    if bought.has(product) { continue }
    typed = quoted(row.name, row.supplier)
    for twin in spellings(product) {
      priced = bought.get(twin) else continue
      fail row.place.mistake(
        "{typed} differs only by a final \"s\" or \"es\" from {priced} in prices.csv"
      )
    }

    unused.push(row.place.mistake("prices.csv has no {typed}"))
  }

  unused
}

// The key itself, and those with a singular or a plural of the ingredient, the supplier or both.
fn spellings(product: (Text, Text)) -> List<(Text, Text)> {
  names = [product.0] + singulars_and_plurals(product.0)
  suppliers = [product.1] + singulars_and_plurals(product.1)
  names.flat_map(name => suppliers.map(supplier => (copy name, copy supplier)))
}

fn quoted(name: Str, supplier: Str) -> Text { "\"{name}\" from \"{supplier}\"" }

// Another supplier's declaration says nothing about what this one delivers.
fn label_of(
  name: Str,
  supplier: Str,
  listings: Map<(Text, Text), Listing>,
  allergen_list: AllergenList,
) -> Label {
  // **Only its own supplier declares an ingredient,** and nothing in that row is dropped.
  claim match listings.get((name_key(name), name_key(supplier)))?.label {
    none => result.contains is none and result.may_contain.is_empty()
    some(row) => result.may_contain == row.may_contain and match row.contains {
      none => result.contains is none
      some(listed) => result.contains is some(kept)
        and every allergen in listed { kept.has(allergen) }
    }
  }

  listing = listings.get(product_key(name, supplier)) else return Label {}
  var label = copy listing.label

  // A declared ingredient that's called "Milk" contains milk, whatever its row says.
  if edit label.contains is some(contains) and allergen_list.find(name) is some(meanings) {
    for allergen in meanings { contains.push_unique(allergen) }
  }

  label
}

fn parse_price(text: Str) -> Price? { Price.of(try UnitPrice.read(text)) }

fn product_key(ingredient: Str, supplier: Str) -> (Text, Text) {
  (name_key(ingredient), name_key(supplier))
}

data Listing { place: Place, name: Text, supplier: Text, label: Label }

fn read_declarations(text: Str, allergen_list: AllergenList) -> Map<(Text, Text), Listing> {
  var listings = Map<(Text, Text), Listing>()
  columns = ["ingredient", "supplier", "contains", "may contain"]
  for row in csv_rows.parse(:declarations, text, columns) {
    [name, supplier, definite, possible] = row.cells else panic("a row has a cell for each column")

    // Such a row may be meant to carry on the one above, with more of its allergens.
    if name.is_empty() { fail row.place.mistake("the ingredient has no name") }

    product = product_key(name, supplier)
    if listings.has(product) {
      fail row.place.mistake("{quoted(name, supplier)} is listed twice")
    }

    may_contain = allergen_list.parse(row.place, possible) else []
    label = Label { contains: allergen_list.parse(row.place, definite), may_contain }
    listings[product] = Listing { place: row.place, name, supplier, label }
  }

  listings
}
