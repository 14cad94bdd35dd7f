import ./sections

const price_header = "ingredient,supplier,pack,price\n"
const declaration_header = "ingredient,supplier,contains,may contain\n"

fn listed() -> AllergenList {
  allergens.read(sections.parse(:kitchen, "[allergens]\n- milk: dairy\n- egg\n- soy")[0])
}

// Describes what's known of an ingredient that's bought from Acme.
fn known_of(name: Str, rows: Str) -> Text {
  ingredients =
    parse("{price_header}{name},Acme,1 kg,2", "{declaration_header}{rows}", listed()).ingredients
  label = ingredients[0].label
  contains = label.contains.map(known => allergens.join_names(known)) else "undeclared"
  "{contains}|{allergens.join_names(label.may_contain)}"
}

fn mistake_in(prices: Str, declarations: Str) -> Text {
  _ = parse(prices, declarations, listed()) catch mistake { return mistake.describe() }
  "no mistake"
}

test "reads a spreadsheet's export, with its columns in any order" {
  prices = "\u{feff}Price; Pack ;Ingredient;Supplier\r\n0.1234;500 g; Rice, long ;Acme\r\n;;;\r\n"
  [rice] = parse(prices, declaration_header, listed()).ingredients else panic("one ingredient")
  expect rice.name == "Rice, long" and rice.price == 0.1234 and rice.pack.thousandths == 500_000
}

test "a declaration lists what the ingredient contains and may contain" {
  expect known_of("Pasta", `PASTA,acme,"egg, Dairy",soy`) == "egg, milk|soy"
  expect known_of("Pasta", "Pasta,Acme,egg;soy,none") == "egg, soy|"
  expect known_of("Rice", "Rice,Acme,none,") == "|"
}

test "no row, a blank cell and another supplier's row all leave an ingredient undeclared" {
  expect known_of("Rice", each("", "Rice,Acme,,", "Rice,Acme, ; ,none", "Rice,Other,none,"))
    == "undeclared|"
}

test "an undeclared ingredient keeps what its own supplier says that it may contain" {
  expect known_of("Rice", "Rice,Acme,,soy;egg") == "undeclared|soy, egg"
  expect known_of("Rice", "Rice,Other,,soy") == "undeclared|"
}

test "an ingredient that's named as an allergen contains it" {
  expect known_of("Milk", "Milk,Acme,none,") == "milk|"
  expect known_of("Milk", each("", "Milk,Acme,,")) == "undeclared|"
}

test "a declaration can't be misread or overridden" {
  expect mistake_in(price_header, declaration_header + each("A,B,eggs,", "A,B,,eggs"))
    == `declarations.csv, line 2: "eggs" isn't under [allergens] in kitchen.txt. `
      + "Another word for a listed allergen goes after that allergen's colon"
  expect mistake_in(price_header, "{declaration_header}A,B,egg,\na,b,none,")
    == `declarations.csv, line 3: "a" from "b" is listed twice`
  expect mistake_in(price_header, "{declaration_header}A,B,egg,soy,milk")
    .starts_with("declarations.csv, line 2: ")

  header =
    each("", "ingredient,supplier,contains", "ingredient,supplier,contains,may contain,traces")
  expect mistake_in(price_header, header).starts_with("declarations.csv: the first row should name")
}

test "a row that carries on the one above can't lose its allergens" {
  prices = "{price_header}Pasta,Acme,1 kg,2"
  first = "{declaration_header}Pasta,Acme,soy,\n"
  expect mistake_in(prices, first + each(",,egg,", ",Acme,egg,", ",,,egg"))
    == "declarations.csv, line 3: the ingredient has no name"
  expect mistake_in(prices, first + each("Pasta,,egg,", "pasta,,,egg"))
    == `declarations.csv, line 3: "Pasta" has no supplier, but is bought from "Acme"`
}

test "a supplier may be blank in both files" {
  ingredients =
    parse("{price_header}Water,,1 l,0", "{declaration_header}Water,,none,", listed()).ingredients
  expect ingredients[0].label == Label { contains: some([]), may_contain: [] }
}

test "each ingredient has a name and one price" {
  expect mistake_in("{price_header}A,B,1 g,1\na,C,1 g,2", declaration_header)
    == `prices.csv, line 3: "a" already has a price`
  expect mistake_in("{price_header},B,1 g,1", declaration_header)
    == "prices.csv, line 2: the ingredient has no name"
  expect mistake_in("{price_header}A,B,1 g,{each("", "-1", "$2")}", declaration_header)
    .ends_with("isn't a price like 2.50")
}

const endings = ["", "s", "es", "e", "ss", "ses"]

fn is_one_word(first: Str, second: Str) -> Bool {
  ["", "s", "es"].any(ending => first + ending == second or second + ending == first)
}

test "a warning is counted or refused, unless its names are more than a plural from any priced" {
  (first, second) = ("Red bean{each(endings)}", "Red bean{each(endings)}")
  var priced: List<(Text, Text)> = [(first, "Mill{each(endings)}")]
  if second != first { priced.push((second, "Mill")) }
  prices = price_header + priced.map(((name, supplier)) => "{name},{supplier},1 kg,2\n").join("")

  for name in endings.map(ending => "Red bean{ending}") {
    for supplier in endings.map(ending => "Mill{ending}") + ["Farm"] {
      rows = "{declaration_header}{name.upper_ascii().replace(" ", "  ")},{supplier},none,soy"
      close = priced.filter(each => is_one_word(each.0, name) and is_one_word(each.1, supplier))
      if close.is_empty() {
        expect parse(prices, rows, listed()).unused_rows.size == 1
      } else if priced.find((name, supplier)) is some(at) {
        pantry = parse(prices, rows, listed())
        expect pantry.unused_rows.is_empty() and pantry.ingredients[at].label.may_contain.size == 1
      } else {
        message = mistake_in(prices, rows)
        expect message.starts_with("declarations.csv, line 2: ")
        expect close.any(each => message.ends_with("\"{each.0}\" from \"{each.1}\" in prices.csv"))
      }
    }
  }
}
