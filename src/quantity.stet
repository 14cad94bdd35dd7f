// Amounts of food, such as "2.5 kg". Weights, volumes and counts are never converted to each other.
import unicode
import ./source { Place, name_key }

pub table Measure | units: Str {
  weight          | "g or kg"
  volume          | "ml or l"
  count           | "each"
  portions        | "portions"
}

// A number of thousandths of a gram, a milliliter, a piece or a portion.
pub type Thousandths = Int where 1 <= it <= 1_000_000_000_000

pub data Quantity { measure: Measure, thousandths: Thousandths }

type Number = Decimal(3)
type Amount = Number where 0 < it <= 1_000_000

table Unit | measure: Measure | size: Int {
  g        | :weight          | 1
  kg       | :weight          | 1000
  ml       | :volume          | 1
  l        | :volume          | 1000
  each     | :count           | 1
  portion  | :portions        | 1
  portions | :portions        | 1
}

// Reads the quantity at the start of the text, and returns it with the words that follow.
pub fn parse_leading(place: Place, text: Str) -> (Quantity, Text) {
  words = unicode.words(text)
  [digits, unit_name, ..] =
    words else fail place.mistake("expected a quantity such as 2.5 kg, not \"{text}\"")
  amount = parse_amount(digits)
    else fail place.mistake("\"{digits}\" isn't a number from 0.001 to 1000000")
  unit = Unit.from_name(name_key(unit_name))
    else fail place.mistake("\"{unit_name}\" isn't one of: g, kg, ml, l, each, portions")

  (Quantity { measure: unit.measure, thousandths: amount.units * unit.size }, words[2..].join(" "))
}

pub fn parse(place: Place, text: Str) -> Quantity {
  (quantity, rest) = parse_leading(place, text)
  if not rest.is_empty() {
    fail place.mistake("expected only a quantity, not \"{text}\"")
  }

  quantity
}

fn parse_amount(digits: Str) -> Amount? { Amount.of(try Number.read(digits)) }

test "quantities are read exactly" {
  place = Place { file: :recipes }
  expect parse(place, "2.5 kg") == parse(place, "2500 G")
  expect parse(place, "0.001 l") == Quantity { measure: :volume, thousandths: 1000 }
  expect parse_leading(place, "3 each  Free-range egg")
    == (Quantity { measure: :count, thousandths: 3000 }, "Free-range egg")
  expect parse(
    place,
    each("", "2kg", "0 g", "-1 g", "0.0001 g", "1,5 l", "2 cups", "1 kg rice"),
  ) fails source.Mistake { .. }
}
