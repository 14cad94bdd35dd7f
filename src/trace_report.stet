// Words what `menu trace` prints: a recipe's allergens, their trails, and who can eat it.
import ./allergens { Allergen, join_names }
import ./kitchen { Kitchen }
import ./pantry { Ingredient }
import ./trails

pub fn lines(kitchen: Kitchen, recipe: Size) -> List<Text> {
  var findings = List<Text>()
  for trail in trails.find(kitchen.book, recipe) {
    if warning(kitchen.book.ingredients[trail.ingredient], _ => true) is some(words) {
      findings.push("  {words}: {trail.describe(kitchen.book)}")
    }
  }

  if findings.is_empty() {
    findings.push("  every ingredient is declared, with no allergens")
  }

  var safe = List<Text>(), unsafe = List<Text>()
  for index, group in kitchen.setup.groups {
    if kitchen.is_safe(recipe, index) { safe.push(group.name) } else { unsafe.push(group.name) }
  }

  var report = [kitchen.book.recipes[recipe].name] + findings
  if not safe.is_empty() { report.push("  Safe for: {safe.join(", ")}") }
  if not unsafe.is_empty() { report.push("  NOT safe for: {unsafe.join(", ")}") }
  report
}

// Says whether the ingredient is undeclared, and which of the allergens that matter it has, if any.
pub fn warning(ingredient: Ingredient, matters: fn(Allergen) -> Bool) -> Text? {
  claim (result is none)
    == (ingredient.label.contains is some(known)
      and not known.any(matters)
      and not ingredient.label.may_contain.any(matters))

  var phrases = List<Text>()
  if ingredient.label.contains is some(contains) {
    definite = contains.filter(matters)
    if not definite.is_empty() { phrases.push("contains {join_names(definite)}") }
  } else {
    phrases.push("undeclared")
  }

  possible = ingredient.label.may_contain.filter(matters)
  if not possible.is_empty() { phrases.push("may contain {join_names(possible)}") }
  if phrases.is_empty() { none } else { phrases.join("; ") }
}
