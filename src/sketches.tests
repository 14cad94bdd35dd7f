// Small kitchens for the worked examples. Each is a plain value, so a test changes just the fields
// that it's about, and `files` writes the text.
import ./kitchen

pub data Day { name: Text, oven: Int = 0, stove: Int = 0 }
pub data Group { name: Text, diners: Int, avoids: Text = "nothing" }

// A recipe with no meals only goes into others.
pub data Recipe {
  name: Text,
  makes: Text = "10 portions",
  meals: Text? = "lunch",
  oven: Int = 0,
  stove: Int = 0,
  lines: List<Text>,
}

// Every food comes from the Mill, by the kilo. With none for `contains`, it has no declaration.
pub data Food { name: Text, price: Text, contains: Text? = "none", may_contain: Text = "" }

pub data Sketch {
  weeks: Int = 1,
  meals: Text = "lunch",
  budget: Text = "50.00",
  allergens: List<Text> = ["gluten", "peanut"],
  days: List<Day>,
  groups: List<Group>,
  recipes: List<Recipe>,
  foods: List<Food>,
  stray_declarations: List<Text> = [],  // rows that come after the foods' own
}

pub fn Sketch.files(self) -> kitchen.Files {
  prices = @foods.map(food => "{food.name},Mill,1 kg,{food.price}")
  declarations =
    @foods.filter_map(food => "{food.name},Mill,{try food.contains},{food.may_contain}")
  kitchen.Files {
    kitchen: @settings_text(),
    recipes: @recipes.map(recipe => recipe.text()).join("\n"),
    prices: csv_text("ingredient,supplier,pack,price", prices),
    declarations: csv_text(
      "ingredient,supplier,contains,may contain",
      declarations + @stray_declarations,
    ),
  }
}

fn Sketch.settings_text(self) -> Text {
  var text = "[rotation]\nweeks: {@weeks}\nmeals: {@meals}\nbudget: {@budget}\n\n[allergens]\n"
  for allergen in @allergens { text.add("- {allergen}\n") }
  for day in @days {
    text.add("\n[{day.name}]\noven: {day.oven} min\nstove: {day.stove} min\n")
  }

  for group in @groups {
    text.add("\n[group {group.name}]\ndiners: {group.diners}\navoids: {group.avoids}\n")
  }

  text
}

fn Recipe.text(self) -> Text {
  var text = "[{@name}]\nmakes: {@makes}\n"
  if @meals is some(listed) { text.add("meals: {listed}\n") }
  if @oven > 0 { text.add("oven: {@oven} min\n") }
  if @stove > 0 { text.add("stove: {@stove} min\n") }
  for line in @lines { text.add("- {line}\n") }
  text
}

fn csv_text(header: Str, rows: [Text]) -> Text { "{header}\n{rows.map(row => "{row}\n").join("")}" }

pub const main_hall = Group { name: "Main hall", diners: 20 }
pub const nut_free = Group { name: "Nut-free", diners: 2, avoids: "peanut" }
pub const coeliac = Group { name: "Coeliac", diners: 3, avoids: "gluten" }

pub const chilli = Recipe { name: "Chilli", stove: 30, lines: ["1000 g Beans"] }
pub const flan = Recipe { name: "Flan", oven: 30, lines: ["1000 g Pastry"] }
pub const cod_bake = Recipe { name: "Cod bake", oven: 20, lines: ["1000 g Cod"] }
pub const pastry = Recipe { name: "Pastry", makes: "2000 g", meals: none, lines: ["2000 g Flour"] }

pub const beans = Food { name: "Beans", price: "2.00" }
pub const flour = Food { name: "Flour", price: "3.00", contains: "gluten" }
pub const cod = Food { name: "Cod", price: "10.00" }

// A kitchen whose one dish is made of beans. Its first allergen is on line 7.
pub fn chilli_kitchen(beans_contain: Str = "none", beans_may_contain: Str = "") -> Sketch {
  Sketch {
    budget: "100.00",
    allergens: ["peanut: peanuts", "gluten: wheat"],
    days: [Day { name: "Monday", stove: 60 }],
    groups: [Group { ..main_hall, diners: 10 }, nut_free, coeliac],
    recipes: [chilli],
    foods: [Food { ..beans, contains: "{beans_contain}", may_contain: beans_may_contain }],
  }
}

// Monday's pie for the hall costs 3.00, and Tuesday's risotto for the coeliac group costs 2.00.
pub fn pie_kitchen(budget: Str) -> Sketch {
  Sketch {
    budget,
    allergens: ["peanut: peanuts", "gluten: wheat"],
    days: [Day { name: "Monday", oven: 60 }, Day { name: "Tuesday", stove: 60 }],
    groups: [Group { ..main_hall, diners: 10 }, Group { ..coeliac, diners: 2 }],
    recipes: [
      Recipe { name: "Pie", oven: 40, lines: ["1 kg Flour"] },
      Recipe { name: "Risotto", stove: 30, lines: ["1 kg Rice"] },
    ],
    foods: [Food { ..flour, contains: "wheat" }, Food { name: "Rice", price: "10.00" }],
  }
}

// Chilli needs the stove, and flan and cod bake need the oven, which is off on Tuesday.
pub fn flan_kitchen(budget: Str = "50.00", flour_may_contain: Str = "") -> Sketch {
  Sketch {
    budget,
    days: [Day { name: "Monday", oven: 90, stove: 90 }, Day { name: "Tuesday", stove: 90 }],
    groups: [main_hall, nut_free],
    recipes: [chilli, flan, cod_bake, pastry],
    foods: [beans, Food { ..flour, may_contain: flour_may_contain }, cod],
  }
}

// The flan kitchen, with the oven on for both days.
pub fn cod_kitchen(budget: Str) -> Sketch {
  var sketch = flan_kitchen(budget)
  sketch.days[1].oven = 90
  sketch
}

// One day with only the oven, for flan and cod bake.
pub fn oven_kitchen(oven: Int, flour_may_contain: Str = "") -> Sketch {
  Sketch {
    days: [Day { name: "Monday", oven }],
    groups: [main_hall, nut_free],
    recipes: [flan, cod_bake, pastry],
    foods: [Food { ..flour, may_contain: flour_may_contain }, cod],
  }
}

// The oven kitchen, with a third group.
pub fn staff_kitchen(oven: Int, flour_may_contain: Str = "") -> Sketch {
  var sketch = oven_kitchen(oven, flour_may_contain)
  sketch.groups.push(Group { name: "Staff", diners: 5 })
  sketch
}

// Beside the hall's roast and pie, the oven has an hour left. Sharing either would start a batch.
pub fn roast_kitchen() -> Sketch {
  meals = "lunch, supper"
  Sketch {
    meals,
    budget: "500.00",
    days: [Day { name: "Monday", oven: 465 }],
    groups: [Group { name: "Hall", diners: 54 }, Group { ..nut_free, diners: 7 }],
    recipes: [
      Recipe { name: "Pie", makes: "10 portions", meals, oven: 60, lines: ["4 kg Beans"] },
      Recipe { name: "Roast", makes: "60 portions", meals, oven: 45, lines: ["39 kg Beans"] },
      Recipe { name: "Bake", makes: "30 portions", meals, oven: 30, lines: ["42 kg Beans"] },
    ],
    foods: [beans],
  }
}

pub const menu_header = "week,day,meal,group,dish\n"
pub const lock_header = "week,day,meal,group,dish,locked\n"

// What the flan kitchen saves, and what it prints.
pub const flan_menu = """
  week,day,meal,group,dish
  1,Monday,lunch,Main hall,Flan
  1,Monday,lunch,Nut-free,Flan
  1,Tuesday,lunch,Main hall,Chilli
  1,Tuesday,lunch,Nut-free,Chilli

  """

pub const flan_plan = """
  Week 1, Monday: cost 6.60, oven 90 of 90 min, stove 0 of 90 min
    lunch  Flan  22 portions  6.60  for Main hall, Nut-free

  Week 1, Tuesday: cost 4.40, oven 0 of 0 min, stove 90 of 90 min
    lunch  Chilli  22 portions  4.40  for Main hall, Nut-free

  Week 1  11.00
  Total   11.00
  Budget  50.00
  Left    39.00

  Group      Meals  Gaps  Dishes  Closest repeat
  Main hall      2     0       2  none
  Nut-free       2     0       2  none

  """

// A menu for the cod kitchen, which costs 28.60.
pub const cod_menu = """
  week,day,meal,group,dish,locked
  1,Monday,lunch,Main hall,Cod bake,yes
  1,Monday,lunch,Nut-free,Cod bake,
  1,Tuesday,lunch,Main hall,Flan,
  1,Tuesday,lunch,Nut-free,Flan,

  """
