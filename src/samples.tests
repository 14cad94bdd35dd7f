// A small kitchen that the tests share, with a stock inside a sauce inside a pie.
import ./cookbook { Cookbook }
import ./kitchen { Kitchen }
import ./pantry
import ./setup

pub const kitchen_text = """
  [rotation]
  weeks: 1
  meals: lunch
  budget: 100
  [allergens]
  - celery
  - gluten
  - milk
  - soy
  [Monday]
  oven: 60
  stove: 120
  [Tuesday]
  oven: 0
  stove: 30
  [group Hall]
  diners: 8
  avoids: nothing
  [group No celery]
  diners: 2
  avoids: celery
  """

pub const prices_text = """
  ingredient,supplier,pack,price
  Butter,Acme,250 g,2.00
  Celery,Acme,1 each,1.00
  Flour,Acme,1 kg,1.00
  Rice,Acme,1 kg,3.00
  Spice mix,Market,100 g,5.00
  """

pub const declarations_text = """
  ingredient,supplier,contains,may contain
  Butter,Acme,milk,
  Celery,Acme,celery,
  Flour,Acme,gluten,soy
  Rice,Acme,none,
  """

pub const recipes_text = """
  [Pie]
  makes: 10 portions
  meals: lunch
  oven: 40
  - 1 l Sauce
  - 250 g Butter
  [Sauce]
  makes: 1 l
  stove: 10
  - 500 ml Stock
  - 125 g Butter
  - 100 g Flour
  [Stock]
  makes: 2 l
  stove: 60
  - 2 each Celery
  [Plain rice]
  makes: 10 portions
  meals: lunch
  stove: 20
  - 1 kg Rice
  [Pilaf]
  makes: 10 portions
  meals: lunch
  - 10 portions Plain rice
  - 20 g Spice mix
  """

pub fn cookbook_of(recipes: Str) -> Cookbook {
  listed = setup.parse(kitchen_text).allergens
  cookbook.parse(recipes, pantry.parse(prices_text, declarations_text, listed).ingredients, [
    "lunch",
  ])
}

pub fn index_of(book: Cookbook, name: Str) -> Size {
  book.find_recipe(name) else panic("the test names a recipe that exists")
}

pub fn files(settings: Str = kitchen_text, recipes: Str = recipes_text) -> kitchen.Files {
  kitchen.Files { kitchen: settings, recipes, prices: prices_text, declarations: declarations_text }
}

pub fn kitchen_of(settings: Str = kitchen_text, recipes: Str = recipes_text) -> Kitchen {
  kitchen.load(files(settings, recipes))
}
