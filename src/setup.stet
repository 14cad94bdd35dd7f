// Reads kitchen.txt: the rotation's length and budget, the days' equipment and the diner groups.
import unicode
import ./allergens { Allergen, AllergenList }
import ./sections { Field, Section }
import ./source { Place, name_key, split_names }

// These limits are far beyond any real kitchen. They keep the arithmetic from overflowing.
pub const max_diners = 1_000_000
pub type Diners = Int where 1 <= it <= max_diners
pub type Minutes = Int where 0 <= it <= 1_000_000
pub type Weeks = Int where 1 <= it <= 52
pub type Money = Decimal(2)
pub type Budget = Money where 0 <= it <= 1_000_000_000

pub table Weekday | title: Str {
  monday          | "Monday"
  tuesday         | "Tuesday"
  wednesday       | "Wednesday"
  thursday        | "Thursday"
  friday          | "Friday"
  saturday        | "Saturday"
  sunday          | "Sunday"
}

pub data Workday { weekday: Weekday, oven: Minutes, stove: Minutes }

// Groups are printed in lists with commas between them, where each has to read as one group.
pub type GroupName = Text where not it.contains(",")

pub data Group { name: GroupName, diners: Diners, avoids: List<Allergen> }

pub fn Group.is_allergic(self) -> Bool { not @avoids.is_empty() }

// The groups that a rule is about. The others are those that avoid nothing.
pub type Who = everyone | allergic | others

pub spec fn is_among(group: Group, who: Who) -> Bool {
  match who {
    :everyone => true
    :allergic => group.avoids.size > 0
    :others => group.avoids.size == 0
  }
}

pub fn Who.includes(self, group: Group) -> Bool {
  claim result == is_among(group, self)

  match self {
    :everyone => true
    :allergic => group.is_allergic()
    :others => not group.is_allergic()
  }
}

pub data Setup {
  weeks: Weeks,
  meals: List<Text>,
  budget: Budget,           // for one whole turn of the rotation
  workdays: List<Workday>,  // in the order of the week
  groups: List<Group>,
  allergens: AllergenList,
}

// Days count on from week to week, and leave out those when the kitchen is closed.
pub fn Setup.workday(self, day: Size) -> Workday { @workdays[day % @workdays.size] }

const whole_file = Place { file: :kitchen }

pub fn parse(text: Str) -> Setup {
  all = sections.parse(:kitchen, text)
  allergen_list = allergens.read(only_section(all, "allergens"))

  var workdays = List<Workday>(), groups = List<Group>(), seen = Set<Text>()
  for section in all {
    key = name_key(section.heading)
    if not seen.add(key) {
      fail section.place.mistake("[{section.heading}] is given twice")
    }

    if key is "allergens" | "rotation" { continue }

    section.refuse_items()
    if Weekday.from_name(key) is some(weekday) {
      workdays.push(read_workday(section, weekday))
    } else if key.starts_with("group ") {
      groups.push(read_group(section, allergen_list))
    } else {
      fail section.place.mistake("expected [rotation], [allergens], [group NAME] or a weekday")
    }
  }

  if workdays.is_empty() { fail whole_file.mistake("there's no day, such as [Monday]") }
  if groups.is_empty() { fail whole_file.mistake("there's no [group NAME]") }
  if groups.sum(group => group.diners) > max_diners {
    fail whole_file.mistake("there are more than {max_diners.with_commas()} diners")
  }

  rotation = only_section(all, "rotation")
  rotation.allow_only(["weeks", "meals", "budget"])
  rotation.refuse_items()
  Setup {
    weeks: read_weeks(rotation.field("weeks")),
    meals: read_meals(rotation.field("meals")),
    budget: read_budget(rotation.field("budget")),
    workdays: workdays.sorted_by(day => Int(day.weekday)),
    groups,
    allergens: allergen_list,
  }
}

fn only_section(all: [Section], heading: Str) -> Section {
  all.first_where(section => name_key(section.heading) == heading)
    else fail whole_file.mistake("there's no [{heading}]")
}

fn read_workday(section: Section, weekday: Weekday) -> Workday {
  section.allow_only(["oven", "stove"])
  oven = read_minutes(section.field("oven"))
  Workday { weekday, oven, stove: read_minutes(section.field("stove")) }
}

fn read_group(section: Section, allergen_list: AllergenList) -> Group {
  name = GroupName.of(unicode.words(section.heading)[1..].join(" "))
    else fail section.place.mistake("a group's name can't have a comma")
  section.allow_only(["diners", "avoids"])
  avoided = section.field("avoids")
  avoids = allergen_list.parse(avoided.place, avoided.value)
    else fail avoided.expected("a list of allergens, or the word nothing")

  count = section.field("diners")
  if count.value.to_int() is some(number) and Diners.of(number) is some(diners) {
    return Group { name, diners, avoids }
  }

  fail count.expected("a number from 1 to {max_diners.with_commas()}")
}

fn read_weeks(field: Field) -> Weeks {
  if field.value.to_int() is some(number) and Weeks.of(number) is some(weeks) { return weeks }
  fail field.expected("a number from 1 to 52")
}

fn read_budget(field: Field) -> Budget {
  if Money.read(field.value) is some(money) and Budget.of(money) is some(budget) { return budget }
  fail field.expected("an amount such as 2500.00, up to a billion")
}

pub fn read_minutes(field: Field) -> Minutes {
  digits = unicode.trim(field.value.trim_suffix("min"))
  if digits.to_int() is some(number) and Minutes.of(number) is some(minutes) { return minutes }
  fail field.expected("whole minutes such as 45 min, up to a million")
}

fn read_meals(field: Field) -> List<Text> {
  meals = split_names(field.value)
  if meals.is_empty() or Set.of(meals.map(meal => name_key(meal))).size < meals.size {
    fail field.expected("a list of different meals, such as lunch, supper")
  }

  meals
}
