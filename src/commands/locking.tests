// A menu's `locked` column: how it's read and saved, when a lock holds, and how a broken one shows.
import server/scenarios { CommandResult, run_command, write_file }
import ../main { refused, with_kitchen }
import ../sketches {
  Day, Recipe, Sketch, cod_bake, cod_kitchen, cod_menu, flan, flan_kitchen, flan_plan, lock_header,
  pastry, roast_kitchen, staff_kitchen,
}

test "a mistake in a lock gives its line, and no answer" with scenarios {
  (rows, message) = each(
    (
      "1,Monday,lunch,Main hall,Flan,yes\n1,Monday,lunch,Nut-free,Flan,maybe\n",
      `line 3: locked should be yes, no or blank, and not "maybe"`,
    ),
    ("1,Monday,lunch,Main hall,,yes\n", "line 2: a locked row needs a dish"),
  )
  with_kitchen(flan_kitchen(), () => {
    write_file("menu.csv", lock_header + rows)
    expect run_command(each("plan k --keep menu.csv", "check k menu.csv"))
      == refused("menu.csv, {message}")
  })
}

test "a sound menu is saved with its locks" with scenarios {
  expected = """
    Week 1, Monday: cost 22.00, oven 60 of 90 min, stove 0 of 90 min
      lunch  Cod bake  22 portions  22.00  for Main hall, Nut-free

    Week 1, Tuesday: cost 6.60, oven 90 of 90 min, stove 0 of 90 min
      lunch  Flan  22 portions  6.60  for Main hall, Nut-free

    Week 1  28.60
    Total   28.60
    Budget  50.00
    Left    21.40

    Group      Meals  Gaps  Dishes  Closest repeat
    Main hall      2     0       2  none
    Nut-free       2     0       2  none

    Changes: 0

    """
  with_kitchen(cod_kitchen("50.00"), () => {
    write_file("menu.csv", cod_menu)
    expect run_command("plan k --keep menu.csv --save menu.csv")
      == CommandResult { stdout: expected }
    expect scenarios.read_file("menu.csv") == cod_menu
  })
}

test "the lock column is saved last, even if no row is locked" with scenarios {
  (rows, mark) = each(
    ("", ""),
    ("No;1;Monday;lunch;Main hall;Flan\n", ""),
    ("YES;1;Monday;lunch;Main hall;FLAN\n", "yes"),
  )
  with_kitchen(flan_kitchen(), () => {
    write_file("menu.csv", "Locked;week;day;meal;group;dish\n{rows}")
    expect run_command("plan k --keep menu.csv --save new.csv").exit_code == 0
    expect scenarios.read_file("new.csv")
      == lock_header
        + "1,Monday,lunch,Main hall,Flan,{mark}\n1,Monday,lunch,Nut-free,Flan,\n"
        + "1,Tuesday,lunch,Main hall,Chilli,\n1,Tuesday,lunch,Nut-free,Chilli,\n"
  })
}

test "two ordinary rows change so that a locked one can stay" with scenarios {
  expected = """
    Week 1, Monday: cost 20.40, oven 40 of 90 min, stove 30 of 90 min
      lunch  Cod bake  20 portions  20.00  for Main hall
      lunch  Chilli     2 portions   0.40  for Nut-free

    Week 1, Tuesday: cost 4.60, oven 30 of 90 min, stove 60 of 90 min
      lunch  Chilli  20 portions  4.00  for Main hall
      lunch  Flan     2 portions  0.60  for Nut-free

    Week 1  25.00
    Total   25.00
    Budget  25.50
    Left     0.50

    Group      Meals  Gaps  Dishes  Closest repeat
    Main hall      2     0       2  none
    Nut-free       2     0       2  none

    Changes: 2
      Week 1, Monday, lunch, Nut-free: Cod bake -> Chilli (no room)
      Week 1, Tuesday, lunch, Main hall: Flan -> Chilli (no room)

    """
  with_kitchen(cod_kitchen("25.50"), () => {
    write_file("menu.csv", cod_menu)
    expect run_command("plan k --keep menu.csv") == CommandResult { stdout: expected }
  })
}

test "a row that says no is changed like any other" with scenarios {
  expected = """
    Week 1, Monday: cost 6.00, oven 20 of 90 min, stove 60 of 90 min
      lunch  Chilli    20 portions  4.00  for Main hall
      lunch  Cod bake   2 portions  2.00  for Nut-free

    Week 1, Tuesday: cost 6.60, oven 90 of 90 min, stove 0 of 90 min
      lunch  Flan  22 portions  6.60  for Main hall, Nut-free

    Week 1  12.60
    Total   12.60
    Budget  25.50
    Left    12.90

    Group      Meals  Gaps  Dishes  Closest repeat
    Main hall      2     0       2  none
    Nut-free       2     0       2  none

    Changes: 1
      Week 1, Monday, lunch, Main hall: Cod bake -> Chilli (no room)

    """
  with_kitchen(cod_kitchen("25.50"), () => {
    write_file("menu.csv", cod_menu.replace("yes", "No"))
    expect run_command("plan k --keep menu.csv") == CommandResult { stdout: expected }
  })
}

test "a lock holds even if that leaves a larger group a gap" with scenarios {
  menu = "Locked;week;day;meal;group;dish\nno;1;Monday;lunch;Main hall;Cod bake\n"
    + ";1;Monday;lunch;Nut-free;Cod bake\nYES;1;Monday;lunch;Staff;Flan\n"
  expected = """
    Week 1, Monday: cost 3.50, oven 50 of 60 min, stove 0 of 0 min
      lunch  Cod bake    2 portions  2.00  for Nut-free
      lunch  Flan        5 portions  1.50  for Staff
      lunch  ** GAP **  20 portions        for Main hall

    Week 1   3.50
    Total    3.50
    Budget  50.00
    Left    46.50

    Group      Meals  Gaps  Dishes  Closest repeat
    Main hall      0     1       0  none
    Nut-free       1     0       1  none
    Staff          1     0       1  none

    No lunch for Main hall on 1 day
      Week 1, Monday: no safe dish fits beside the rest of the menu.
        Oven: 10 min left. Cod bake needs 40 min, and 1 other needs at least that.

    Changes: 1
      Week 1, Monday, lunch, Main hall: Cod bake -> ** GAP ** (no room)

    """
  with_kitchen(staff_kitchen(60), () => {
    write_file("menu.csv", menu)
    expect run_command("plan k --keep menu.csv") == CommandResult { exit_code: 1, stdout: expected }
  })
}

test "an allergic group gets a dearer dish so that both locks hold, on every seed" with scenarios {
  locked = "{lock_header}1,Monday,lunch,Hall,Roast,yes\n1,Monday,supper,Hall,Pie,yes\n"
  unlocked = "1,Monday,lunch,Nut-free,Roast,\n1,Monday,supper,Nut-free,Pie,\n"
  stdout = """
    Week 1, Monday: cost 152.60, oven 465 of 465 min, stove 0 of 0 min
      lunch   Roast  54 portions  70.20  for Hall
      lunch   Bake    7 portions  19.60  for Nut-free
      supper  Pie    54 portions  43.20  for Hall
      supper  Bake    7 portions  19.60  for Nut-free

    Week 1  152.60
    Total   152.60
    Budget  500.00
    Left    347.40

    Group     Meals  Gaps  Dishes  Closest repeat
    Hall          2     0       2  none
    Nut-free      2     0       1  same day

    Changes: 2
      Week 1, Monday, lunch, Nut-free: Roast -> Bake (no room)
      Week 1, Monday, supper, Nut-free: Pie -> Bake (no room)

    """
  with_kitchen(roast_kitchen(), () => {
    for seed in 1..=100 {
      write_file("menu.csv", locked + unlocked)
      expect run_command("plan k --seed {seed} --keep menu.csv --save menu.csv")
        == CommandResult { stdout }
      expect scenarios.read_file("menu.csv").map(text => text.count(",yes\n")) == 2
    }
  })
}

test "a lock gives way just when an allergic diner can't be fed beside it" with scenarios {
  (oven, staff) = each((50, "Flan,yes"), (49, "Cod bake,"))
  with_kitchen(staff_kitchen(oven, flour_may_contain: "peanut"), () => {
    write_file("menu.csv", "{lock_header}1,Monday,lunch,Staff,Flan,yes\n")
    expect run_command("plan k --keep menu.csv --save menu.csv").exit_code == 1
    expect scenarios.read_file("menu.csv")
      == lock_header
        + "1,Monday,lunch,Main hall,,\n1,Monday,lunch,Nut-free,Cod bake,\n"
        + "1,Monday,lunch,Staff,{staff}\n"
  })
}

test "of two locks that don't fit together, the allergic group's holds" with scenarios {
  sketch = Sketch { ..flan_kitchen(), days: [Day { name: "Monday", oven: 60, stove: 90 }] }
  rows = "1,Monday,lunch,Main hall,Flan,yes\n1,Monday,lunch,Nut-free,Cod bake,yes\n"
  stdout = """
    Week 1, Monday: cost 22.00, oven 60 of 60 min, stove 0 of 90 min
      lunch  Cod bake  22 portions  22.00  for Main hall, Nut-free

    Week 1  22.00
    Total   22.00
    Budget  50.00
    Left    28.00

    Group      Meals  Gaps  Dishes  Closest repeat
    Main hall      1     0       1  none
    Nut-free       1     0       1  none

    Changes: 1
      Week 1, Monday, lunch, Main hall: Flan -> Cod bake (no room) ** LOCK BROKEN **
    Locks broken: 1

    """
  with_kitchen(sketch, () => {
    write_file("menu.csv", lock_header + rows)
    expect run_command("plan k --keep menu.csv") == CommandResult { exit_code: 1, stdout }
  })
}

test "a lock can't keep a dish that's unsafe, unknown or has no oven, and isn't passed on"
    with scenarios {
  menu = lock_header
    + "1,Monday,lunch,Main hall,Flan,yes\n1,Monday,lunch,Nut-free,Flan,yes\n"
    + "1,Tuesday,lunch,Main hall,Cod bake,yes\n1,Tuesday,lunch,Nut-free,Stew,yes\n"
  changes = """
    Changes: 3
      Week 1, Monday, lunch, Nut-free: Flan -> Cod bake (not safe) ** LOCK BROKEN **
      Week 1, Tuesday, lunch, Main hall: Cod bake -> Chilli (no room) ** LOCK BROKEN **
      Week 1, Tuesday, lunch, Nut-free: Stew -> Chilli (not a dish for this meal) ** LOCK BROKEN **
    Locks broken: 3

    """
  with_kitchen(flan_kitchen(flour_may_contain: "peanut"), () => {
    write_file("menu.csv", menu)
    outcome = run_command("plan k --keep menu.csv --save menu.csv")
    expect outcome.exit_code == 1 and outcome.stdout.ends_with(changes)
    expect scenarios.read_file("menu.csv")
      == lock_header
        + "1,Monday,lunch,Main hall,Flan,yes\n1,Monday,lunch,Nut-free,Cod bake,\n"
        + "1,Tuesday,lunch,Main hall,Chilli,\n1,Tuesday,lunch,Nut-free,Chilli,\n"
  })
}

test "a broken lock is marked and counted, and the exit code is 1 even with no gap" with scenarios {
  menu = lock_header
    + "1,Monday,lunch,Main hall,Stew,\n1,Monday,lunch,Nut-free,Flan,yes\n"
    + "1,Tuesday,lunch,Main hall,Flan,yes\n1,Tuesday,lunch,Nut-free,Chilli,\n"
  changes = """
    Changes: 2
      Week 1, Monday, lunch, Main hall: Stew -> Flan (not a dish for this meal)
      Week 1, Tuesday, lunch, Main hall: Flan -> Chilli (no room) ** LOCK BROKEN **
    Locks broken: 1

    """
  with_kitchen(flan_kitchen(), () => {
    write_file("menu.csv", menu)
    expect run_command("plan k --keep menu.csv --save menu.csv")
      == CommandResult { exit_code: 1, stdout: "{flan_plan}\n{changes}" }

    // The replacement was saved unlocked, so nothing is broken the next time.
    expect run_command("plan k --keep menu.csv")
      == CommandResult { stdout: "{flan_plan}\nChanges: 0\n" }
  })
}

test "a misspelled lock and an unsafe one are counted ahead of what's not used" with scenarios {
  var sketch = flan_kitchen(flour_may_contain: "peanut")
  sketch.stray_declarations = ["Rice,Mill,none,"]
  menu = lock_header
    + "1,Monday,lunch,Main hall,Cod bkae,yes\n1,Monday,lunch,Nut-free,Flan,yes\n"
    + "1,Tuesday,lunch,Main hall,Chilli,\n1,Tuesday,lunch,Nut-free,Chilli,\n"
  ending = """
    Changes: 2
      Week 1, Monday, lunch, Main hall: Cod bkae -> Cod bake (not a dish for this meal) ** LOCK BROKEN **
      Week 1, Monday, lunch, Nut-free: Flan -> Cod bake (not safe) ** LOCK BROKEN **
    Locks broken: 2

    Not used, so check these for mistakes:
      declarations.csv, line 5: prices.csv has no "Rice" from "Mill"

    """
  with_kitchen(sketch, () => {
    write_file("menu.csv", menu)
    outcome = run_command("plan k --keep menu.csv")
    expect outcome.exit_code == 1 and outcome.stdout.ends_with(ending)
  })
}

test "a lock that gives way to an allergic diner and leaves a gap is marked" with scenarios {
  sketch = Sketch {
    ..staff_kitchen(60, flour_may_contain: "peanut"),
    recipes: [flan, Recipe { ..cod_bake, oven: 25 }, pastry],
  }

  ending = """
    Changes: 1
      Week 1, Monday, lunch, Main hall: Flan -> ** GAP ** (no room) ** LOCK BROKEN **
    Locks broken: 1

    """
  with_kitchen(sketch, () => {
    write_file("menu.csv", "{lock_header}1,Monday,lunch,Main hall,Flan,yes\n")
    outcome = run_command("plan k --keep menu.csv")
    expect outcome.exit_code == 1 and outcome.stdout.ends_with(ending)
  })
}
