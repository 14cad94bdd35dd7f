// These tests run the real main on a simulated machine, with a kitchen in the folder k.
import sim
import server/scenarios { CommandResult, run_command, write_file }
import ./kitchen
import ./model { Model }
import ./model_locks
import ./model_menus
import ./model_printout
import ./samples
import ./sketches {
  Day, Food, Group, Recipe, Sketch, beans, chilli, cod_bake, coeliac, flan, main_hall, nut_free,
  pastry,
}
import ./sketches {
  chilli_kitchen, cod_kitchen, flan_kitchen, oven_kitchen, pie_kitchen, roast_kitchen,
  staff_kitchen,
}
import ./world_files { files_of }
import ./worlds { varied_world }

fn with_files(texts: kitchen.Files, scene: fn()) {
  files: List<(Str, [u8])> = [
    ("k/kitchen.txt", texts.kitchen),
    ("k/recipes.txt", texts.recipes),
    ("k/prices.csv", texts.prices),
    ("k/declarations.csv", texts.declarations),
  ]
  scenarios.run(main, autostart: false, files: files, scene)
}

fn with_sample(scene: fn()) { with_files(samples.files(), scene) }

fn with_kitchen(sketch: Sketch, scene: fn()) { with_files(sketch.files(), scene) }

fn refused(message: Str) -> CommandResult {
  CommandResult { exit_code: 2, stderr: "menu: {message}\n" }
}

test "trace shows every dish's allergens down to the ingredient" with scenarios {
  expected = """
    Pie
      contains milk: Pie > Butter (Acme)
      contains milk: Pie > Sauce > Butter (Acme)
      contains gluten; may contain soy: Pie > Sauce > Flour (Acme)
      contains celery: Pie > Sauce > Stock > Celery (Acme)
      Safe for: Hall
      NOT safe for: No celery

    Pilaf
      undeclared: Pilaf > Spice mix (Market)
      Safe for: Hall
      NOT safe for: No celery

    Plain rice
      every ingredient is declared, with no allergens
      Safe for: Hall, No celery

    """
  with_sample(() => {
    expect run_command("trace k") == CommandResult { stdout: expected }
  })
}

test "trace takes the name of any recipe" with scenarios {
  with_sample(() => {
    expect run_command("trace k stock").stdout
      .starts_with("Stock\n  contains celery: Stock > Celery")
    expect run_command("trace k Stock Celery") == refused(`there's no recipe called "Celery"`)
  })
}

test "any one space in the files can be a no-break space" with scenarios {
  all_declared = samples.declarations_text + "\nSpice mix,Market,none,"
  sample = kitchen.Files {
    ..samples.files(settings: samples.kitchen_text.replace("oven: 60", "oven: 60 min")),
    declarations: all_declared,
  }

  (name, text) = each(
    ("declarations.csv", sample.declarations),
    ("prices.csv", sample.prices),
    ("recipes.txt", sample.recipes),
    ("kitchen.txt", sample.kitchen),
  )
  with_files(sample, () => {
    expected = run_command("trace k").stdout
    for at, byte in text.bytes {
      if byte != ' ' { continue }
      write_file("k/{name}", "{text[..at]}\u{a0}{text[at + 1..]}")
      expect run_command("trace k").stdout.replace("\u{a0}", " ") == expected
    }
  })
}

test "a name can't send control characters to the terminal" with scenarios {
  with_sample(() => {
    write_file("k/recipes.txt", samples.recipes_text.replace("Pilaf", "Pi\u{1b}[2Jlaf"))
    expect run_command("trace k").stdout.contains("undeclared: Pi\u{fffd}[2Jlaf > Spice mix")
  })
}

test "a missing file, a mistake in one and a wrong command all exit with 2" with scenarios {
  with_sample(() => {
    expect run_command("trace x") == refused(`"x/kitchen.txt": no such file or folder`)
    expect run_command("cook k").exit_code == 2
    write_file("k/declarations.csv", samples.declarations_text.replace("milk", "mlik"))
    expect run_command("trace k") == refused(
      `declarations.csv, line 2: "mlik" isn't under [allergens] in kitchen.txt. `
        + "Another word for a listed allergen goes after that allergen's colon"
    )
  })
}

test "plan exits with 0 if every meal is filled, and with 1 if there's a gap" with scenarios {
  with_sample(() => {
    full = run_command("plan k --seed 7")
    expect full.exit_code == 0 and full.stderr == "" and not full.stdout.contains("GAP")
    expect full.stdout.contains("\n  lunch  Plain rice  10 portions  3.00  for Hall, No celery\n")

    write_file(
      "k/declarations.csv",
      samples.declarations_text.replace("Rice,Acme,none", "Rice,Acme,"),
    )
    partial = run_command("plan k")
    expect partial.exit_code == 1 and partial.stdout.count("** GAP **") == 2
    expect partial.stdout.contains("\n    undeclared: Plain rice > Rice (Acme)\n")
  })
}

test "a declaration that matches no ingredient is reported" with scenarios {
  (name, supplier) = each(("Rcie", "Acme"), ("Rice", "Acme Ltd"), ("ditto", "ditto"))
  with_sample(() => {
    write_file("k/declarations.csv", "{samples.declarations_text}\n{name},{supplier},celery,")
    outcome = run_command(each("plan k", "trace k", "trace k Pilaf"))
    expect outcome.exit_code == 0 and outcome.stdout.ends_with("""

      Not used, so check these for mistakes:
        declarations.csv, line 6: prices.csv has no "{name}" from "{supplier}"

      """)
  })
}

test "a dish that has lost its meals line is reported" with scenarios {
  with_sample(() => {
    write_file("k/recipes.txt", samples.recipes_text.replace("meals: lunch\noven", "oven"))
    expect run_command("plan k").stdout
      .ends_with("\n  recipes.txt, line 1: [Pie] has no meals, and isn't in another recipe\n")
  })
}

test "an allergen's plural can't be listed as another allergen" with scenarios {
  allergens: List<Text> = ["Peanuts", "gluten: wheat", "peanut: groundnut"]
  with_kitchen(Sketch { ..chilli_kitchen(beans_may_contain: "peanuts"), allergens }, () => {
    expect run_command(each("plan k", "trace k")) == refused(
      `kitchen.txt, line 9: "peanut" differs from "Peanuts" on line 7 only by a final "s" or "es", `
        + "so they can't be on different lines"
    )
  })
}

test "the cook is told where a new word for an allergen goes" with scenarios {
  with_kitchen(chilli_kitchen(beans_may_contain: "groundnut"), () => {
    expect run_command("trace k") == refused(
      `declarations.csv, line 2: "groundnut" isn't under [allergens] in kitchen.txt. `
        + "Another word for a listed allergen goes after that allergen's colon"
    )
  })
}

test "a group's name can't have a comma" with scenarios {
  var sketch = chilli_kitchen()
  sketch.groups[1].name = "No peanut, gluten"
  with_kitchen(sketch, () => {
    expect run_command(each("trace k", "plan k"))
      == refused("kitchen.txt, line 18: a group's name can't have a comma")
  })
}

test "an undeclared ingredient's trail names what it may contain" with scenarios {
  expected = """
    Chilli
      undeclared; may contain peanut: Chilli > Beans (Mill)
      Safe for: Main hall
      NOT safe for: Nut-free, Coeliac

    """
  with_kitchen(chilli_kitchen(beans_contain: "", beans_may_contain: "peanuts"), () => {
    expect run_command("trace k chilli") == CommandResult { stdout: expected }
  })
}

test "a gap's reasons name what an undeclared ingredient may contain, if it's avoided"
    with scenarios {
  expected = """
    Week 1, Monday: cost 2.00, oven 0 of 0 min, stove 30 of 60 min
      lunch  Chilli     10 portions  2.00  for Main hall
      lunch  ** GAP **   5 portions        for Nut-free, Coeliac

    Week 1    2.00
    Total     2.00
    Budget  100.00
    Left     98.00

    Group      Meals  Gaps  Dishes  Closest repeat
    Main hall      1     0       1  none
    Nut-free       0     1       0  none
    Coeliac        0     1       0  none

    Undeclared, so kept from every allergic diner: Beans

    No lunch for Nut-free on 1 day
      No dish is safe for this group:
        undeclared; may contain peanut: Chilli > Beans (Mill)

    No lunch for Coeliac on 1 day
      No dish is safe for this group:
        undeclared: Chilli > Beans (Mill)

    """
  with_kitchen(chilli_kitchen(beans_contain: "", beans_may_contain: "peanuts"), () => {
    expect run_command("plan k") == CommandResult { exit_code: 1, stdout: expected }
  })
}

test "the stove goes to two allergic diners before twenty others" with scenarios {
  sketch = Sketch {
    ..chilli_kitchen(),
    days: [Day { name: "Monday", stove: 30 }],
    groups: [main_hall, nut_free],
    recipes: [
      Recipe { name: "Satay", makes: "20 portions", stove: 30, lines: ["1 kg Satay sauce"] },
      chilli,
    ],
    foods: [beans, Food { name: "Satay sauce", price: "5.00", contains: "peanuts" }],
  }

  expected = """
    Week 1, Monday: cost 0.40, oven 0 of 0 min, stove 30 of 30 min
      lunch  Chilli      2 portions  0.40  for Nut-free
      lunch  ** GAP **  20 portions        for Main hall

    Week 1    0.40
    Total     0.40
    Budget  100.00
    Left     99.60

    Group      Meals  Gaps  Dishes  Closest repeat
    Main hall      0     1       0  none
    Nut-free       1     0       1  none

    No lunch for Main hall on 1 day
      Week 1, Monday: no safe dish fits beside the rest of the menu.
        Stove: 0 min left. Satay needs 30 min, and 1 other needs at least that.

    """
  with_kitchen(sketch, () => {
    expect run_command("plan k") == CommandResult { exit_code: 1, stdout: expected }
  })
}

test "the money goes to allergic diners first, even on another day" with scenarios {
  expected = """
    Week 1, Monday: cost 0.00, oven 0 of 60 min, stove 0 of 0 min
      lunch  ** GAP **  12 portions    for Main hall, Coeliac

    Week 1, Tuesday: cost 2.00, oven 0 of 0 min, stove 30 of 60 min
      lunch  Risotto     2 portions  2.00  for Coeliac
      lunch  ** GAP **  10 portions        for Main hall

    Week 1  2.00
    Total   2.00
    Budget  4.99
    Left    2.99

    Group      Meals  Gaps  Dishes  Closest repeat
    Main hall      0     2       0  none
    Coeliac        1     1       1  none

    No lunch for Main hall on 2 days
      Week 1, Monday: no safe dish fits beside the rest of the menu.
        Budget: 2.99 left. Pie needs 3.00, and 1 other needs at least that.
        Stove: 0 min left. Risotto needs 30 min.
      Week 1, Tuesday: no safe dish fits beside the rest of the menu.
        Budget: 2.99 left. Pie needs 3.00, and 1 other needs at least that.
        Oven: 0 min left. Pie needs 40 min.

    No lunch for Coeliac on 1 day
      Week 1, Monday: no safe dish fits beside the rest of the menu.
        Stove: 0 min left. Risotto needs 30 min.
      The other dishes aren't safe for this group:
        contains gluten: Pie > Flour (Mill)

    """
  with_kitchen(pie_kitchen("4.99"), () => {
    expect run_command("plan k") == CommandResult { exit_code: 1, stdout: expected }
  })
}

test "the money that's left still feeds the others" with scenarios {
  expected = """
    Week 1, Monday: cost 3.00, oven 40 of 60 min, stove 0 of 0 min
      lunch  Pie        10 portions  3.00  for Main hall
      lunch  ** GAP **   2 portions        for Coeliac

    Week 1, Tuesday: cost 2.00, oven 0 of 0 min, stove 30 of 60 min
      lunch  Risotto     2 portions  2.00  for Coeliac
      lunch  ** GAP **  10 portions        for Main hall

    Week 1  5.00
    Total   5.00
    Budget  5.00
    Left    0.00

    Group      Meals  Gaps  Dishes  Closest repeat
    Main hall      1     1       1  none
    Coeliac        1     1       1  none

    No lunch for Main hall on 1 day
      Week 1, Tuesday: no safe dish fits beside the rest of the menu.
        Budget: 0.00 left. Pie needs 3.00, and 1 other needs at least that.
        Oven: 0 min left. Pie needs 40 min.

    No lunch for Coeliac on 1 day
      Week 1, Monday: no safe dish fits beside the rest of the menu.
        Budget: 0.00 left. Risotto needs 2.00.
        Stove: 0 min left. Risotto needs 30 min.
      The other dishes aren't safe for this group:
        contains gluten: Pie > Flour (Mill)

    """
  with_kitchen(pie_kitchen("5.00"), () => {
    expect run_command("plan k") == CommandResult { exit_code: 1, stdout: expected }
  })
}

fn unpadded_lines(output: Str) -> List<Text> {
  output.lines().map(line => model_printout.unpadded(line))
}

test "the printed plan keeps every rule, and its figures and reasons are true" (seed: u32)
    with scenarios {
  model = Model(varied_world(seed))
  files = files_of(model.world, seed)
  with_files(files, () => {
    outcome = run_command("plan k --seed {seed}")
    printed = unpadded_lines(outcome.stdout)
    plans = model_printout.read_plans(model.world, printed)
    expect model.cost_if_allowed(plans) is not none

    expect printed
      == model_printout.plan_lines(model, plans)
        + model_printout.gap_lines(model, plans)
        + model_printout.unused_lines(model.world, files)

    has_gap = plans.flatten().has(none)
    expect outcome.exit_code == (if has_gap { 1 } else { 0 }) and outcome.stderr == ""
  })
}

test "the printed trails are real, and lead to every allergen" (seed: u32) with scenarios {
  world = varied_world(seed)
  files = files_of(world, seed)
  with_files(files, () => {
    for recipe in 0..world.recipes.size {
      expect unpadded_lines(run_command("trace k r{recipe}").stdout)
        == model_printout.trace_lines(world, recipe) + model_printout.unused_lines(world, files)
    }
  })
}

test "every allergen in an ingredient's own row shows in the trace of each dish that it's in"
    with scenarios {
  seed = each(0..150)
  world = varied_world(seed)
  with_files(files_of(world, seed), () => {
    for recipe in 0..world.recipes.size {
      printed = unpadded_lines(run_command("trace k r{recipe}").stdout)
      for (food, allergen) in model_printout.allergens_in_rows(world, recipe) {
        expect printed.any(line => {
          line.contains(" > {food} (") and line.cut(':').0.contains(" {allergen}")
        })
      }
    }
  })
}

const menu_header = "week,day,meal,group,dish\n"

const flan_menu = """
  week,day,meal,group,dish
  1,Monday,lunch,Main hall,Flan
  1,Monday,lunch,Nut-free,Flan
  1,Tuesday,lunch,Main hall,Chilli
  1,Tuesday,lunch,Nut-free,Chilli

  """

const flan_plan = """
  Week 1, Monday: cost 6.60, oven 90 of 90 min, stove 0 of 90 min
    lunch  Flan  22 portions  6.60  for Main hall, Nut-free

  Week 1, Tuesday: cost 4.40, oven 0 of 0 min, stove 90 of 90 min
    lunch  Chilli  22 portions  4.40  for Main hall, Nut-free

  Week 1  11.00
  Total   11.00
  Budget  50.00
  Left    39.00

  Group      Meals  Gaps  Dishes  Closest repeat
  Main hall      2     0       2  none
  Nut-free       2     0       2  none

  """

test "a plan is saved with a row for each group's meal" with scenarios {
  with_kitchen(flan_kitchen(), () => {
    expect run_command("plan k --save menu.csv") == CommandResult { stdout: flan_plan }
    expect scenarios.read_file("menu.csv") == flan_menu
  })
}

test "a gap is saved as a blank dish" with scenarios {
  with_kitchen(pie_kitchen("4.99"), () => {
    expect run_command("plan k --save menu.csv").exit_code == 1
    expect scenarios.read_file("menu.csv")
      == menu_header
        + "1,Monday,lunch,Main hall,\n1,Monday,lunch,Coeliac,\n"
        + "1,Tuesday,lunch,Main hall,\n1,Tuesday,lunch,Coeliac,Risotto\n"
  })
}

test "a file that isn't a menu is never saved over" with scenarios {
  files = flan_kitchen().files()
  (name, text) = each(
    ("k/prices.csv", files.prices),
    ("k/kitchen.txt", files.kitchen),
    ("empty.csv", ""),
    ("fewer.csv", "week,day,meal,group\n"),
    ("more.csv", "week,day,meal,group,dish,notes\n"),
    ("titled.csv", "Spring term\n{flan_menu}"),
    ("quote.csv", "\"{flan_menu}"),
  )
  with_files(files, () => {
    write_file(name, text)
    expect run_command("plan k --save {name}")
      == refused("{name} doesn't have a menu's header, so it wasn't written over")
    expect scenarios.read_file(name) == text
  })
}

test "a file with a menu's header is saved over, whatever its rows are" with scenarios {
  earlier = each(
    concat(["\u{feff}\r\nGroup; DISH ;week;day;meal\r\n"]),
    concat([cod_menu]),
    concat([menu_header, "9,Sunday,tea,Staff,\"Scones"]),
    concat([menu_header, "1,Monday,lunch,Main hall,Cr", [0xe8], "me\n"]),
  )
  with_kitchen(flan_kitchen(), () => {
    write_file("menu.csv", earlier)
    expect run_command("plan k --save menu.csv").exit_code == 0
    expect scenarios.read_file("menu.csv") == flan_menu
  })
}

test "a save that fails prints no plan, and leaves the file as it was" with scenarios {
  with_kitchen(flan_kitchen(), () => {
    write_file("menu.csv", menu_header)
    scenarios.main_host().edit_disk(disk => { disk.free_bytes = 0 })
    outcome = run_command("plan k --save {each("menu.csv", "missing/menu.csv", "k")}")
    expect outcome.exit_code == 2 and outcome.stdout == "" and outcome.stderr.starts_with("menu: ")
    expect scenarios.read_file("menu.csv") == menu_header
  })
}

test "a crash or a failing disk leaves the old menu or the new one" with scenarios {
  with_kitchen(flan_kitchen(), () => {
    write_file("menu.csv", menu_header)
    scenarios.check_all_or_nothing("plan k --save menu.csv")
  })
}

test "a menu that was just saved passes the check" with scenarios {
  with_kitchen(flan_kitchen(), () => {
    expect run_command("plan k --save menu.csv").exit_code == 0
    expect run_command("check k menu.csv")
      == CommandResult { stdout: "Problems: 0. Cost 11.00 of 50.00.\n" }
  })
}

test "a check lists every problem, day by day" with scenarios {
  sketch = Sketch {
    ..flan_kitchen("10.00", flour_may_contain: "peanut"),
    days: [Day { name: "Monday", oven: 60, stove: 90 }, Day { name: "Tuesday", stove: 30 }],
    groups: [main_hall, nut_free, coeliac],
  }

  menu = """
    group;dish;week;day;meal
    main HALL;chilli;1;tuesday;lunch
    Coeliac;Pastry;1;Tuesday;lunch
    Coeliac;Stew;1;Monday;lunch
    Nut-free;FLAN;1;Monday;lunch
    Main hall;Flan;1;Monday;lunch

    """
  expected = """
    Week 1, Monday, lunch, Nut-free: Flan is not safe
      may contain peanut: Flan > Pastry > Flour (Mill)
    Week 1, Monday, lunch, Coeliac: Stew is not a dish for this meal
    Week 1, Monday: oven 90 of 60 min
    Week 1, Tuesday, lunch, Nut-free: no dish
    Week 1, Tuesday, lunch, Coeliac: Pastry is not a dish for this meal
    Week 1, Tuesday: stove 60 of 30 min
    Over budget by 0.60
    Problems: 7. Cost 10.60 of 10.00.

    """
  with_kitchen(sketch, () => {
    write_file("menu.csv", menu)
    expect run_command("check k menu.csv") == CommandResult { exit_code: 1, stdout: expected }
  })
}

test "a checked menu can spend the budget to the last cent" with scenarios {
  (budget, exit_code, stdout) = each(
    ("11.00", u8(0), "Problems: 0. Cost 11.00 of 11.00.\n"),
    ("10.99", u8(1), "Over budget by 0.01\nProblems: 1. Cost 11.00 of 10.99.\n"),
  )
  with_kitchen(flan_kitchen(budget), () => {
    write_file("menu.csv", flan_menu)
    expect run_command("check k menu.csv") == CommandResult { exit_code, stdout }
  })
}

test "a check adds up a day's time exactly, even past the range of an Int" with scenarios {
  slowest = Sketch {
    ..flan_kitchen(),
    meals: "a, b, c",
    groups: [Group { ..main_hall, diners: 900_000 }, nut_free],
    recipes: [
      Recipe { name: "Flan", makes: "1 portion", meals: "a, b, c", lines: ["4 kg Pastry"] },
      Recipe { ..pastry, makes: "0.001 g", oven: 1_000_000, lines: ["0.001 g Flour"] },
    ],
  }

  rows = ["a", "b", "c"].map(meal => "1,Monday,{meal},Main hall,Flan\n").join("")
  with_kitchen(slowest, () => {
    write_file("menu.csv", menu_header + rows)
    expect run_command("check k menu.csv").stdout
      .contains("\nWeek 1, Monday: oven 10800000000000000000 of 90 min\n")
  })
}

test "a mistake in a menu, or a missing one, gives no answer" with scenarios {
  with_kitchen(flan_kitchen(), () => {
    expect run_command("check k menu.csv") == refused(`"menu.csv": no such file or folder`)
    write_file(
      "menu.csv",
      "{menu_header}1,Monday,lunch,Main hall,Flan\n1,Monday,lunch,Nutfree,Flan\n",
    )
    expect run_command("check k menu.csv")
      == refused(`menu.csv, line 3: "Nutfree" isn't one of the groups in kitchen.txt`)
  })
}

test "a check prints just the model's problems, and passes just a sound menu" (seed: u32)
    with scenarios {
  model = Model(varied_world(seed))
  files = files_of(model.world, seed)
  saved = model_menus.earlier_menu(model.world, seed)
  with_files(files, () => {
    write_file("menu.csv", model_menus.menu_text(model.world, saved, seed))
    outcome = run_command("check k menu.csv")
    expect unpadded_lines(outcome.stdout)
      == model_menus.check_lines(model, saved) + model_printout.unused_lines(model.world, files)
    expect outcome.exit_code == (if model_menus.is_sound(model, saved) { 0 } else { 1 })
  })
}

test "a dish that's no longer safe is the only row to change, and the menu is saved in place"
    with scenarios {
  expected = """
    Week 1, Monday: cost 8.00, oven 80 of 90 min, stove 0 of 90 min
      lunch  Flan      20 portions  6.00  for Main hall
      lunch  Cod bake   2 portions  2.00  for Nut-free

    Week 1, Tuesday: cost 4.40, oven 0 of 0 min, stove 90 of 90 min
      lunch  Chilli  22 portions  4.40  for Main hall, Nut-free

    Week 1  12.40
    Total   12.40
    Budget  50.00
    Left    37.60

    Group      Meals  Gaps  Dishes  Closest repeat
    Main hall      2     0       2  none
    Nut-free       2     0       2  none

    Changes: 1
      Week 1, Monday, lunch, Nut-free: Flan -> Cod bake (not safe)

    """
  with_kitchen(flan_kitchen(flour_may_contain: "peanut"), () => {
    write_file("menu.csv", flan_menu)
    expect run_command("plan k --keep menu.csv --save menu.csv")
      == CommandResult { stdout: expected }
    expect scenarios.read_file("menu.csv")
      == flan_menu.replace("Nut-free,Flan", "Nut-free,Cod bake")
  })
}

test "a few rows pin their dishes, as far as there's room" with scenarios {
  pins = menu_header
    + "1,Monday,lunch,Main hall,Cod bake\n1,Monday,lunch,Nut-free,Cod bake\n"
    + "1,Tuesday,lunch,Main hall,Stew\n"
  expected = """
    Week 1, Monday: cost 8.00, oven 80 of 90 min, stove 0 of 90 min
      lunch  Flan      20 portions  6.00  for Main hall
      lunch  Cod bake   2 portions  2.00  for Nut-free

    Week 1, Tuesday: cost 4.40, oven 0 of 0 min, stove 90 of 90 min
      lunch  Chilli  22 portions  4.40  for Main hall, Nut-free

    Week 1  12.40
    Total   12.40
    Budget  20.00
    Left     7.60

    Group      Meals  Gaps  Dishes  Closest repeat
    Main hall      2     0       2  none
    Nut-free       2     0       2  none

    Changes: 2
      Week 1, Monday, lunch, Main hall: Cod bake -> Flan (no room)
      Week 1, Tuesday, lunch, Main hall: Stew -> Chilli (not a dish for this meal)

    """
  with_kitchen(flan_kitchen("20.00"), () => {
    write_file("menu.csv", pins)
    expect run_command("plan k --keep menu.csv") == CommandResult { stdout: expected }
    expect scenarios.read_file("menu.csv") == pins
  })
}

test "a kept row gives way to an allergic diner's meal" with scenarios {
  sketch = Sketch {
    ..oven_kitchen(60, flour_may_contain: "peanut"),
    recipes: [Recipe { ..flan, oven: 25 }, Recipe { ..cod_bake, oven: 30 }, pastry],
  }

  expected = """
    Week 1, Monday: cost 2.00, oven 30 of 60 min, stove 0 of 0 min
      lunch  Cod bake    2 portions  2.00  for Nut-free
      lunch  ** GAP **  20 portions        for Main hall

    Week 1   2.00
    Total    2.00
    Budget  50.00
    Left    48.00

    Group      Meals  Gaps  Dishes  Closest repeat
    Main hall      0     1       0  none
    Nut-free       1     0       1  none

    No lunch for Main hall on 1 day
      Week 1, Monday: no safe dish fits beside the rest of the menu.
        Oven: 30 min left. Flan needs 50 min, and 1 other needs at least that.

    Changes: 1
      Week 1, Monday, lunch, Main hall: Flan -> ** GAP ** (no room)

    """
  with_kitchen(sketch, () => {
    write_file("menu.csv", "{menu_header}1,Monday,lunch,Main hall,Flan\n")
    expect run_command("plan k --keep menu.csv") == CommandResult { exit_code: 1, stdout: expected }
  })
}

test "the changes are counted even if there are none" with scenarios {
  with_kitchen(flan_kitchen(), () => {
    write_file("menu.csv", each(flan_menu, menu_header))
    expect run_command("plan k --keep menu.csv")
      == CommandResult { stdout: "{flan_plan}\nChanges: 0\n" }
  })
}

test "a mistake in the kept menu, or in the kitchen, saves nothing" with scenarios {
  with_kitchen(flan_kitchen(), () => {
    mistaken = "{flan_menu}1,Monday,lunch,Nut-free,\n"
    write_file("menu.csv", mistaken)
    expect run_command("plan k --keep menu.csv --save menu.csv")
      == refused("menu.csv, line 6: this group's meal already has a row, on line 3")
    expect run_command("plan k --keep old.csv --save menu.csv")
      == refused(`"old.csv": no such file or folder`)
    write_file("k/prices.csv", "")
    expect run_command("plan k --save menu.csv").exit_code == 2
    expect scenarios.read_file("menu.csv") == mistaken
  })
}

test "a mended plan keeps every rule, lists just its changes, and is saved as it's printed" (
  seed: u32,
) with scenarios {
  model = Model(varied_world(seed))
  files = files_of(model.world, seed)
  kept = model_menus.earlier_menu(model.world, seed)
  locks = each(none, some(model_locks.some_locks(kept, seed)))
  with_files(files, () => {
    write_file("menu.csv", model_menus.menu_text(model.world, kept, seed, locks))
    outcome = run_command("plan k --seed {seed} --keep menu.csv --save menu.csv")
    printed = unpadded_lines(outcome.stdout)
    plans = model_printout.read_plans(model.world, printed)
    expect model.cost_if_allowed(plans) is not none

    expect printed
      == model_printout.plan_lines(model, plans)
        + model_printout.gap_lines(model, plans)
        + model_menus.change_lines(model, kept, plans, locks else [])
        + model_printout.unused_lines(model.world, files)

    held = locks.map(locked => model_locks.held(locked, kept, plans))
    expect outcome.exit_code == (if plans.flatten().has(none) or held != locks { 1 } else { 0 })
    expect scenarios.read_file("menu.csv") == model_menus.saved_text(model.world, plans, held)
  })
}

test "whichever step of a save the disk fails, an exit with 2 leaves the file as it was"
    with scenarios {
  step = each(0..12)
  (name, before) = each(("menu.csv", some(menu_header)), ("new.csv", none))
  with_kitchen(flan_kitchen(), () => {
    write_file("menu.csv", menu_header)
    scenarios.main_host().edit_disk(disk => { disk.failing_changes = [step] })
    outcome = run_command("plan k --keep menu.csv --save {name}")
    if outcome.exit_code == 0 {
      expect scenarios.read_file(name) == flan_menu
    } else {
      expect outcome.exit_code == 2 and outcome.stdout == ""
      expect scenarios.read_file(name) == before
    }
  })
}

const lock_header = "week,day,meal,group,dish,locked\n"

const cod_menu = """
  week,day,meal,group,dish,locked
  1,Monday,lunch,Main hall,Cod bake,yes
  1,Monday,lunch,Nut-free,Cod bake,
  1,Tuesday,lunch,Main hall,Flan,
  1,Tuesday,lunch,Nut-free,Flan,

  """

test "a check judges a locked row like any other" with scenarios {
  stdout = "Over budget by 3.10\nProblems: 1. Cost 28.60 of 25.50.\n"
  with_kitchen(cod_kitchen("25.50"), () => {
    write_file("menu.csv", cod_menu)
    expect run_command("check k menu.csv") == CommandResult { exit_code: 1, stdout }
  })
}

test "a mistake in a lock gives its line, and no answer" with scenarios {
  (rows, message) = each(
    (
      "1,Monday,lunch,Main hall,Flan,yes\n1,Monday,lunch,Nut-free,Flan,maybe\n",
      `line 3: locked should be yes, no or blank, and not "maybe"`,
    ),
    ("1,Monday,lunch,Main hall,,yes\n", "line 2: a locked row needs a dish"),
  )
  with_kitchen(flan_kitchen(), () => {
    write_file("menu.csv", lock_header + rows)
    expect run_command(each("plan k --keep menu.csv", "check k menu.csv"))
      == refused("menu.csv, {message}")
  })
}

test "a sound menu is saved with its locks" with scenarios {
  expected = """
    Week 1, Monday: cost 22.00, oven 60 of 90 min, stove 0 of 90 min
      lunch  Cod bake  22 portions  22.00  for Main hall, Nut-free

    Week 1, Tuesday: cost 6.60, oven 90 of 90 min, stove 0 of 90 min
      lunch  Flan  22 portions  6.60  for Main hall, Nut-free

    Week 1  28.60
    Total   28.60
    Budget  50.00
    Left    21.40

    Group      Meals  Gaps  Dishes  Closest repeat
    Main hall      2     0       2  none
    Nut-free       2     0       2  none

    Changes: 0

    """
  with_kitchen(cod_kitchen("50.00"), () => {
    write_file("menu.csv", cod_menu)
    expect run_command("plan k --keep menu.csv --save menu.csv")
      == CommandResult { stdout: expected }
    expect scenarios.read_file("menu.csv") == cod_menu
  })
}

test "the lock column is saved last, even if no row is locked" with scenarios {
  (rows, mark) = each(
    ("", ""),
    ("No;1;Monday;lunch;Main hall;Flan\n", ""),
    ("YES;1;Monday;lunch;Main hall;FLAN\n", "yes"),
  )
  with_kitchen(flan_kitchen(), () => {
    write_file("menu.csv", "Locked;week;day;meal;group;dish\n{rows}")
    expect run_command("plan k --keep menu.csv --save new.csv").exit_code == 0
    expect scenarios.read_file("new.csv")
      == lock_header
        + "1,Monday,lunch,Main hall,Flan,{mark}\n1,Monday,lunch,Nut-free,Flan,\n"
        + "1,Tuesday,lunch,Main hall,Chilli,\n1,Tuesday,lunch,Nut-free,Chilli,\n"
  })
}

test "a lock can't keep a dish that's unsafe, unknown or has no oven, and isn't passed on"
    with scenarios {
  menu = lock_header
    + "1,Monday,lunch,Main hall,Flan,yes\n1,Monday,lunch,Nut-free,Flan,yes\n"
    + "1,Tuesday,lunch,Main hall,Cod bake,yes\n1,Tuesday,lunch,Nut-free,Stew,yes\n"
  changes = """
    Changes: 3
      Week 1, Monday, lunch, Nut-free: Flan -> Cod bake (not safe) ** LOCK BROKEN **
      Week 1, Tuesday, lunch, Main hall: Cod bake -> Chilli (no room) ** LOCK BROKEN **
      Week 1, Tuesday, lunch, Nut-free: Stew -> Chilli (not a dish for this meal) ** LOCK BROKEN **
    Locks broken: 3

    """
  with_kitchen(flan_kitchen(flour_may_contain: "peanut"), () => {
    write_file("menu.csv", menu)
    outcome = run_command("plan k --keep menu.csv --save menu.csv")
    expect outcome.exit_code == 1 and outcome.stdout.ends_with(changes)
    expect scenarios.read_file("menu.csv")
      == lock_header
        + "1,Monday,lunch,Main hall,Flan,yes\n1,Monday,lunch,Nut-free,Cod bake,\n"
        + "1,Tuesday,lunch,Main hall,Chilli,\n1,Tuesday,lunch,Nut-free,Chilli,\n"
  })
}

test "two ordinary rows change so that a locked one can stay" with scenarios {
  expected = """
    Week 1, Monday: cost 20.40, oven 40 of 90 min, stove 30 of 90 min
      lunch  Cod bake  20 portions  20.00  for Main hall
      lunch  Chilli     2 portions   0.40  for Nut-free

    Week 1, Tuesday: cost 4.60, oven 30 of 90 min, stove 60 of 90 min
      lunch  Chilli  20 portions  4.00  for Main hall
      lunch  Flan     2 portions  0.60  for Nut-free

    Week 1  25.00
    Total   25.00
    Budget  25.50
    Left     0.50

    Group      Meals  Gaps  Dishes  Closest repeat
    Main hall      2     0       2  none
    Nut-free       2     0       2  none

    Changes: 2
      Week 1, Monday, lunch, Nut-free: Cod bake -> Chilli (no room)
      Week 1, Tuesday, lunch, Main hall: Flan -> Chilli (no room)

    """
  with_kitchen(cod_kitchen("25.50"), () => {
    write_file("menu.csv", cod_menu)
    expect run_command("plan k --keep menu.csv") == CommandResult { stdout: expected }
  })
}

test "a row that says no is changed like any other" with scenarios {
  expected = """
    Week 1, Monday: cost 6.00, oven 20 of 90 min, stove 60 of 90 min
      lunch  Chilli    20 portions  4.00  for Main hall
      lunch  Cod bake   2 portions  2.00  for Nut-free

    Week 1, Tuesday: cost 6.60, oven 90 of 90 min, stove 0 of 90 min
      lunch  Flan  22 portions  6.60  for Main hall, Nut-free

    Week 1  12.60
    Total   12.60
    Budget  25.50
    Left    12.90

    Group      Meals  Gaps  Dishes  Closest repeat
    Main hall      2     0       2  none
    Nut-free       2     0       2  none

    Changes: 1
      Week 1, Monday, lunch, Main hall: Cod bake -> Chilli (no room)

    """
  with_kitchen(cod_kitchen("25.50"), () => {
    write_file("menu.csv", cod_menu.replace("yes", "No"))
    expect run_command("plan k --keep menu.csv") == CommandResult { stdout: expected }
  })
}

test "a lock holds even if that leaves a larger group a gap" with scenarios {
  menu = "Locked;week;day;meal;group;dish\nno;1;Monday;lunch;Main hall;Cod bake\n"
    + ";1;Monday;lunch;Nut-free;Cod bake\nYES;1;Monday;lunch;Staff;Flan\n"
  expected = """
    Week 1, Monday: cost 3.50, oven 50 of 60 min, stove 0 of 0 min
      lunch  Cod bake    2 portions  2.00  for Nut-free
      lunch  Flan        5 portions  1.50  for Staff
      lunch  ** GAP **  20 portions        for Main hall

    Week 1   3.50
    Total    3.50
    Budget  50.00
    Left    46.50

    Group      Meals  Gaps  Dishes  Closest repeat
    Main hall      0     1       0  none
    Nut-free       1     0       1  none
    Staff          1     0       1  none

    No lunch for Main hall on 1 day
      Week 1, Monday: no safe dish fits beside the rest of the menu.
        Oven: 10 min left. Cod bake needs 40 min, and 1 other needs at least that.

    Changes: 1
      Week 1, Monday, lunch, Main hall: Cod bake -> ** GAP ** (no room)

    """
  with_kitchen(staff_kitchen(60), () => {
    write_file("menu.csv", menu)
    expect run_command("plan k --keep menu.csv") == CommandResult { exit_code: 1, stdout: expected }
  })
}

test "a lock gives way just when an allergic diner can't be fed beside it" with scenarios {
  (oven, staff) = each((50, "Flan,yes"), (49, "Cod bake,"))
  with_kitchen(staff_kitchen(oven, flour_may_contain: "peanut"), () => {
    write_file("menu.csv", "{lock_header}1,Monday,lunch,Staff,Flan,yes\n")
    expect run_command("plan k --keep menu.csv --save menu.csv").exit_code == 1
    expect scenarios.read_file("menu.csv")
      == lock_header
        + "1,Monday,lunch,Main hall,,\n1,Monday,lunch,Nut-free,Cod bake,\n"
        + "1,Monday,lunch,Staff,{staff}\n"
  })
}

test "a warning under a singular or a plural of the priced name is refused" with scenarios {
  (row, typed, priced) = each(
    ("Bean,Mill,none,peanut", `"Bean" from "Mill"`, `"Beans" from "Mill"`),
    ("COD,mills,none,peanut", `"COD" from "mills"`, `"Cod" from "Mill"`),
  )
  with_kitchen(Sketch { ..flan_kitchen(), stray_declarations: [row] }, () => {
    write_file("menu.csv", flan_menu)
    expect run_command(each("check k menu.csv", "plan k", "trace k")) == refused(
      "declarations.csv, line 5: {typed} differs only by a final \"s\" or \"es\" from "
        + "{priced} in prices.csv"
    )
  })
}

test "a plural that's priced too, another supplier's row and other misspellings aren't refused"
    with scenarios {
  var sketch = flan_kitchen()
  sketch.foods.push(Food { name: "Bean", price: "1.00", may_contain: "peanut" })
  sketch.stray_declarations = ["Bean,Farm,none,peanut", "Baens,Mill,none,peanut"]
  stdout = """
    Problems: 0. Cost 11.00 of 50.00.

    Not used, so check these for mistakes:
      declarations.csv, line 6: prices.csv has no "Bean" from "Farm"
      declarations.csv, line 7: prices.csv has no "Baens" from "Mill"

    """
  with_kitchen(sketch, () => {
    write_file("menu.csv", flan_menu)
    expect run_command("check k menu.csv") == CommandResult { stdout }
  })
}

test "an allergic group gets a dearer dish so that both locks hold, on every seed" with scenarios {
  locked = "{lock_header}1,Monday,lunch,Hall,Roast,yes\n1,Monday,supper,Hall,Pie,yes\n"
  unlocked = "1,Monday,lunch,Nut-free,Roast,\n1,Monday,supper,Nut-free,Pie,\n"
  stdout = """
    Week 1, Monday: cost 152.60, oven 465 of 465 min, stove 0 of 0 min
      lunch   Roast  54 portions  70.20  for Hall
      lunch   Bake    7 portions  19.60  for Nut-free
      supper  Pie    54 portions  43.20  for Hall
      supper  Bake    7 portions  19.60  for Nut-free

    Week 1  152.60
    Total   152.60
    Budget  500.00
    Left    347.40

    Group     Meals  Gaps  Dishes  Closest repeat
    Hall          2     0       2  none
    Nut-free      2     0       1  same day

    Changes: 2
      Week 1, Monday, lunch, Nut-free: Roast -> Bake (no room)
      Week 1, Monday, supper, Nut-free: Pie -> Bake (no room)

    """
  with_kitchen(roast_kitchen(), () => {
    for seed in 1..=100 {
      write_file("menu.csv", locked + unlocked)
      expect run_command("plan k --seed {seed} --keep menu.csv --save menu.csv")
        == CommandResult { stdout }
      expect scenarios.read_file("menu.csv").map(text => text.count(",yes\n")) == 2
    }
  })
}

test "a broken lock is marked and counted, and the exit code is 1 even with no gap" with scenarios {
  menu = lock_header
    + "1,Monday,lunch,Main hall,Stew,\n1,Monday,lunch,Nut-free,Flan,yes\n"
    + "1,Tuesday,lunch,Main hall,Flan,yes\n1,Tuesday,lunch,Nut-free,Chilli,\n"
  changes = """
    Changes: 2
      Week 1, Monday, lunch, Main hall: Stew -> Flan (not a dish for this meal)
      Week 1, Tuesday, lunch, Main hall: Flan -> Chilli (no room) ** LOCK BROKEN **
    Locks broken: 1

    """
  with_kitchen(flan_kitchen(), () => {
    write_file("menu.csv", menu)
    expect run_command("plan k --keep menu.csv --save menu.csv")
      == CommandResult { exit_code: 1, stdout: "{flan_plan}\n{changes}" }

    // The replacement was saved unlocked, so nothing is broken the next time.
    expect run_command("plan k --keep menu.csv")
      == CommandResult { stdout: "{flan_plan}\nChanges: 0\n" }
  })
}

test "a misspelled lock and an unsafe one are counted ahead of what's not used" with scenarios {
  var sketch = flan_kitchen(flour_may_contain: "peanut")
  sketch.stray_declarations = ["Rice,Mill,none,"]
  menu = lock_header
    + "1,Monday,lunch,Main hall,Cod bkae,yes\n1,Monday,lunch,Nut-free,Flan,yes\n"
    + "1,Tuesday,lunch,Main hall,Chilli,\n1,Tuesday,lunch,Nut-free,Chilli,\n"
  ending = """
    Changes: 2
      Week 1, Monday, lunch, Main hall: Cod bkae -> Cod bake (not a dish for this meal) ** LOCK BROKEN **
      Week 1, Monday, lunch, Nut-free: Flan -> Cod bake (not safe) ** LOCK BROKEN **
    Locks broken: 2

    Not used, so check these for mistakes:
      declarations.csv, line 5: prices.csv has no "Rice" from "Mill"

    """
  with_kitchen(sketch, () => {
    write_file("menu.csv", menu)
    outcome = run_command("plan k --keep menu.csv")
    expect outcome.exit_code == 1 and outcome.stdout.ends_with(ending)
  })
}

test "a lock that gives way to an allergic diner and leaves a gap is marked" with scenarios {
  sketch = Sketch {
    ..staff_kitchen(60, flour_may_contain: "peanut"),
    recipes: [flan, Recipe { ..cod_bake, oven: 25 }, pastry],
  }

  ending = """
    Changes: 1
      Week 1, Monday, lunch, Main hall: Flan -> ** GAP ** (no room) ** LOCK BROKEN **
    Locks broken: 1

    """
  with_kitchen(sketch, () => {
    write_file("menu.csv", "{lock_header}1,Monday,lunch,Main hall,Flan,yes\n")
    outcome = run_command("plan k --keep menu.csv")
    expect outcome.exit_code == 1 and outcome.stdout.ends_with(ending)
  })
}

fn changed_meanwhile() -> CommandResult {
  refused("menu.csv changed while the menu was being planned, so nothing was saved")
}

test "locks that are added while the menu is being mended aren't saved over" with scenarios {
  with_kitchen(cod_kitchen("50.00"), () => {
    write_file("menu.csv", flan_menu)
    (outcome, _) = sim.pause_at_file_operation(
      11,
      1m,
      () => run_command("plan k --keep menu.csv --save menu.csv"),
      _ => write_file("menu.csv", cod_menu),
    )

    expect outcome == changed_meanwhile() and scenarios.read_file("menu.csv") == cod_menu
  })
}

fn put_menu(contents: Str?) {
  if contents is some(text) {
    write_file("menu.csv", text)
  } else {
    scenarios.remove_file("menu.csv")
  }
}

fn count_file_operations(command: Str) -> Int {
  var count = 0
  while sim.pause_at_file_operation(count + 1, 1m, () => run_command(command), _ => true).1
      is not none {
    count += 1
  }

  count
}

// A run's first two operations are its look at the file. The menu is planned between the last one
// that reads the inputs and the first one that saves.
test "whenever the file is edited, made or removed before the save, it's left that way"
    with scenarios {
  command = each("plan k", "plan k --keep old.csv")
  (before, edited) = each<(Text?, Text?)>(
    (menu_header, cod_menu),
    (menu_header, flan_menu),
    (flan_menu, cod_menu),
    (cod_menu, cod_menu.replace("Monday", "monday")),
    (menu_header, "no longer a menu"),
    (cod_menu, none),
    (none, cod_menu),
    (none, ""),
  )
  with_kitchen(flan_kitchen(), () => {
    write_file("old.csv", flan_menu)
    write_file("menu.csv", "")
    for operation in 3..=count_file_operations(command) + 3 {
      put_menu(before)
      (outcome, _) = sim.pause_at_file_operation(
        operation,
        1m,
        () => run_command("{command} --save menu.csv"),
        _ => put_menu(edited),
      )

      expect outcome == changed_meanwhile() and scenarios.read_file("menu.csv") == edited
    }
  })
}

test "a file that's written again with the same contents is still saved over" with scenarios {
  with_kitchen(flan_kitchen(), () => {
    write_file("menu.csv", menu_header)
    (outcome, _) = sim.pause_at_file_operation(
      each(1..=13),
      1m,
      () => run_command("plan k --keep menu.csv --save menu.csv"),
      _ => write_file("menu.csv", menu_header),
    )

    expect outcome.exit_code == 0 and scenarios.read_file("menu.csv") == flan_menu
  })
}

test "of two runs that save to one file, the slower one is refused" with scenarios {
  with_kitchen(cod_kitchen("50.00"), () => {
    write_file("menu.csv", menu_header)
    write_file("old.csv", cod_menu)
    (slower, faster) = sim.pause_at_file_operation(
      each(3..=10),
      1m,
      () => run_command("plan k --save menu.csv"),
      _ => run_command("plan k --keep old.csv --save menu.csv"),
    )

    expect slower == changed_meanwhile() and faster?.exit_code == 0
    expect scenarios.read_file("menu.csv") == cod_menu
  })
}

test "a file that gives way to a folder has changed too" with scenarios {
  with_kitchen(flan_kitchen(), () => {
    write_file("menu.csv", menu_header)
    (outcome, _) = sim.pause_at_file_operation(
      10,
      1m,
      () => run_command("plan k --save menu.csv"),
      _ => {
        scenarios.remove_file("menu.csv")
        write_file("menu.csv/inner", "")
      },
    )

    expect outcome == changed_meanwhile()
  })
}
