// `menu plan --keep`. The worked examples with locks are in locking.tests.
import server/scenarios { CommandResult, run_command, write_file }
import ../main { unpadded_lines, with_files, with_kitchen }
import ../model { Model }
import ../model_locks
import ../model_menus
import ../model_printout
import ../sketches {
  Day, Recipe, Sketch, cod_bake, flan, flan_kitchen, flan_menu, flan_plan, menu_header,
  oven_kitchen, pastry,
}
import ../world_files { files_of }
import ../worlds { varied_world }

test "a dish that's no longer safe is the only row to change, and the menu is saved in place"
    with scenarios {
  expected = """
    Week 1, Monday: cost 8.00, oven 80 of 90 min, stove 0 of 90 min
      lunch  Flan      20 portions  6.00  for Main hall
      lunch  Cod bake   2 portions  2.00  for Nut-free

    Week 1, Tuesday: cost 4.40, oven 0 of 0 min, stove 90 of 90 min
      lunch  Chilli  22 portions  4.40  for Main hall, Nut-free

    Week 1  12.40
    Total   12.40
    Budget  50.00
    Left    37.60

    Group      Meals  Gaps  Dishes  Closest repeat
    Main hall      2     0       2  none
    Nut-free       2     0       2  none

    Changes: 1
      Week 1, Monday, lunch, Nut-free: Flan -> Cod bake (not safe)

    """
  with_kitchen(flan_kitchen(flour_may_contain: "peanut"), () => {
    write_file("menu.csv", flan_menu)
    expect run_command("plan k --keep menu.csv --save menu.csv")
      == CommandResult { stdout: expected }
    expect scenarios.read_file("menu.csv")
      == flan_menu.replace("Nut-free,Flan", "Nut-free,Cod bake")
  })
}

test "a few rows pin their dishes, as far as there's room" with scenarios {
  pins = menu_header
    + "1,Monday,lunch,Main hall,Cod bake\n1,Monday,lunch,Nut-free,Cod bake\n"
    + "1,Tuesday,lunch,Main hall,Stew\n"
  expected = """
    Week 1, Monday: cost 8.00, oven 80 of 90 min, stove 0 of 90 min
      lunch  Flan      20 portions  6.00  for Main hall
      lunch  Cod bake   2 portions  2.00  for Nut-free

    Week 1, Tuesday: cost 4.40, oven 0 of 0 min, stove 90 of 90 min
      lunch  Chilli  22 portions  4.40  for Main hall, Nut-free

    Week 1  12.40
    Total   12.40
    Budget  20.00
    Left     7.60

    Group      Meals  Gaps  Dishes  Closest repeat
    Main hall      2     0       2  none
    Nut-free       2     0       2  none

    Changes: 2
      Week 1, Monday, lunch, Main hall: Cod bake -> Flan (no room)
      Week 1, Tuesday, lunch, Main hall: Stew -> Chilli (not a dish for this meal)

    """
  with_kitchen(flan_kitchen("20.00"), () => {
    write_file("menu.csv", pins)
    expect run_command("plan k --keep menu.csv") == CommandResult { stdout: expected }
    expect scenarios.read_file("menu.csv") == pins
  })
}

test "a week that the menu leaves out is planned to differ from the one that it has"
    with scenarios {
  sketch = Sketch {
    ..flan_kitchen(),
    weeks: 2,
    days: [Day { name: "Monday", oven: 90, stove: 90 }],
  }

  first_week = "1,Monday,lunch,Main hall,Chilli\n1,Monday,lunch,Nut-free,Chilli\n"
  stdout = """
    Week 1, Monday: cost 4.40, oven 0 of 90 min, stove 90 of 90 min
      lunch  Chilli  22 portions  4.40  for Main hall, Nut-free

    Week 2, Monday: cost 6.60, oven 90 of 90 min, stove 0 of 90 min
      lunch  Flan  22 portions  6.60  for Main hall, Nut-free

    Week 1   4.40
    Week 2   6.60
    Total   11.00
    Budget  50.00
    Left    39.00

    Group      Meals  Gaps  Dishes  Closest repeat
    Main hall      2     0       2  none
    Nut-free       2     0       2  none

    Changes: 0

    """
  with_kitchen(sketch, () => {
    write_file("menu.csv", menu_header + first_week)
    expect run_command("plan k --seed 7 --keep menu.csv") == CommandResult { stdout }
  })
}

test "a kept row gives way to an allergic diner's meal" with scenarios {
  sketch = Sketch {
    ..oven_kitchen(60, flour_may_contain: "peanut"),
    recipes: [Recipe { ..flan, oven: 25 }, Recipe { ..cod_bake, oven: 30 }, pastry],
  }

  expected = """
    Week 1, Monday: cost 2.00, oven 30 of 60 min, stove 0 of 0 min
      lunch  Cod bake    2 portions  2.00  for Nut-free
      lunch  ** GAP **  20 portions        for Main hall

    Week 1   2.00
    Total    2.00
    Budget  50.00
    Left    48.00

    Group      Meals  Gaps  Dishes  Closest repeat
    Main hall      0     1       0  none
    Nut-free       1     0       1  none

    No lunch for Main hall on 1 day
      Week 1, Monday: no safe dish fits beside the rest of the menu.
        Oven: 30 min left. Flan needs 50 min, and 1 other needs at least that.

    Changes: 1
      Week 1, Monday, lunch, Main hall: Flan -> ** GAP ** (no room)

    """
  with_kitchen(sketch, () => {
    write_file("menu.csv", "{menu_header}1,Monday,lunch,Main hall,Flan\n")
    expect run_command("plan k --keep menu.csv") == CommandResult { exit_code: 1, stdout: expected }
  })
}

test "the changes are counted even if there are none" with scenarios {
  with_kitchen(flan_kitchen(), () => {
    write_file("menu.csv", each(flan_menu, menu_header))
    expect run_command("plan k --keep menu.csv")
      == CommandResult { stdout: "{flan_plan}\nChanges: 0\n" }
  })
}

test "a mended plan keeps every rule, lists just its changes, and is saved as it's printed" (
  seed: u32,
) with scenarios {
  model = Model(varied_world(seed))
  files = files_of(model.world, seed)
  kept = model_menus.earlier_menu(model.world, seed)
  locks = each(none, some(model_locks.some_locks(kept, seed)))
  with_files(files, () => {
    write_file("menu.csv", model_menus.menu_text(model.world, kept, seed, locks))
    outcome = run_command("plan k --seed {seed} --keep menu.csv --save menu.csv")
    printed = unpadded_lines(outcome.stdout)
    plans = model_printout.read_plans(model.world, printed)
    expect model.cost_if_allowed(plans) is not none

    expect printed
      == model_printout.plan_lines(model, plans)
        + model_printout.gap_lines(model, plans)
        + model_menus.change_lines(model, kept, plans, locks else [])
        + model_printout.unused_lines(model.world, files)

    held = locks.map(locked => model_locks.held(locked, kept, plans))
    expect outcome.exit_code == (if plans.flatten().has(none) or held != locks { 1 } else { 0 })
    expect scenarios.read_file("menu.csv") == model_menus.saved_text(model.world, plans, held)
  })
}
