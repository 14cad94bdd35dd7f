// `menu check`.
import server/scenarios { CommandResult, run_command, write_file }
import ../main { refused, unpadded_lines, with_files, with_kitchen }
import ../model { Model }
import ../model_menus
import ../model_printout
import ../sketches {
  Day, Group, Recipe, Sketch, chilli, cod_bake, cod_kitchen, cod_menu, coeliac, flan, flan_kitchen,
  flan_menu, main_hall, menu_header, nut_free, pastry,
}
import ../world_files { files_of }
import ../worlds { varied_world }

test "a menu that was just saved passes the check" with scenarios {
  with_kitchen(flan_kitchen(), () => {
    expect run_command("plan k --save menu.csv").exit_code == 0
    expect run_command("check k menu.csv")
      == CommandResult { stdout: "Problems: 0. Cost 11.00 of 50.00.\n" }
  })
}

test "a check lists every problem, day by day" with scenarios {
  sketch = Sketch {
    ..flan_kitchen("10.00", flour_may_contain: "peanut"),
    days: [Day { name: "Monday", oven: 60, stove: 90 }, Day { name: "Tuesday", stove: 30 }],
    groups: [main_hall, nut_free, coeliac],
  }

  menu = """
    group;dish;week;day;meal
    main HALL;chilli;1;tuesday;lunch
    Coeliac;Pastry;1;Tuesday;lunch
    Coeliac;Stew;1;Monday;lunch
    Nut-free;FLAN;1;Monday;lunch
    Main hall;Flan;1;Monday;lunch

    """
  expected = """
    Week 1, Monday, lunch, Nut-free: Flan is not safe
      may contain peanut: Flan > Pastry > Flour (Mill)
    Week 1, Monday, lunch, Coeliac: Stew is not a dish for this meal
    Week 1, Monday: oven 90 of 60 min
    Week 1, Tuesday, lunch, Nut-free: no dish
    Week 1, Tuesday, lunch, Coeliac: Pastry is not a dish for this meal
    Week 1, Tuesday: stove 60 of 30 min
    Over budget by 0.60
    Problems: 7. Cost 10.60 of 10.00.

    """
  with_kitchen(sketch, () => {
    write_file("menu.csv", menu)
    expect run_command("check k menu.csv") == CommandResult { exit_code: 1, stdout: expected }
  })
}

test "a checked menu can spend the budget to the last cent" with scenarios {
  (budget, exit_code, stdout) = each(
    ("11.00", u8(0), "Problems: 0. Cost 11.00 of 11.00.\n"),
    ("10.99", u8(1), "Over budget by 0.01\nProblems: 1. Cost 11.00 of 10.99.\n"),
  )
  with_kitchen(flan_kitchen(budget), () => {
    write_file("menu.csv", flan_menu)
    expect run_command("check k menu.csv") == CommandResult { exit_code, stdout }
  })
}

test "a recipe is cooked once for a dish that has it twice, and again for another dish"
    with scenarios {
  sketch = Sketch {
    ..flan_kitchen(),
    days: [Day { name: "Monday", oven: 90, stove: 19 }],
    recipes: [
      chilli,
      Recipe { ..flan, lines: ["300 g Pastry", "400 g Pastry"] },
      cod_bake,
      Recipe { ..pastry, stove: 10 },
      Recipe { name: "Tart", oven: 15, lines: ["500 g Pastry"] },
    ],
  }

  stdout = "Week 1, Monday: stove 20 of 19 min\nProblems: 1. Cost 4.50 of 50.00.\n"
  with_kitchen(sketch, () => {
    write_file(
      "menu.csv",
      "{menu_header}1,Monday,lunch,Main hall,Flan\n1,Monday,lunch,Nut-free,Tart\n",
    )
    expect run_command("check k menu.csv") == CommandResult { exit_code: 1, stdout }
  })
}

test "a check adds up a day's time exactly, even past the range of an Int" with scenarios {
  slowest = Sketch {
    ..flan_kitchen(),
    meals: "a, b, c",
    groups: [Group { ..main_hall, diners: 900_000 }, nut_free],
    recipes: [
      Recipe { name: "Flan", makes: "1 portion", meals: "a, b, c", lines: ["4 kg Pastry"] },
      Recipe { ..pastry, makes: "0.001 g", oven: 1_000_000, lines: ["0.001 g Flour"] },
    ],
  }

  rows = ["a", "b", "c"].map(meal => "1,Monday,{meal},Main hall,Flan\n").join("")
  with_kitchen(slowest, () => {
    write_file("menu.csv", menu_header + rows)
    expect run_command("check k menu.csv").stdout
      .contains("\nWeek 1, Monday: oven 10800000000000000000 of 90 min\n")
  })
}

test "a check judges a locked row like any other" with scenarios {
  stdout = "Over budget by 3.10\nProblems: 1. Cost 28.60 of 25.50.\n"
  with_kitchen(cod_kitchen("25.50"), () => {
    write_file("menu.csv", cod_menu)
    expect run_command("check k menu.csv") == CommandResult { exit_code: 1, stdout }
  })
}

test "a mistake in a menu, or a missing one, gives no answer" with scenarios {
  with_kitchen(flan_kitchen(), () => {
    expect run_command("check k menu.csv") == refused(`"menu.csv": no such file or folder`)
    write_file(
      "menu.csv",
      "{menu_header}1,Monday,lunch,Main hall,Flan\n1,Monday,lunch,Nutfree,Flan\n",
    )
    expect run_command("check k menu.csv")
      == refused(`menu.csv, line 3: "Nutfree" isn't one of the groups in kitchen.txt`)
  })
}

test "a check prints just the model's problems, and passes just a sound menu" (seed: u32)
    with scenarios {
  model = Model(varied_world(seed))
  files = files_of(model.world, seed)
  saved = model_menus.earlier_menu(model.world, seed)
  with_files(files, () => {
    write_file("menu.csv", model_menus.menu_text(model.world, saved, seed))
    outcome = run_command("check k menu.csv")
    expect unpadded_lines(outcome.stdout)
      == model_menus.check_lines(model, saved) + model_printout.unused_lines(model.world, files)
    expect outcome.exit_code == (if model_menus.is_sound(model, saved) { 0 } else { 1 })
  })
}
