// How every command takes the kitchen's files: what's accepted, refused or listed as not used.
import server/scenarios { CommandResult, run_command, write_file }
import ../kitchen
import ../main { refused, with_files, with_kitchen, with_sample }
import ../samples
import ../sketches {
  Food, Recipe, Sketch, chilli, chilli_kitchen, cod_bake, flan, flan_kitchen, flan_menu, pastry,
}

test "any one space in the files can be a no-break space" with scenarios {
  all_declared = samples.declarations_text + "\nSpice mix,Market,none,"
  sample = kitchen.Files {
    ..samples.files(settings: samples.kitchen_text.replace("oven: 60", "oven: 60 min")),
    declarations: all_declared,
  }

  (name, text) = each(
    ("declarations.csv", sample.declarations),
    ("prices.csv", sample.prices),
    ("recipes.txt", sample.recipes),
    ("kitchen.txt", sample.kitchen),
  )
  with_files(sample, () => {
    expected = run_command("trace k").stdout
    for at, byte in text.bytes {
      if byte != ' ' { continue }
      write_file("k/{name}", "{text[..at]}\u{a0}{text[at + 1..]}")
      expect run_command("trace k").stdout.replace("\u{a0}", " ") == expected
    }
  })
}

test "a name can't send control characters to the terminal" with scenarios {
  with_sample(() => {
    write_file("k/recipes.txt", samples.recipes_text.replace("Pilaf", "Pi\u{1b}[2Jlaf"))
    expect run_command("trace k").stdout.contains("undeclared: Pi\u{fffd}[2Jlaf > Spice mix")
  })
}

test "a missing file, a mistake in one and a wrong command all exit with 2" with scenarios {
  with_sample(() => {
    expect run_command("trace x") == refused(`"x/kitchen.txt": no such file or folder`)
    expect run_command("cook k").exit_code == 2
    write_file("k/declarations.csv", samples.declarations_text.replace("milk", "mlik"))
    expect run_command("trace k") == refused(
      `declarations.csv, line 2: "mlik" isn't under [allergens] in kitchen.txt. `
        + "Another word for a listed allergen goes after that allergen's colon"
    )
  })
}

test "an allergen's plural can't be listed as another allergen" with scenarios {
  allergens: List<Text> = ["Peanuts", "gluten: wheat", "peanut: groundnut"]
  with_kitchen(Sketch { ..chilli_kitchen(beans_may_contain: "peanuts"), allergens }, () => {
    expect run_command(each("plan k", "trace k")) == refused(
      `kitchen.txt, line 9: "peanut" differs from "Peanuts" on line 7 only by a final "s" or "es", `
        + "so they can't be on different lines"
    )
  })
}

test "the cook is told where a new word for an allergen goes" with scenarios {
  with_kitchen(chilli_kitchen(beans_may_contain: "groundnut"), () => {
    expect run_command("trace k") == refused(
      `declarations.csv, line 2: "groundnut" isn't under [allergens] in kitchen.txt. `
        + "Another word for a listed allergen goes after that allergen's colon"
    )
  })
}

test "a group's name can't have a comma" with scenarios {
  var sketch = chilli_kitchen()
  sketch.groups[1].name = "No peanut, gluten"
  with_kitchen(sketch, () => {
    expect run_command(each("trace k", "plan k"))
      == refused("kitchen.txt, line 18: a group's name can't have a comma")
  })
}

test "a recipe that's inside itself, by way of another, is refused" with scenarios {
  looped = Recipe { ..pastry, lines: ["2000 g Flour", "1 portion Flan"] }
  with_kitchen(Sketch { ..flan_kitchen(), recipes: [chilli, flan, cod_bake, looped] }, () => {
    expect run_command("plan k")
      == refused("recipes.txt, line 7: a recipe contains itself: Flan > Pastry > Flan")
  })
}

test "a warning under a singular or a plural of the priced name is refused" with scenarios {
  (row, typed, priced) = each(
    ("Bean,Mill,none,peanut", `"Bean" from "Mill"`, `"Beans" from "Mill"`),
    ("COD,mills,none,peanut", `"COD" from "mills"`, `"Cod" from "Mill"`),
  )
  with_kitchen(Sketch { ..flan_kitchen(), stray_declarations: [row] }, () => {
    write_file("menu.csv", flan_menu)
    expect run_command(each("check k menu.csv", "plan k", "trace k")) == refused(
      "declarations.csv, line 5: {typed} differs only by a final \"s\" or \"es\" from "
        + "{priced} in prices.csv"
    )
  })
}

test "a plural that's priced too, another supplier's row and other misspellings aren't refused"
    with scenarios {
  var sketch = flan_kitchen()
  sketch.foods.push(Food { name: "Bean", price: "1.00", may_contain: "peanut" })
  sketch.stray_declarations = ["Bean,Farm,none,peanut", "Baens,Mill,none,peanut"]
  stdout = """
    Problems: 0. Cost 11.00 of 50.00.

    Not used, so check these for mistakes:
      declarations.csv, line 6: prices.csv has no "Bean" from "Farm"
      declarations.csv, line 7: prices.csv has no "Baens" from "Mill"

    """
  with_kitchen(sketch, () => {
    write_file("menu.csv", flan_menu)
    expect run_command("check k menu.csv") == CommandResult { stdout }
  })
}

test "a declaration that matches no ingredient is reported" with scenarios {
  (name, supplier) = each(("Rcie", "Acme"), ("Rice", "Acme Ltd"), ("ditto", "ditto"))
  with_sample(() => {
    write_file("k/declarations.csv", "{samples.declarations_text}\n{name},{supplier},celery,")
    outcome = run_command(each("plan k", "trace k", "trace k Pilaf"))
    expect outcome.exit_code == 0 and outcome.stdout.ends_with("""

      Not used, so check these for mistakes:
        declarations.csv, line 6: prices.csv has no "{name}" from "{supplier}"

      """)
  })
}

test "a dish that has lost its meals line is reported" with scenarios {
  with_sample(() => {
    write_file("k/recipes.txt", samples.recipes_text.replace("meals: lunch\noven", "oven"))
    expect run_command("plan k").stdout
      .ends_with("\n  recipes.txt, line 1: [Pie] has no meals, and isn't in another recipe\n")
  })
}
