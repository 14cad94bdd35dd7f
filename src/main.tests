// These tests run the real main on a simulated machine, with a kitchen in the folder k.
import server/scenarios { CommandResult, run_command, write_file }
import ./kitchen
import ./model { Model }
import ./model_printout
import ./samples
import ./world_files { files_of }
import ./worlds { varied_world }

fn with_files(texts: kitchen.Files, scene: fn()) {
  files: List<(Str, [u8])> = [
    ("k/kitchen.txt", texts.kitchen),
    ("k/recipes.txt", texts.recipes),
    ("k/prices.csv", texts.prices),
    ("k/declarations.csv", texts.declarations),
  ]
  scenarios.run(main, autostart: false, files: files, scene)
}

fn with_tool(scene: fn()) { with_files(samples.files(), scene) }

fn refused(message: Str) -> CommandResult {
  CommandResult { exit_code: 2, stderr: "menu: {message}\n" }
}

test "trace shows every dish's allergens down to the ingredient" with scenarios {
  expected = """
    Pie
      contains milk: Pie > Butter (Acme)
      contains milk: Pie > Sauce > Butter (Acme)
      contains gluten; may contain soy: Pie > Sauce > Flour (Acme)
      contains celery: Pie > Sauce > Stock > Celery (Acme)
      Safe for: Hall
      NOT safe for: No celery

    Pilaf
      undeclared: Pilaf > Spice mix (Market)
      Safe for: Hall
      NOT safe for: No celery

    Plain rice
      every ingredient is declared, with no allergens
      Safe for: Hall, No celery

    """
  with_tool(() => {
    expect run_command("trace k") == CommandResult { stdout: expected }
  })
}

test "trace takes the name of any recipe" with scenarios {
  with_tool(() => {
    expect run_command("trace k stock").stdout
      .starts_with("Stock\n  contains celery: Stock > Celery")
    expect run_command("trace k Stock Celery") == refused(`there's no recipe called "Celery"`)
  })
}

test "any one space in the files can be a no-break space" with scenarios {
  all_declared = samples.declarations_text + "\nSpice mix,Market,none,"
  sample = kitchen.Files {
    ..samples.files(settings: samples.kitchen_text.replace("oven: 60", "oven: 60 min")),
    declarations: all_declared,
  }

  (name, text) = each(
    ("declarations.csv", sample.declarations),
    ("prices.csv", sample.prices),
    ("recipes.txt", sample.recipes),
    ("kitchen.txt", sample.kitchen),
  )
  with_files(sample, () => {
    expected = run_command("trace k").stdout
    for at, byte in text.bytes {
      if byte != ' ' { continue }
      write_file("k/{name}", "{text[..at]}\u{a0}{text[at + 1..]}")
      expect run_command("trace k").stdout.replace("\u{a0}", " ") == expected
    }
  })
}

test "a name can't send control characters to the terminal" with scenarios {
  with_tool(() => {
    write_file("k/recipes.txt", samples.recipes_text.replace("Pilaf", "Pi\u{1b}[2Jlaf"))
    expect run_command("trace k").stdout.contains("undeclared: Pi\u{fffd}[2Jlaf > Spice mix")
  })
}

test "a missing file, a mistake in one and a wrong command all exit with 2" with scenarios {
  with_tool(() => {
    expect run_command("trace x") == refused(`"x/kitchen.txt": no such file or folder`)
    expect run_command("cook k").exit_code == 2
    write_file("k/declarations.csv", samples.declarations_text.replace("milk", "mlik"))
    expect run_command("trace k") == refused(
      `declarations.csv, line 2: "mlik" isn't under [allergens] in kitchen.txt. `
        + "Another word for a listed allergen goes after that allergen's colon"
    )
  })
}

test "plan exits with 0 if every meal is filled, and with 1 if there's a gap" with scenarios {
  with_tool(() => {
    full = run_command("plan k --seed 7")
    expect full.exit_code == 0 and full.stderr == "" and not full.stdout.contains("GAP")
    expect full.stdout.contains("\n  lunch  Plain rice  10 portions  3.00  for Hall, No celery\n")

    write_file(
      "k/declarations.csv",
      samples.declarations_text.replace("Rice,Acme,none", "Rice,Acme,"),
    )
    partial = run_command("plan k")
    expect partial.exit_code == 1 and partial.stdout.count("** GAP **") == 2
    expect partial.stdout.contains("\n    undeclared: Plain rice > Rice (Acme)\n")
  })
}

test "a declaration that matches no ingredient is reported" with scenarios {
  (name, supplier) = each(("Rcie", "Acme"), ("Rice", "Acme Ltd"), ("ditto", "ditto"))
  with_tool(() => {
    write_file("k/declarations.csv", "{samples.declarations_text}\n{name},{supplier},celery,")
    outcome = run_command(each("plan k", "trace k", "trace k Pilaf"))
    expect outcome.exit_code == 0 and outcome.stdout.ends_with("""

      Not used, so check these for mistakes:
        declarations.csv, line 6: prices.csv has no "{name}" from "{supplier}"

      """)
  })
}

test "a dish that has lost its meals line is reported" with scenarios {
  with_tool(() => {
    write_file("k/recipes.txt", samples.recipes_text.replace("meals: lunch\noven", "oven"))
    expect run_command("plan k").stdout
      .ends_with("\n  recipes.txt, line 1: [Pie] has no meals, and isn't in another recipe\n")
  })
}

// A kitchen whose one dish is made of beans. Its first allergen is on line 7.
fn chilli_kitchen(
  allergens: Str = "- peanut: peanuts\n- gluten: wheat",
  row: Str,
) -> kitchen.Files {
  kitchen.Files {
    kitchen: "[rotation]\nweeks: 1\nmeals: lunch\nbudget: 100.00\n\n[allergens]\n{allergens}\n\n"
      + "[Monday]\noven: 0 min\nstove: 60 min\n\n"
      + "[group Main hall]\ndiners: 10\navoids: nothing\n\n"
      + "[group Nut-free]\ndiners: 2\navoids: peanut\n\n"
      + "[group Coeliac]\ndiners: 3\navoids: gluten\n",
    recipes: "[Chilli]\nmakes: 10 portions\nmeals: lunch\nstove: 30 min\n- 1 kg Beans\n",
    prices: "ingredient,supplier,pack,price\nBeans,Mill,1 kg,2.00\n",
    declarations: "ingredient,supplier,contains,may contain\n{row}\n",
  }
}

test "an allergen's plural can't be listed as another allergen" with scenarios {
  allergens = "- Peanuts\n- gluten: wheat\n- peanut: groundnut"
  with_files(chilli_kitchen(allergens, "Beans,Mill,none,peanuts"), () => {
    expect run_command(each("plan k", "trace k")) == refused(
      `kitchen.txt, line 9: "peanut" differs from "Peanuts" on line 7 only by a final "s" or "es", `
        + "so they can't be on different lines"
    )
  })
}

test "the cook is told where a new word for an allergen goes" with scenarios {
  with_files(chilli_kitchen(row: "Beans,Mill,none,groundnut"), () => {
    expect run_command("trace k") == refused(
      `declarations.csv, line 2: "groundnut" isn't under [allergens] in kitchen.txt. `
        + "Another word for a listed allergen goes after that allergen's colon"
    )
  })
}

fn unpadded_lines(output: Str) -> List<Text> {
  output.lines().map(line => model_printout.unpadded(line))
}

test "the printed plan keeps every rule, and its figures and reasons are true" (seed: u32)
    with scenarios {
  model = Model(varied_world(seed))
  files = files_of(model.world, seed)
  with_files(files, () => {
    outcome = run_command("plan k --seed {seed}")
    printed = unpadded_lines(outcome.stdout)
    plans = model_printout.read_plans(model.world, printed)
    expect model.cost_if_allowed(plans) is not none

    expect printed
      == model_printout.plan_lines(model, plans)
        + model_printout.gap_lines(model, plans)
        + model_printout.unused_lines(model.world, files)

    has_gap = plans.flatten().has(none)
    expect outcome.exit_code == (if has_gap { 1 } else { 0 }) and outcome.stderr == ""
  })
}

test "the printed trails are real, and lead to every allergen" (seed: u32) with scenarios {
  world = varied_world(seed)
  files = files_of(world, seed)
  with_files(files, () => {
    for recipe in 0..world.recipes.size {
      expect unpadded_lines(run_command("trace k r{recipe}").stdout)
        == model_printout.trace_lines(world, recipe) + model_printout.unused_lines(world, files)
    }
  })
}
