// `menu trace`.
import server/scenarios { CommandResult, run_command }
import ../main { refused, unpadded_lines, with_files, with_kitchen, with_sample }
import ../model_printout
import ../sketches { chilli_kitchen }
import ../world_files { files_of }
import ../worlds { varied_world }

test "trace shows every dish's allergens down to the ingredient" with scenarios {
  expected = """
    Pie
      contains milk: Pie > Butter (Acme)
      contains milk: Pie > Sauce > Butter (Acme)
      contains gluten; may contain soy: Pie > Sauce > Flour (Acme)
      contains celery: Pie > Sauce > Stock > Celery (Acme)
      Safe for: Hall
      NOT safe for: No celery

    Pilaf
      undeclared: Pilaf > Spice mix (Market)
      Safe for: Hall
      NOT safe for: No celery

    Plain rice
      every ingredient is declared, with no allergens
      Safe for: Hall, No celery

    """
  with_sample(() => {
    expect run_command("trace k") == CommandResult { stdout: expected }
  })
}

test "trace takes the name of any recipe" with scenarios {
  with_sample(() => {
    expect run_command("trace k stock").stdout
      .starts_with("Stock\n  contains celery: Stock > Celery")
    expect run_command("trace k Stock Celery") == refused(`there's no recipe called "Celery"`)
  })
}

test "an undeclared ingredient's trail names what it may contain" with scenarios {
  expected = """
    Chilli
      undeclared; may contain peanut: Chilli > Beans (Mill)
      Safe for: Main hall
      NOT safe for: Nut-free, Coeliac

    """
  with_kitchen(chilli_kitchen(beans_contain: "", beans_may_contain: "peanuts"), () => {
    expect run_command("trace k chilli") == CommandResult { stdout: expected }
  })
}

test "the printed trails are real, and lead to every allergen" (seed: u32) with scenarios {
  world = varied_world(seed)
  files = files_of(world, seed)
  with_files(files, () => {
    for recipe in 0..world.recipes.size {
      expect unpadded_lines(run_command("trace k r{recipe}").stdout)
        == model_printout.trace_lines(world, recipe) + model_printout.unused_lines(world, files)
    }
  })
}

test "every allergen in an ingredient's own row shows in the trace of each dish that it's in"
    with scenarios {
  seed = each(0..150)
  world = varied_world(seed)
  with_files(files_of(world, seed), () => {
    for recipe in 0..world.recipes.size {
      printed = unpadded_lines(run_command("trace k r{recipe}").stdout)
      for (food, allergen) in model_printout.allergens_in_rows(world, recipe) {
        expect printed.any(line => {
          line.contains(" > {food} (") and line.cut(':').0.contains(" {allergen}")
        })
      }
    }
  })
}
