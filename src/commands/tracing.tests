// `menu trace`.
import server/scenarios { CommandResult, run_command, write_file }
import ../main { refused, unpadded_lines, with_files, with_kitchen, with_sample }
import ../model_printout
import ../sketches { Recipe, chilli_kitchen, flan_kitchen }
import ../world_files { files_of }
import ../worlds { varied_world }

test "trace shows every dish's allergens down to the ingredient" with scenarios {
  expected = """
    Pie
      contains milk: Pie > Butter (Acme)
      contains milk: Pie > Sauce > Butter (Acme)
      contains gluten; may contain soy: Pie > Sauce > Flour (Acme)
      contains celery: Pie > Sauce > Stock > Celery (Acme)
      Safe for: Hall
      NOT safe for: No celery

    Pilaf
      undeclared: Pilaf > Spice mix (Market)
      Safe for: Hall
      NOT safe for: No celery

    Plain rice
      every ingredient is declared, with no allergens
      Safe for: Hall, No celery

    """
  with_sample(() => {
    expect run_command("trace k") == CommandResult { stdout: expected }
  })
}

test "trace takes the name of any recipe" with scenarios {
  with_sample(() => {
    expect run_command("trace k stock").stdout
      .starts_with("Stock\n  contains celery: Stock > Celery")
    expect run_command("trace k Stock Celery") == refused(`there's no recipe called "Celery"`)
  })
}

test "a name that's no recipe gives no answer, even for the names before it" with scenarios {
  with_kitchen(flan_kitchen(), () => {
    expect run_command("trace k pastry Stew") == refused(`there's no recipe called "Stew"`)
  })
}

test "the dishes are traced in order of their names, ahead of what's not used" with scenarios {
  var sketch = flan_kitchen(flour_may_contain: "peanut")
  sketch.foods[2].contains = none
  sketch.recipes.push(Recipe { name: "Gravy", makes: "500 g", meals: none, lines: ["50 g Flour"] })
  stdout = """
    Chilli
      every ingredient is declared, with no allergens
      Safe for: Main hall, Nut-free

    Cod bake
      undeclared: Cod bake > Cod (Mill)
      Safe for: Main hall
      NOT safe for: Nut-free

    Flan
      contains gluten; may contain peanut: Flan > Pastry > Flour (Mill)
      Safe for: Main hall
      NOT safe for: Nut-free

    Not used, so check these for mistakes:
      recipes.txt, line 23: [Gravy] has no meals, and isn't in another recipe

    """
  with_kitchen(sketch, () => { expect run_command("trace k") == CommandResult { stdout } })
}

test "a vague word is traced as each allergen that it's listed after" with scenarios {
  var sketch = flan_kitchen()
  sketch.allergens = ["gluten", "peanut: nuts", "tree nut: nuts"]
  declarations = """
    May contain;Supplier;Contains;Ingredient
    NUTS;mill;none;beans
    ;Mill;gluten;Flour
    ;Mill;none;Cod

    """
  stdout = """
    Chilli
      may contain peanut, tree nut: Chilli > Beans (Mill)
      Safe for: Main hall
      NOT safe for: Nut-free

    """
  with_kitchen(sketch, () => {
    write_file("k/declarations.csv", declarations)
    expect run_command("trace k CHILLI") == CommandResult { stdout }
  })
}

test "an undeclared ingredient's trail names what it may contain" with scenarios {
  expected = """
    Chilli
      undeclared; may contain peanut: Chilli > Beans (Mill)
      Safe for: Main hall
      NOT safe for: Nut-free, Coeliac

    """
  with_kitchen(chilli_kitchen(beans_contain: "", beans_may_contain: "peanuts"), () => {
    expect run_command("trace k chilli") == CommandResult { stdout: expected }
  })
}

test "the printed trails are real, and lead to every allergen" (seed: u32) with scenarios {
  world = varied_world(seed)
  files = files_of(world, seed)
  with_files(files, () => {
    for recipe in 0..world.recipes.size {
      expect unpadded_lines(run_command("trace k r{recipe}").stdout)
        == model_printout.trace_lines(world, recipe) + model_printout.unused_lines(world, files)
    }
  })
}

test "every allergen in an ingredient's own row shows in the trace of each dish that it's in"
    with scenarios {
  seed = each(0..150)
  world = varied_world(seed)
  with_files(files_of(world, seed), () => {
    for recipe in 0..world.recipes.size {
      printed = unpadded_lines(run_command("trace k r{recipe}").stdout)
      for (food, allergen) in model_printout.allergens_in_rows(world, recipe) {
        expect printed.any(line => {
          line.contains(" > {food} (") and line.cut(':').0.contains(" {allergen}")
        })
      }
    }
  })
}
