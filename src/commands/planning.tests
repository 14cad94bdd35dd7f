// `menu plan`, with no menu to keep or save.
import server/scenarios { CommandResult, run_command, write_file }
import ../main { unpadded_lines, with_files, with_kitchen, with_sample }
import ../model { Model }
import ../model_printout
import ../samples
import ../sketches {
  Day, Food, Group, Recipe, Sketch, beans, chilli, chilli_kitchen, flan_kitchen, main_hall,
  nut_free, pie_kitchen,
}
import ../world_files { files_of }
import ../worlds { varied_world }

test "plan exits with 0 if every meal is filled, and with 1 if there's a gap" with scenarios {
  with_sample(() => {
    full = run_command("plan k --seed 7")
    expect full.exit_code == 0 and full.stderr == "" and not full.stdout.contains("GAP")
    expect full.stdout.contains("\n  lunch  Plain rice  10 portions  3.00  for Hall, No celery\n")

    write_file(
      "k/declarations.csv",
      samples.declarations_text.replace("Rice,Acme,none", "Rice,Acme,"),
    )
    partial = run_command("plan k")
    expect partial.exit_code == 1 and partial.stdout.count("** GAP **") == 2
    expect partial.stdout.contains("\n    undeclared: Plain rice > Rice (Acme)\n")
  })
}

test "a gap's reasons name what an undeclared ingredient may contain, if it's avoided"
    with scenarios {
  expected = """
    Week 1, Monday: cost 2.00, oven 0 of 0 min, stove 30 of 60 min
      lunch  Chilli     10 portions  2.00  for Main hall
      lunch  ** GAP **   5 portions        for Nut-free, Coeliac

    Week 1    2.00
    Total     2.00
    Budget  100.00
    Left     98.00

    Group      Meals  Gaps  Dishes  Closest repeat
    Main hall      1     0       1  none
    Nut-free       0     1       0  none
    Coeliac        0     1       0  none

    Undeclared, so kept from every allergic diner: Beans

    No lunch for Nut-free on 1 day
      No dish is safe for this group:
        undeclared; may contain peanut: Chilli > Beans (Mill)

    No lunch for Coeliac on 1 day
      No dish is safe for this group:
        undeclared: Chilli > Beans (Mill)

    """
  with_kitchen(chilli_kitchen(beans_contain: "", beans_may_contain: "peanuts"), () => {
    expect run_command("plan k") == CommandResult { exit_code: 1, stdout: expected }
  })
}

test "the stove goes to two allergic diners before twenty others" with scenarios {
  sketch = Sketch {
    ..chilli_kitchen(),
    days: [Day { name: "Monday", stove: 30 }],
    groups: [main_hall, nut_free],
    recipes: [
      Recipe { name: "Satay", makes: "20 portions", stove: 30, lines: ["1 kg Satay sauce"] },
      chilli,
    ],
    foods: [beans, Food { name: "Satay sauce", price: "5.00", contains: "peanuts" }],
  }

  expected = """
    Week 1, Monday: cost 0.40, oven 0 of 0 min, stove 30 of 30 min
      lunch  Chilli      2 portions  0.40  for Nut-free
      lunch  ** GAP **  20 portions        for Main hall

    Week 1    0.40
    Total     0.40
    Budget  100.00
    Left     99.60

    Group      Meals  Gaps  Dishes  Closest repeat
    Main hall      0     1       0  none
    Nut-free       1     0       1  none

    No lunch for Main hall on 1 day
      Week 1, Monday: no safe dish fits beside the rest of the menu.
        Stove: 0 min left. Satay needs 30 min, and 1 other needs at least that.

    """
  with_kitchen(sketch, () => {
    expect run_command("plan k") == CommandResult { exit_code: 1, stdout: expected }
  })
}

test "the money goes to allergic diners first, even on another day" with scenarios {
  expected = """
    Week 1, Monday: cost 0.00, oven 0 of 60 min, stove 0 of 0 min
      lunch  ** GAP **  12 portions    for Main hall, Coeliac

    Week 1, Tuesday: cost 2.00, oven 0 of 0 min, stove 30 of 60 min
      lunch  Risotto     2 portions  2.00  for Coeliac
      lunch  ** GAP **  10 portions        for Main hall

    Week 1  2.00
    Total   2.00
    Budget  4.99
    Left    2.99

    Group      Meals  Gaps  Dishes  Closest repeat
    Main hall      0     2       0  none
    Coeliac        1     1       1  none

    No lunch for Main hall on 2 days
      Week 1, Monday: no safe dish fits beside the rest of the menu.
        Budget: 2.99 left. Pie needs 3.00, and 1 other needs at least that.
        Stove: 0 min left. Risotto needs 30 min.
      Week 1, Tuesday: no safe dish fits beside the rest of the menu.
        Budget: 2.99 left. Pie needs 3.00, and 1 other needs at least that.
        Oven: 0 min left. Pie needs 40 min.

    No lunch for Coeliac on 1 day
      Week 1, Monday: no safe dish fits beside the rest of the menu.
        Stove: 0 min left. Risotto needs 30 min.
      The other dishes aren't safe for this group:
        contains gluten: Pie > Flour (Mill)

    """
  with_kitchen(pie_kitchen("4.99"), () => {
    expect run_command("plan k") == CommandResult { exit_code: 1, stdout: expected }
  })
}

test "the money that's left still feeds the others" with scenarios {
  expected = """
    Week 1, Monday: cost 3.00, oven 40 of 60 min, stove 0 of 0 min
      lunch  Pie        10 portions  3.00  for Main hall
      lunch  ** GAP **   2 portions        for Coeliac

    Week 1, Tuesday: cost 2.00, oven 0 of 0 min, stove 30 of 60 min
      lunch  Risotto     2 portions  2.00  for Coeliac
      lunch  ** GAP **  10 portions        for Main hall

    Week 1  5.00
    Total   5.00
    Budget  5.00
    Left    0.00

    Group      Meals  Gaps  Dishes  Closest repeat
    Main hall      1     1       1  none
    Coeliac        1     1       1  none

    No lunch for Main hall on 1 day
      Week 1, Tuesday: no safe dish fits beside the rest of the menu.
        Budget: 0.00 left. Pie needs 3.00, and 1 other needs at least that.
        Oven: 0 min left. Pie needs 40 min.

    No lunch for Coeliac on 1 day
      Week 1, Monday: no safe dish fits beside the rest of the menu.
        Budget: 0.00 left. Risotto needs 2.00.
        Stove: 0 min left. Risotto needs 30 min.
      The other dishes aren't safe for this group:
        contains gluten: Pie > Flour (Mill)

    """
  with_kitchen(pie_kitchen("5.00"), () => {
    expect run_command("plan k") == CommandResult { exit_code: 1, stdout: expected }
  })
}

test "more than twenty groups still eat together, if one dish is safe for them all" with scenarios {
  var sketch = flan_kitchen("20.00")
  sketch.days = [Day { name: "Monday", oven: 90, stove: 90 }]
  sketch.foods[0] = Food { ..beans, may_contain: "peanut" }
  sketch.groups = List.filled_by(24, at => Group {
    name: "Room {at + 1}",
    diners: 1,
    avoids: if (at + 1) % 6 == 0 { "peanut" } else { "nothing" },
  })

  rooms = sketch.groups.map(group => group.name)
  rows = rooms.map(room => "{room.pad_end(7)}      1     0       1  none")
  stdout = """
    Week 1, Monday: cost 7.20, oven 90 of 90 min, stove 0 of 90 min
      lunch  Flan  24 portions  7.20  for {rooms.join(", ")}

    Week 1   7.20
    Total    7.20
    Budget  20.00
    Left    12.80

    Group    Meals  Gaps  Dishes  Closest repeat
    {rows.join("\n")}

    """
  with_kitchen(sketch, () => { expect run_command("plan k") == CommandResult { stdout } })
}

test "the printed plan keeps every rule, and its figures and reasons are true" (seed: u32)
    with scenarios {
  model = Model(varied_world(seed))
  files = files_of(model.world, seed)
  with_files(files, () => {
    outcome = run_command("plan k --seed {seed}")
    printed = unpadded_lines(outcome.stdout)
    plans = model_printout.read_plans(model.world, printed)
    expect model.cost_if_allowed(plans) is not none

    expect printed
      == model_printout.plan_lines(model, plans)
        + model_printout.gap_lines(model, plans)
        + model_printout.unused_lines(model.world, files)

    has_gap = plans.flatten().has(none)
    expect outcome.exit_code == (if has_gap { 1 } else { 0 }) and outcome.stderr == ""
  })
}
