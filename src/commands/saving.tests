// `menu plan --save`: what it writes, what it won't write over, and what a failure leaves.
import sim
import server/scenarios { CommandResult, run_command, write_file }
import ../main { refused, with_files, with_kitchen }
import ../sketches {
  cod_kitchen, cod_menu, flan_kitchen, flan_menu, flan_plan, menu_header, pie_kitchen,
}

test "a plan is saved with a row for each group's meal" with scenarios {
  with_kitchen(flan_kitchen(), () => {
    expect run_command("plan k --save menu.csv") == CommandResult { stdout: flan_plan }
    expect scenarios.read_file("menu.csv") == flan_menu
  })
}

test "a gap is saved as a blank dish" with scenarios {
  with_kitchen(pie_kitchen("4.99"), () => {
    expect run_command("plan k --save menu.csv").exit_code == 1
    expect scenarios.read_file("menu.csv")
      == menu_header
        + "1,Monday,lunch,Main hall,\n1,Monday,lunch,Coeliac,\n"
        + "1,Tuesday,lunch,Main hall,\n1,Tuesday,lunch,Coeliac,Risotto\n"
  })
}

test "a file that isn't a menu is never saved over" with scenarios {
  files = flan_kitchen().files()
  (name, text) = each(
    ("k/prices.csv", files.prices),
    ("k/kitchen.txt", files.kitchen),
    ("empty.csv", ""),
    ("fewer.csv", "week,day,meal,group\n"),
    ("more.csv", "week,day,meal,group,dish,notes\n"),
    ("titled.csv", "Spring term\n{flan_menu}"),
    ("quote.csv", "\"{flan_menu}"),
  )
  with_files(files, () => {
    write_file(name, text)
    expect run_command("plan k --save {name}")
      == refused("{name} doesn't have a menu's header, so it wasn't written over")
    expect scenarios.read_file(name) == text
  })
}

test "a file with a menu's header is saved over, whatever its rows are" with scenarios {
  earlier = each(
    concat(["\u{feff}\r\nGroup; DISH ;week;day;meal\r\n"]),
    concat([cod_menu]),
    concat([menu_header, "9,Sunday,tea,Staff,\"Scones"]),
    concat([menu_header, "1,Monday,lunch,Main hall,Cr", [0xe8], "me\n"]),
  )
  with_kitchen(flan_kitchen(), () => {
    write_file("menu.csv", earlier)
    expect run_command("plan k --save menu.csv").exit_code == 0
    expect scenarios.read_file("menu.csv") == flan_menu
  })
}

test "a mistake in the kept menu, or in the kitchen, saves nothing" with scenarios {
  with_kitchen(flan_kitchen(), () => {
    mistaken = "{flan_menu}1,Monday,lunch,Nut-free,\n"
    write_file("menu.csv", mistaken)
    expect run_command("plan k --keep menu.csv --save menu.csv")
      == refused("menu.csv, line 6: this group's meal already has a row, on line 3")
    expect run_command("plan k --keep old.csv --save menu.csv")
      == refused(`"old.csv": no such file or folder`)
    write_file("k/prices.csv", "")
    expect run_command("plan k --save menu.csv").exit_code == 2
    expect scenarios.read_file("menu.csv") == mistaken
  })
}

test "a save that fails prints no plan, and leaves the file as it was" with scenarios {
  with_kitchen(flan_kitchen(), () => {
    write_file("menu.csv", menu_header)
    scenarios.main_host().edit_disk(disk => { disk.free_bytes = 0 })
    outcome = run_command("plan k --save {each("menu.csv", "missing/menu.csv", "k")}")
    expect outcome.exit_code == 2 and outcome.stdout == "" and outcome.stderr.starts_with("menu: ")
    expect scenarios.read_file("menu.csv") == menu_header
  })
}

test "a crash or a failing disk leaves the old menu or the new one" with scenarios {
  with_kitchen(flan_kitchen(), () => {
    write_file("menu.csv", menu_header)
    scenarios.check_all_or_nothing("plan k --save menu.csv")
  })
}

test "whichever step of a save the disk fails, an exit with 2 leaves the file as it was"
    with scenarios {
  step = each(0..12)
  (name, before) = each(("menu.csv", some(menu_header)), ("new.csv", none))
  with_kitchen(flan_kitchen(), () => {
    write_file("menu.csv", menu_header)
    scenarios.main_host().edit_disk(disk => { disk.failing_changes = [step] })
    outcome = run_command("plan k --keep menu.csv --save {name}")
    if outcome.exit_code == 0 {
      expect scenarios.read_file(name) == flan_menu
    } else {
      expect outcome.exit_code == 2 and outcome.stdout == ""
      expect scenarios.read_file(name) == before
    }
  })
}

// The steps of a run that saves over a file, in order. The menu is planned just before
// `begin_save`. A save writes the new menu to a hidden file, and later renames that.
type Step = look_at_file | read_inputs | begin_save | make_hidden_file | fill_hidden_file

// The file operation that the step begins with, counting from 1. Each input takes one to read.
fn start_of(step: Step, command: Str) -> Int {
  inputs = if command.contains("--keep") { 5 } else { 4 }
  match step {
    :look_at_file => 1
    :read_inputs => 3
    :begin_save => 3 + inputs
    :make_hidden_file => 6 + inputs
    :fill_hidden_file => 9 + inputs
  }
}

// Runs the command, and has something else happen just before one of its file operations.
fn run_interrupted(command: Str, operation: Int, meanwhile: concurrent fn()) -> CommandResult {
  sim.pause_at_file_operation(operation, 1m, () => run_command(command), _ => meanwhile()).0
}

const plan_and_save = "plan k --save menu.csv"
const mend_in_place = "plan k --keep menu.csv --save menu.csv"

fn hidden_file_size() -> Int? {
  var size: Int? = none
  scenarios.main_host().edit_disk(disk => {
    for name, contents in disk.files {
      if name.contains(".menu.csv") { size = contents.size }
    }
  })

  size
}

// Otherwise the tests below could pause at other steps than they say, and still pass.
test "a save's hidden file is made and filled at the steps that are named for that" with scenarios {
  command = each(plan_and_save, mend_in_place)
  (step, before, after) =
    each<(Step, Int?, Int?)>((:make_hidden_file, none, 0), (:fill_hidden_file, 0, flan_menu.size))
  (operation, size) = each((start_of(step, command), before), (start_of(step, command) + 1, after))
  with_kitchen(flan_kitchen(), () => {
    write_file("menu.csv", menu_header)
    _ = run_interrupted(command, operation, () => { expect hidden_file_size() == size })
  })
}

fn changed_meanwhile() -> CommandResult {
  refused("menu.csv changed while the menu was being planned, so nothing was saved")
}

test "locks that are added while the menu is being mended aren't saved over" with scenarios {
  with_kitchen(cod_kitchen("50.00"), () => {
    write_file("menu.csv", flan_menu)
    operation = start_of(:make_hidden_file, mend_in_place)
    outcome = run_interrupted(mend_in_place, operation, () => write_file("menu.csv", cod_menu))
    expect outcome == changed_meanwhile() and scenarios.read_file("menu.csv") == cod_menu
  })
}

fn put_menu(contents: Str?) {
  if contents is some(text) {
    write_file("menu.csv", text)
  } else {
    scenarios.remove_file("menu.csv")
  }
}

test "whenever the file is edited, made or removed before the save, it's left that way"
    with scenarios {
  command = each(plan_and_save, "plan k --keep old.csv --save menu.csv")
  (before, edited) = each<(Text?, Text?)>(
    (menu_header, cod_menu),
    (menu_header, flan_menu),
    (flan_menu, cod_menu),
    (cod_menu, cod_menu.replace("Monday", "monday")),
    (menu_header, "no longer a menu"),
    (cod_menu, none),
    (none, cod_menu),
    (none, ""),
  )
  with_kitchen(flan_kitchen(), () => {
    write_file("old.csv", flan_menu)
    write_file("menu.csv", "")
    for operation in start_of(:read_inputs, command)..=start_of(:begin_save, command) {
      put_menu(before)
      outcome = run_interrupted(command, operation, () => put_menu(edited))
      expect outcome == changed_meanwhile() and scenarios.read_file("menu.csv") == edited
    }
  })
}

test "a file that's written again with the same contents is still saved over" with scenarios {
  with_kitchen(flan_kitchen(), () => {
    write_file("menu.csv", menu_header)
    operation =
      each(start_of(:look_at_file, mend_in_place)..start_of(:fill_hidden_file, mend_in_place))
    outcome = run_interrupted(mend_in_place, operation, () => write_file("menu.csv", menu_header))
    expect outcome.exit_code == 0 and scenarios.read_file("menu.csv") == flan_menu
  })
}

test "of two runs that save to one file, the slower one is refused" with scenarios {
  with_kitchen(cod_kitchen("50.00"), () => {
    write_file("menu.csv", menu_header)
    write_file("old.csv", cod_menu)
    (slower, faster) = sim.pause_at_file_operation(
      each(start_of(:read_inputs, plan_and_save)..=start_of(:make_hidden_file, plan_and_save)),
      1m,
      () => run_command(plan_and_save),
      _ => run_command("plan k --keep old.csv --save menu.csv"),
    )

    expect slower == changed_meanwhile() and faster?.exit_code == 0
    expect scenarios.read_file("menu.csv") == cod_menu
  })
}

test "a file that gives way to a folder has changed too" with scenarios {
  with_kitchen(flan_kitchen(), () => {
    write_file("menu.csv", menu_header)
    outcome = run_interrupted(plan_and_save, start_of(:make_hidden_file, plan_and_save), () => {
      scenarios.remove_file("menu.csv")
      write_file("menu.csv/inner", "")
    })

    expect outcome == changed_meanwhile()
  })
}
