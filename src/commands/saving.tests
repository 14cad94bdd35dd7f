// `menu plan --save`: what it writes, what it won't write over, and what a failure leaves.
import sim
import server/scenarios { CommandResult, run_command, write_file }
import ../main { refused, with_files, with_kitchen }
import ../sketches {
  cod_kitchen, cod_menu, flan_kitchen, flan_menu, flan_plan, menu_header, pie_kitchen,
}

test "a plan is saved with a row for each group's meal" with scenarios {
  with_kitchen(flan_kitchen(), () => {
    expect run_command("plan k --save menu.csv") == CommandResult { stdout: flan_plan }
    expect scenarios.read_file("menu.csv") == flan_menu
  })
}

test "a gap is saved as a blank dish" with scenarios {
  with_kitchen(pie_kitchen("4.99"), () => {
    expect run_command("plan k --save menu.csv").exit_code == 1
    expect scenarios.read_file("menu.csv")
      == menu_header
        + "1,Monday,lunch,Main hall,\n1,Monday,lunch,Coeliac,\n"
        + "1,Tuesday,lunch,Main hall,\n1,Tuesday,lunch,Coeliac,Risotto\n"
  })
}

test "a file that isn't a menu is never saved over" with scenarios {
  files = flan_kitchen().files()
  (name, text) = each(
    ("k/prices.csv", files.prices),
    ("k/kitchen.txt", files.kitchen),
    ("empty.csv", ""),
    ("fewer.csv", "week,day,meal,group\n"),
    ("more.csv", "week,day,meal,group,dish,notes\n"),
    ("titled.csv", "Spring term\n{flan_menu}"),
    ("quote.csv", "\"{flan_menu}"),
  )
  with_files(files, () => {
    write_file(name, text)
    expect run_command("plan k --save {name}")
      == refused("{name} doesn't have a menu's header, so it wasn't written over")
    expect scenarios.read_file(name) == text
  })
}

test "a file with a menu's header is saved over, whatever its rows are" with scenarios {
  earlier = each(
    concat(["\u{feff}\r\nGroup; DISH ;week;day;meal\r\n"]),
    concat([cod_menu]),
    concat([menu_header, "9,Sunday,tea,Staff,\"Scones"]),
    concat([menu_header, "1,Monday,lunch,Main hall,Cr", [0xe8], "me\n"]),
  )
  with_kitchen(flan_kitchen(), () => {
    write_file("menu.csv", earlier)
    expect run_command("plan k --save menu.csv").exit_code == 0
    expect scenarios.read_file("menu.csv") == flan_menu
  })
}

test "a mistake in the kept menu, or in the kitchen, saves nothing" with scenarios {
  with_kitchen(flan_kitchen(), () => {
    mistaken = "{flan_menu}1,Monday,lunch,Nut-free,\n"
    write_file("menu.csv", mistaken)
    expect run_command("plan k --keep menu.csv --save menu.csv")
      == refused("menu.csv, line 6: this group's meal already has a row, on line 3")
    expect run_command("plan k --keep old.csv --save menu.csv")
      == refused(`"old.csv": no such file or folder`)
    write_file("k/prices.csv", "")
    expect run_command("plan k --save menu.csv").exit_code == 2
    expect scenarios.read_file("menu.csv") == mistaken
  })
}

test "a save that fails prints no plan, and leaves the file as it was" with scenarios {
  with_kitchen(flan_kitchen(), () => {
    write_file("menu.csv", menu_header)
    scenarios.main_host().edit_disk(disk => { disk.free_bytes = 0 })
    outcome = run_command("plan k --save {each("menu.csv", "missing/menu.csv", "k")}")
    expect outcome.exit_code == 2 and outcome.stdout == "" and outcome.stderr.starts_with("menu: ")
    expect scenarios.read_file("menu.csv") == menu_header
  })
}

test "a crash or a failing disk leaves the old menu or the new one" with scenarios {
  with_kitchen(flan_kitchen(), () => {
    write_file("menu.csv", menu_header)
    scenarios.check_all_or_nothing("plan k --save menu.csv")
  })
}

test "whichever step of a save the disk fails, an exit with 2 leaves the file as it was"
    with scenarios {
  step = each(0..12)
  (name, before) = each(("menu.csv", some(menu_header)), ("new.csv", none))
  with_kitchen(flan_kitchen(), () => {
    write_file("menu.csv", menu_header)
    scenarios.main_host().edit_disk(disk => { disk.failing_changes = [step] })
    outcome = run_command("plan k --keep menu.csv --save {name}")
    if outcome.exit_code == 0 {
      expect scenarios.read_file(name) == flan_menu
    } else {
      expect outcome.exit_code == 2 and outcome.stdout == ""
      expect scenarios.read_file(name) == before
    }
  })
}

fn changed_meanwhile() -> CommandResult {
  refused("menu.csv changed while the menu was being planned, so nothing was saved")
}

test "locks that are added while the menu is being mended aren't saved over" with scenarios {
  with_kitchen(cod_kitchen("50.00"), () => {
    write_file("menu.csv", flan_menu)
    (outcome, _) = sim.pause_at_file_operation(
      11,
      1m,
      () => run_command("plan k --keep menu.csv --save menu.csv"),
      _ => write_file("menu.csv", cod_menu),
    )

    expect outcome == changed_meanwhile() and scenarios.read_file("menu.csv") == cod_menu
  })
}

fn put_menu(contents: Str?) {
  if contents is some(text) {
    write_file("menu.csv", text)
  } else {
    scenarios.remove_file("menu.csv")
  }
}

fn count_file_operations(command: Str) -> Int {
  var count = 0
  while sim.pause_at_file_operation(count + 1, 1m, () => run_command(command), _ => true).1
      is not none {
    count += 1
  }

  count
}

// A run's first two operations are its look at the file. The menu is planned between the last one
// that reads the inputs and the first one that saves.
test "whenever the file is edited, made or removed before the save, it's left that way"
    with scenarios {
  command = each("plan k", "plan k --keep old.csv")
  (before, edited) = each<(Text?, Text?)>(
    (menu_header, cod_menu),
    (menu_header, flan_menu),
    (flan_menu, cod_menu),
    (cod_menu, cod_menu.replace("Monday", "monday")),
    (menu_header, "no longer a menu"),
    (cod_menu, none),
    (none, cod_menu),
    (none, ""),
  )
  with_kitchen(flan_kitchen(), () => {
    write_file("old.csv", flan_menu)
    write_file("menu.csv", "")
    for operation in 3..=count_file_operations(command) + 3 {
      put_menu(before)
      (outcome, _) = sim.pause_at_file_operation(
        operation,
        1m,
        () => run_command("{command} --save menu.csv"),
        _ => put_menu(edited),
      )

      expect outcome == changed_meanwhile() and scenarios.read_file("menu.csv") == edited
    }
  })
}

test "a file that's written again with the same contents is still saved over" with scenarios {
  with_kitchen(flan_kitchen(), () => {
    write_file("menu.csv", menu_header)
    (outcome, _) = sim.pause_at_file_operation(
      each(1..=13),
      1m,
      () => run_command("plan k --keep menu.csv --save menu.csv"),
      _ => write_file("menu.csv", menu_header),
    )

    expect outcome.exit_code == 0 and scenarios.read_file("menu.csv") == flan_menu
  })
}

test "of two runs that save to one file, the slower one is refused" with scenarios {
  with_kitchen(cod_kitchen("50.00"), () => {
    write_file("menu.csv", menu_header)
    write_file("old.csv", cod_menu)
    (slower, faster) = sim.pause_at_file_operation(
      each(3..=10),
      1m,
      () => run_command("plan k --save menu.csv"),
      _ => run_command("plan k --keep old.csv --save menu.csv"),
    )

    expect slower == changed_meanwhile() and faster?.exit_code == 0
    expect scenarios.read_file("menu.csv") == cod_menu
  })
}

test "a file that gives way to a folder has changed too" with scenarios {
  with_kitchen(flan_kitchen(), () => {
    write_file("menu.csv", menu_header)
    (outcome, _) = sim.pause_at_file_operation(
      10,
      1m,
      () => run_command("plan k --save menu.csv"),
      _ => {
        scenarios.remove_file("menu.csv")
        write_file("menu.csv/inner", "")
      },
    )

    expect outcome == changed_meanwhile()
  })
}
