// The command itself: it reads the files, and prints what the other modules work out. Only
// saving.stet writes a file.
import cli
import io
import printf
import system
import ./audit
import ./change_report
import ./check_report
import ./gap_report
import ./kitchen { Kitchen }
import ./menu_file
import ./plan_report
import ./saved_menu { SavedMenu }
import ./saving
import ./search
import ./source { File, Mistake }
import ./trace_report

// Plans a rotating menu that's safe for every group of diners.
// FOLDER holds kitchen.txt, recipes.txt, prices.csv and declarations.csv.
type Command =
  | plan(folder: cli.File, PlanOptions)           // print a rotation with its costs
  | check(folder: cli.File, file: cli.File)       // list the problems in a saved menu
  | trace(folder: cli.File, recipes: List<Text>)  // show where allergens come from

data PlanOptions {
  seed: Int = 1,    // another number gives another rotation
  keep: cli.File?,  // change as few rows as possible of the menu in FILE
  save: cli.File?,  // also write the menu to FILE, as CSV
}

Command is cli.Cli
PlanOptions is cli.Cli { keep as "--keep FILE", save as "--save FILE" }

data NoSuchRecipe { name: Text }

fn read_file(folder: Path, file: File) -> Text { io.read_text("{folder}/{file.file_name()}") }

fn read_kitchen(folder: Path) -> Kitchen {
  kitchen.load(kitchen.Files {
    kitchen: read_file(folder, :kitchen),
    recipes: read_file(folder, :recipes),
    prices: read_file(folder, :prices),
    declarations: read_file(folder, :declarations),
  })
}

fn read_menu(file: cli.File, known: Kitchen) -> SavedMenu {
  menu_file.parse(file.text(), io.read_text(file.path()), known)
}

// Names come from suppliers' files, so they mustn't be able to move the cursor and hide a warning.
fn print_lines(lines: [Text]) {
  for line in lines { Console.print(printf.replace_control_chars(line)) }
}

// Returns the exit code, which is 1 if the rotation has gaps or breaks a lock.
fn plan_menu(folder: Path, options: PlanOptions) -> u8 {
  // This comes before all else, so that an edit at any later time is noticed.
  target = options.save.map(file => saving.Target.watch(file))
  known = read_kitchen(folder)
  kept = options.keep.map(file => read_menu(file, known))
  menu = if kept is some(saved) {
    search.mend(saved, options.seed)
  } else {
    search.plan(known, options.seed)
  }

  // This comes before any printing, so that a failed save gives no answer.
  if target is some(chosen) { chosen.save(menu_file.text_of(menu, kept)) }
  print_lines(plan_report.lines(menu) + gap_report.lines(menu))
  if kept is some(saved) { print_lines(change_report.lines(saved, menu)) }
  print_unused(known)
  breaks_lock = kept is some(saved) and not saved.broken_locks(menu).is_empty()
  if menu.is_full() and not breaks_lock { 0 } else { 1 }
}

// Returns the exit code, which is 1 if the menu has problems.
fn check_menu(known: Kitchen, file: cli.File) -> u8 {
  verdict = audit.judge(read_menu(file, known))
  print_lines(check_report.lines(known, verdict))
  print_unused(known)
  if verdict.problems.is_empty() { 0 } else { 1 }
}

// With no names, this traces every dish.
fn trace_recipes(known: Kitchen, names: [Text]) {
  chosen = if names.is_empty() {
    known.dishes.map(dish => dish.recipe)
  } else {
    names.map(name => known.book.find_recipe(name) else fail NoSuchRecipe { name })
  }

  for position, recipe in chosen {
    if position > 0 { Console.print("") }
    print_lines(trace_report.lines(known, recipe))
  }

  print_unused(known)
}

// These aren't refused, since the files may hold a supplier's whole range, or a shelved recipe.
fn print_unused(known: Kitchen) {
  if known.unused.is_empty() { return }
  print_lines(["", "Not used, so check these for mistakes:"])
  print_lines(known.unused.map(entry => "  {entry.describe()}"))
}

fn run(command: Command) -> u8 {
  match command {
    :plan(folder, options) => plan_menu(folder.path(), options)
    :check(folder, file) => check_menu(read_kitchen(folder.path()), file)
    :trace(folder, names) => {
      trace_recipes(read_kitchen(folder.path()), names)
      0
    }
  }
}

fn main() -> u8 {
  command = cli.read<Command>("menu") catch e { return cli.report(e) }
  run(command) catch failure {
    message = match failure {
      Mistake(mistake) => mistake.describe()
      NoSuchRecipe(missing) => "there's no recipe called \"{missing.name}\""
      saving.Refusal(refusal) => refusal.describe()
      io.Error(error) => "{error}"
    }

    io.report(2, "menu: {system.unquoted_line(message)}")
  }
}
