// Makes each small typing mistake in turn in the sample kitchen, to see that none is skipped.
import ./samples

// Returns the changed lines that the cook wouldn't hear of. The others are refused, or else leave
// an ingredient undeclared, which the plan names and keeps from the allergic.
fn unreported(slips_in: fn(Str) -> List<Text>) -> List<Text> {
  sample = samples.files()
  all_declared = sample.declarations + "\nSpice mix,Market,none,"
  texts = [sample.kitchen, sample.recipes, sample.prices, all_declared]
  var passed = List<Text>()
  for file, text in texts {
    for at, line in text.lines() {
      for slip in slips_in(line) {
        var lines = text.lines().map(each => "{each}"), changed = copy texts
        lines[at] = slip
        changed[file] = lines.join("\n")
        [kitchen, recipes, prices, declarations] = changed
        known = load(Files { kitchen, recipes, prices, declarations }) catch _ { continue }
        if known.book.ingredients.all(each => each.label.is_declared()) { passed.push(slip) }
      }
    }
  }

  passed
}

// The line with each of its words or numbers changed, one at a time.
fn with_each_word(line: Str, change: fn(Str) -> Text) -> List<Text> {
  var slips = List<Text>(), start = 0
  for word in line.split_in(ascii_set(" ,:[]")) {
    end = start + word.size
    if not word.is_empty() { slips.push("{line[..start]}{change(word)}{line[end..]}") }
    start = end + 1
  }

  slips
}

test "a missing word is reported, unless it's in a group's name or an optional cell" {
  expect unreported(line => with_each_word(line, _ => ""))
    == ["[group  celery]", "[group No ]", "Flour,Acme,gluten,"]
}

test "a stray letter is reported, unless it's in a name that nothing else mentions" {
  expect unreported(line => with_each_word(line, word => "{word}x")) == [
    "[group Hallx]",
    "[group Nox celery]",
    "[group No celeryx]",
    "[Piex]",
    "[Pilafx]",
  ]
}
