// Runs the real main on a simulated machine, with a kitchen in the folder k. The tests that do so
// are in commands/, with a file for each job.
import server/scenarios { CommandResult }
import ./kitchen
import ./model_printout
import ./samples
import ./sketches { Sketch }

pub fn with_files(texts: kitchen.Files, scene: fn()) {
  files: List<(Str, [u8])> = [
    ("k/kitchen.txt", texts.kitchen),
    ("k/recipes.txt", texts.recipes),
    ("k/prices.csv", texts.prices),
    ("k/declarations.csv", texts.declarations),
  ]
  scenarios.run(main, autostart: false, files: files, scene)
}

pub fn with_sample(scene: fn()) { with_files(samples.files(), scene) }

pub fn with_kitchen(sketch: Sketch, scene: fn()) { with_files(sketch.files(), scene) }

pub fn refused(message: Str) -> CommandResult {
  CommandResult { exit_code: 2, stderr: "menu: {message}\n" }
}

pub fn unpadded_lines(output: Str) -> List<Text> {
  output.lines().map(line => model_printout.unpadded(line))
}
