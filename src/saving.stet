// Writes a menu to the file that `--save` names, without costing the cook anything that was there.
import cli
import io
import ./menu_file

// Why a save was refused. Each holds the file's name.
pub type Refusal = not_a_menu(Text) | changed_meanwhile(Text)

pub fn Refusal.describe(self) -> Text {
  match self {
    :not_a_menu(name) => "{name} doesn't have a menu's header, so it wasn't written over"
    :changed_meanwhile(name) =>
      "{name} changed while the menu was being planned, so nothing was saved"
  }
}

// The file, and what it held when the run began.
pub type Target { file: cli.File, began_as: List<u8>? }

// Any edit to the file from now on makes `save` refuse.
pub fn Target.watch(file: cli.File) -> Target { Target { file, began_as: contents_of(file) } }

// A pipe or a device isn't read, since that may never end. Saving to one fails anyway.
fn contents_of(file: cli.File) -> List<u8>? {
  if io.stat(file.path())?.kind == :file { io.read(file.path()) } else { none }
}

// How far a save has got. One that would change nothing never gets to `replacing`.
type Stage = checking | replacing

pub fn Target.save(self, text: Str) {
  var stage = Stage.checking
  io.update(@file.path(), existing => {
    if @refusal(existing) is some(reason) { fail reason }
    if existing != text.bytes { stage = :replacing }
    copy text.bytes
  }) catch io.Error(error) {
    now = contents_of(@file)

    // The disk can fail a save's last step, when the new file is already in place. At an earlier
    // stage, the same text there would be someone else's.
    if stage is :replacing and now == text.bytes {
      @undo()
    } else if now != @began_as {
      fail Refusal.changed_meanwhile(@file.text())
    }

    fail error
  }
}

fn Target.refusal(self, existing: [u8]?) -> Refusal? {
  if existing != @began_as { return :changed_meanwhile(@file.text()) }

  // A slip on the command line mustn't cost the cook another file, such as prices.csv.
  if menu_file.is_menu(try existing) { none } else { :not_a_menu(@file.text()) }
}

fn Target.undo(self) {
  if @began_as is some(contents) {
    io.save(@file.path(), contents)
  } else {
    io.remove(@file.path())
  }
}
