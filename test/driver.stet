// Runs the built program, PROGRAM, on a terminal of its own, for the scripts beside this file.
import exec
import settings
import tasks
import extra/tui

// `screen` is a terminal emulator, on which the program's output is played.
pub type Program { child: exec.Child, screen: tui.Pane }

pub fn Program.start() -> Program {
  path = settings.program("PROGRAM") else panic("PROGRAM isn't set")
  options = exec.Start {
    input: :terminal,
    output: :terminal,
    rows: 24,
    columns: 80,
    input_permit: exec.any_input(),
  }

  :started(child) = exec.start(path, options) else panic("it didn't start")
  var program = Program { child, screen: tui.Pane.new(80, 24, 0) }
  program.press("", "Week of")
  program
}

// Types the keys, and waits until the screen shows `text`.
pub fn Program.press(edit self, keys: Str, text: Str) {
  @send(keys)
  while not @screen.frame(0).text().contains(text) { @read_more(text) }
}

// Presses Esc, and waits until `text` is gone. A key that came sooner would be read as Alt.
pub fn Program.dismiss(edit self, text: Str) {
  @send("\x1b")
  while @screen.frame(0).text().contains(text) { @read_more("{text} to go") }
}

fn Program.send(self, keys: Str) {
  terminal = Exec.stream(@child, :input) else panic("it has no terminal")
  terminal.add(keys.bytes)
}

fn Program.read_more(edit self, awaited: Str) {
  terminal = Exec.stream(@child, :input) else panic("it has no terminal")
  output = tasks.limit_waits(30s, () => terminal.next()) catch _ { none }
  _ = @screen.push(output else panic("waited for {awaited}, but saw {@screen.frame(0).text()}"))
}

pub fn Program.quit(take self) {
  terminal = Exec.stream(@child, :input) else panic("it has no terminal")
  terminal.add("q".bytes)

  // Read to the end, since it can't end while the terminal's buffer is full.
  while tasks.limit_waits(30s, () => terminal.next()) is not none {}
  if not exec.wait_for_end(@child) is :exited(0) { panic("it didn't end cleanly") }
}
