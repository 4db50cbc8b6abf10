// meetings [FILE]
//
// Shows recurring meetings in each colleague's local time. The plan is saved in FILE as it changes.
import cli
import io
import screen_io { ScreenIo }
import terminal
import extra/term_ui as ui
import ./app { App }
import ./autosave { Autosave }
import ./calendar
import ./storage
import ./view

// Plans recurring meetings across time zones, and keeps them in FILE, or else in meetings.json.
data Options { file: cli.File? }

Options is cli.Cli { file as "FILE" }

// How long the program has to finish after a signal such as SIGTERM.
const time_to_stop = 5s

type State { app: App, autosave: Autosave }

fn now() -> calendar.Instant { calendar.instant_of(Clock.now()) }

// Takes over the terminal, runs the view until it ends, and then puts the terminal back.
fn run_on_screen(path: Path, edit state: State) -> ui.Ending {
  (ending, received) = terminal.full_screen(time_to_stop, screen => with ScreenIo = screen.io() {
    // Nothing here is clickable, and without the mouse, times can be selected and copied.
    options = ui.Options { uses_mouse: false }
    ui.run(edit state, options, (edit draft, edit provider) => with ui.View = edit provider {
      // Autosave goes first, so that W doesn't begin a time while it's offered for overwriting.
      draft.autosave.run(path, edit draft.app)
      view.show(edit draft.app)

      // An edit of the first colleague can change the week too, so this follows every event.
      _ = ui.every("calendar", 1m)
      draft.app.set_time(now())
    })
  })

  // If a signal stopped the program, it exits by that signal once main has returned.
  if received is some(signal) { Signals.exit_with_signal(signal) }
  ending
}

fn main() -> u8 {
  options = cli.read<Options>("meetings") catch e { return cli.report(e) }
  path: Path = if options.file is some(file) { file.path() } else { "meetings.json" }
  plan = storage.load(path) catch e { return io.report(1, "meetings: can't read the plan: {e}") }

  var state = State { app: App.new(plan, now()), autosave: Autosave { saved: plan } }
  ending: ui.Ending? = run_on_screen(path, edit state) catch e {
    Log.line("meetings: can't use the terminal: {e}")
    none
  }

  // The last edit is saved however the screen ended.
  state.autosave.save(path, state.app.plan) catch e {
    Console.print(storage.encode(state.app.plan))
    return io.report(1, "meetings: can't save the plan, so it's printed above: {e}")
  }

  match ending {
    some(:quit) => 0
    some(:interrupted) => 130  // as a shell reports Ctrl-C
    none => 1
  }
}
