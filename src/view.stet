// What the screen shows, and what each key does.
import extra/term_ui as ui
import extra/tui { Run, Style }
import ./app { App }
import ./calendar
import ./dialogs
import ./grid
import ./look
import ./year_panel

const looking_keys = [
  ("←↑↓→", "move"),
  ("[ ]", "week"),
  ("0-9", "time"),
  ("h", "home zone"),
  ("n", "next trouble"),
  ("p", "propose"),
  ("o", "cancel"),
]

const editing_keys = [
  ("c/C", "add/edit colleague"),
  ("m/M", "meeting"),
  ("Space", "attend"),
  ("x", "remove"),
  ("u", "undo"),
  ("q", "quit"),
]

pub fn show(edit state: App) {
  ui.intercept_keys(_ => {
    state.notice = none
    false
  })

  title_bar(state)
  ui.with_size((_, rows) => body(state, rows))
  alerts(state)
  status_line(state)
  if state.mode is :typing(typed) {
    key_line([
      ("9:30", "or"),
      ("2pm", "on the cell's date"),
      ("Wed 14:00", "on the nearest Wednesday"),
    ])
    key_line([("Enter", "move the meeting"), ("Esc", "cancel")])
    so_far = copy typed
    ui.on_event(event => handle_typing(edit state, so_far, event))
  } else {
    key_line(looking_keys)
    key_line(editing_keys)
    handle_keys(edit state)
    dialogs.show(edit state)
  }
}

fn title_bar(state: App) {
  monday = calendar.full_day_text(state.selected_monday())
  ui.row(padding: (1, 0), style: Style { reverse: true }, () => {
    ui.label("Meetings Across Time Zones", style: Style { bold: true }, width: :fill)
    ui.label("Week of {monday} ({state.week + 1} of {calendar.weeks_shown})")
  })
}

const welcome = """
  Press c to add a colleague, with their working hours, UTC offset and clock change dates. Begin with yourself.

  Then press m to add a recurring meeting.
  """

// The year gets at most half of a screen that's too short for everything.
fn body(state: App, rows: Size) {
  if state.plan.people.is_empty() { return ui.column(padding: (2, 1), () => ui.text(welcome)) }
  year_height = if state.plan.meetings.is_empty() {
    0
  } else {
    min(year_panel.strips_height(state), rows / 2)
  }

  grid_height = grid.height_within(rows - year_height, state)
  ui.canvas(height: :fixed(grid_height), (edit frame) => grid.draw(edit frame, state))
  if state.plan.meetings.is_empty() { return ui.label(" Press m to add a recurring meeting.") }
  ui.canvas((edit frame) => year_panel.draw(edit frame, state))
}

// These stay on the screen until they're dealt with.
fn alerts(state: App) {
  if state.save_problem is some(problem) { ui.label(" {problem}", style: look.error) }
  undecided = state.outlook.undecided_count()
  if undecided > 0 {
    times = undecided.with_noun("meeting time", "meeting times")
    ui.label(" Clock changes skip or repeat {times}. Press d to decide.", style: look.undecided)
  }

  end = calendar.midnight_of(state.monday + 7 * calendar.weeks_shown)
  lacking = state.plan.people.filter(person => person.zone.runs_out_before(end))
  if not lacking.is_empty() {
    names = lacking.map(person => person.name).join(", ")
    ui.label(
      " Clock change dates run out within the year (C adds more): {names}",
      style: look.outside,
    )
  }
}

fn status_line(state: App) {
  match state.notice else return ui.label("") {
    :news(text) => ui.label(" {text}", style: look.strong)
    :warning(text) => ui.label(" {text}", style: look.error)
    :trouble(words) => ui.canvas(height: :fixed(1), (edit frame) => {
      look.put_trouble(edit frame, 1, 0, words, look.strong)
    })
  }
}

fn key_line(keys: [(Str, Str)]) {
  var runs = List<Run>()
  for (key, action) in keys {
    runs.push(Run { text: " {key}", style: look.strong })
    runs.push(Run { text: " {action} ", style: look.muted })
  }

  ui.styled_text(runs, wraps: false)
}

// Returns false if the event has nothing to do with typing a time.
fn handle_typing(edit state: App, take typed: Text, event: tui.Event) -> Bool {
  match event {
    :key(:char(char), :plain) => state.start_typing("{typed}{char}")
    :paste(text) => state.start_typing(typed + text.trim())
    :key(:backspace, _) => {
      _ = typed.pop()
      state.start_typing(typed)
    }
    :key(:enter, _) => state.enter_time(typed)
    :key(:escape, _) => state.close_dialog()
    else => return false
  }

  true
}

// The digits and the weekdays' initials, apart from Monday's, which opens the meeting's form.
const first_keys_of_time = "0123456789TtWwFfSs"

fn handle_keys(edit state: App) {
  if ui.is_pressed(:up) { state.move_cursor(-1, 0) }
  if ui.is_pressed(:down) { state.move_cursor(1, 0) }
  if ui.is_pressed(:left) { state.move_cursor(0, -1) }
  if ui.is_pressed(:right) { state.move_cursor(0, 1) }
  if ui.is_pressed(:char(']')) { state.move_week(1) }
  if ui.is_pressed(:char('[')) { state.move_week(-1) }
  if ui.is_pressed(:page_down) { state.move_week(4) }
  if ui.is_pressed(:page_up) { state.move_week(-4) }
  if ui.is_pressed(:home) { state.week = 0 }
  for key in first_keys_of_time.chars {
    if ui.is_pressed(:char(key)) { state.start_typing("{key}") }
  }

  if ui.is_pressed(:enter) { state.start_typing("") }
  if ui.is_pressed(:char('h')) { state.choose_home() }
  if ui.is_pressed(:char('d')) { state.open_question() }
  if ui.is_pressed(:char('o')) { state.toggle_canceled() }
  if ui.is_pressed(:char('p')) { state.propose() }
  if ui.is_pressed(:char('n')) { state.next_trouble() }
  if ui.is_pressed(:char('c')) { state.add_person() }
  if ui.is_pressed(:char('C')) { state.edit_person() }
  if ui.is_pressed(:char('m')) { state.add_meeting() }
  if ui.is_pressed(:char('M')) { state.edit_meeting() }
  if ui.is_pressed(:char(' ')) { state.toggle_attendance() }
  if ui.is_pressed(:char('x')) { state.start_removing() }
  if ui.is_pressed(:char('u')) { state.undo() }
  if ui.is_pressed(:char('q')) { ui.quit() }
}
