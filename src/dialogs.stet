// The dialogs that open over the table.
import extra/term_ui as ui
import extra/tui { Style }
import ./app { App }
import ./calendar { Instant }
import ./cells
import ./entry
import ./forms { Field, MeetingForm, Mistake, PersonForm }
import ./look
import ./meetings { Meeting }
import ./people { Person }
import ./proposal_panel
import ./proposals { Proposal }
import ./zones { Doubt }

const dialog_width: ui.Length = :fixed(76)
const label_width: ui.Length = :fixed(15)

// Draws the dialog that's open, if there is one.
pub fn show(edit state: App) {
  match state.mode {
    :table | :typing(_) => {}
    :person_form(index, form) => person_dialog(edit state, index, form)
    :meeting_form(index, form) => meeting_dialog(edit state, index, form)
    :removing => removal_dialog(edit state)
    :choosing(doubt) => choosing_dialog(edit state, doubt)
    :deciding(meeting, doubt) => deciding_dialog(edit state, meeting, doubt)
    :proposing(offers, selected) => proposal_dialog(edit state, offers, selected)
  }
}

// Draws a dialog that Esc closes.
fn dialog(edit state: App, title: Str, contents: fn(edit App)) {
  ui.dialog(title, title, width: dialog_width, () => ui.column(padding: (1, 0), () => {
    contents(edit state)
    if ui.is_pressed(:escape) { state.close_dialog() }
  }))
}

// A line of a menu. Returns true when its key is pressed.
fn choice(key: Char, text: Str) -> Bool {
  ui.row(gap: 2, () => {
    ui.label("{key}", style: look.selected, width: :fixed(1))
    ui.text(text, width: :fill)
  })

  ui.is_pressed(:char(key))
}

fn removal_dialog(edit state: App) {
  title = state.plan.meetings.get(state.row)?.title
  name = state.plan.people[state.column].name
  dialog(edit state, "Remove", (edit current) => {
    if title is some(selected) and choice('m', "The meeting {selected}") {
      current.remove_meeting()
    }

    if choice('c', "The colleague {name}") { current.remove_person() }
    ui.label("Esc keep everything", style: look.muted)
  })
}

fn choosing_dialog(edit state: App, doubt: Doubt) {
  dialog(edit state, "Which time did you mean?", (edit current) => {
    (colleagues, column) = (current.plan.people, current.column)
    ui.text("On {colleagues[column].name}'s clock, {doubt.text()}.")
    earlier = choice('e', option_text("Earlier", doubt.earlier, colleagues, column))
    later = choice('l', option_text("Later", doubt.later, colleagues, column))
    ui.label("Esc leave it as it was", style: look.muted)
    if earlier { current.move_to(doubt.earlier) }
    if later { current.move_to(doubt.later) }
  })
}

fn deciding_dialog(edit state: App, meeting: Meeting, doubt: Doubt) {
  dialog(edit state, "When is {meeting.title} that week?", (edit current) => {
    colleagues = current.plan.people
    ui.text("On {colleagues[meeting.home].name}'s clock, {doubt.text()}.")
    earlier = choice('e', option_text("Earlier", doubt.earlier, colleagues, meeting.home))
    later = choice('l', option_text("Later", doubt.later, colleagues, meeting.home))
    canceled = choice('c', "Cancel it that week")
    ui.label("Esc leave it as it was", style: look.muted)
    if earlier { current.decide(meeting, doubt, :earlier) }
    if later { current.decide(meeting, doubt, :later) }
    if canceled { current.decide(meeting, doubt, :cancel) }
  })
}

// Says what `instant` is on the clock that's in question, and on those of the nearest columns.
fn option_text(title: Str, instant: Instant, colleagues: [Person], column: Size) -> Text {
  nearest = look.visible(colleagues.size, 8, column)
  var others = List<Text>()
  for other in nearest.first..nearest.end {
    if other != column {
      others.push("{colleagues[other].name} {time_for(colleagues[other], instant)}")
    }
  }

  offset = zones.offset_text(colleagues[column].zone.offset_at(instant))
  "{title}: {time_for(colleagues[column], instant)} (UTC{offset})\n{others.join(", ")}"
}

fn time_for(person: Person, instant: Instant) -> Text {
  cells.cell_of(person, instant, 1).weekday_text()
}

fn proposal_dialog(edit state: App, offers: [Proposal], selected: Size) {
  quality = if state.has_free_times() { "Fairer" } else { "Free" }
  title = "{quality} times for {state.plan.meetings[state.row].title}"
  dialog(edit state, title, (edit current) => {
    ui.label("↑↓ choose  Enter accept  Esc leave it as it is", style: look.muted)
    proposal_panel.show(current, offers, selected)
    if ui.is_pressed(:up) { current.mode = :proposing(offers, max(selected - 1, 0)) }
    if ui.is_pressed(:down) {
      current.mode = :proposing(offers, min(selected + 1, offers.size - 1))
    }

    if ui.is_pressed(:enter) { current.accept(offers[selected]) }
  })
}

fn person_dialog(edit state: App, index: Size, take form: PersonForm) {
  title = if index < state.plan.people.size { "Edit colleague" } else { "New colleague" }
  dialog(edit state, title, (edit current) => {
    submissions = [
      input(:person_name, edit form.name, ""),
      input(:hours, edit form.hours, "On their own clock. A night shift is 22:00-06:00."),
      input(:days, edit form.days, ""),
      input(:never_hours, edit form.never_hours, "Any day, such as 23:00-06:00. Blank for none."),
      input(:offset, edit form.offset, "Such as -8 or +5:30, before the first change below."),
      input(:changes, edit form.changes, changes_hint, max_rows: 6),
    ]

    current.mode = :person_form(index, form)
    if submissions.has(true) {
      current.submit_person(index, form) catch e { point_out(edit current, e) }
    }

    form_footer(current)
  })
}

const changes_hint = """
  Date, time on the old clock and new offset, such as
  2027-03-14 02:00 -4, 2027-11-07 02:00 -5
  """

fn meeting_dialog(edit state: App, index: Size, take form: MeetingForm) {
  title = if index < state.plan.meetings.size { "Edit meeting" } else { "New meeting" }
  dialog(edit state, title, (edit current) => {
    date_hint =
      entry.date(form.first_date).map(day => calendar.full_day_text(day)) else "YYYY-MM-DD"
    submissions = [
      input(:title, edit form.title, ""),
      home_chooser(edit form.home, current.plan.people),
      input(:first_date, edit form.first_date, date_hint),
      input(:times, edit form.times, "On the home clock. To alternate, type 08:00, 17:00."),
      input(:length, edit form.length, ""),
      input(:every_weeks, edit form.every_weeks, ""),
    ]

    current.mode = :meeting_form(index, form)
    if submissions.has(true) {
      current.submit_meeting(index, form) catch e { point_out(edit current, e) }
    }

    form_footer(current)
  })
}

// Returns true when Enter is pressed in it.
fn home_chooser(edit home: Size, colleagues: [Person]) -> Bool {
  var is_submitted = false
  hint = "←→ chooses the clock that the meeting keeps to."
  labeled(:home, hint, () => ui.control(Field.home.name, has_focus => {
    if ui.is_pressed(:left) { home = (home - 1).floor_mod(colleagues.size) }
    if ui.is_pressed(:right) { home = (home + 1) % colleagues.size }
    is_submitted = ui.is_pressed(:enter)
    ui.label("‹ {colleagues[home].name} ›", style: Style { reverse: has_focus }, width: :fit)
  }))

  is_submitted
}

// A labeled field with a hint below it. Returns true when Enter is pressed in it.
fn input(field: Field, edit value: Text, hint: Str, max_rows: Size = 1) -> Bool {
  var is_submitted = false
  labeled(
    field,
    hint,
    () => is_submitted = ui.text_input(field.name, edit value, max_rows: max_rows),
  )
  is_submitted
}

fn labeled(field: Field, hint: Str, control: fn()) {
  style = if ui.has_focus(field.name) { look.selected } else { look.strong }
  ui.row(() => {
    ui.label(field.label, style: style, width: label_width)
    ui.column(width: :fill, () => {
      control()
      if not hint.is_empty() { ui.text(hint, style: look.muted) }
    })
  })
}

fn point_out(edit state: App, mistake: Mistake) {
  state.mistake = mistake.message
  ui.focus(mistake.field.name)
}

fn form_footer(state: App) {
  ui.text(state.mistake, style: look.error)
  ui.label("Tab next field  Enter save  Esc cancel", style: look.muted)
}
