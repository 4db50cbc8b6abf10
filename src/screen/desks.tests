// Runs the view with no terminal, for the tests in this folder.
import extra/term_ui as ui
import extra/tui
import ../app { App }
import ../calendar
import ../forms { PersonForm }
import ../helpers { at, plan_of }
import ../look
import ../meetings { Meeting }
import ../plans { Plan }
import ../view

// The program at noon on Thursday 7 January 2027.
pub data Desk { state: App, session: ui.Session }

pub fn Desk.new(plan: Plan) -> Desk {
  Desk { state: App.new(plan, at("2027-01-07 12:00")), session: ui.Session.new((80, 24)) }
}

pub fn desk_for(colleagues: [PersonForm], rows: [Meeting]) -> Desk {
  Desk(plan_of(colleagues.map(form => form.read()), rows))
}

// Returns the screen, with its colors, after these keys are typed.
pub fn Desk.frame_after(edit self, keys: Str) -> tui.Frame {
  @session.send_keys(keys)
  edit state = @state
  @session.render((edit provider) => with ui.View = edit provider { view.show(edit state) })
}

// The same for just its text.
pub fn Desk.press(edit self, keys: Str) -> Text { @frame_after(keys).text() }

pub fn Desk.shown_start(self) -> meetings.Start {
  @state.shown_occurrence(@state.plan.meetings[0]).start()
}

// An occurrence has been moved to `start`. The row shows it, or else it has left the coming year,
// and there's a warning.
pub fn Desk.expect_moved(self, number: Size, start: calendar.Instant) {
  meeting = @state.plan.meetings[0]
  is_in_year = 0 <= meeting.listed_day(number) - @state.monday < 7 * 53
  expect @state.plan.occurrence(meeting, number).start() == :at(start)
  expect (@shown_start() == :at(start)) == is_in_year
  expect (@state.notice is some(:warning(_))) != is_in_year
}

// The count beside each title on the screen, or "" if there's none.
pub fn Desk.counts_after(edit self, keys: Str) -> List<Text> {
  lines = @press(keys).lines().map(line => copy line)
  List.filled_by(@state.plan.meetings.size, row => {
    last = lines[5 + 2 * row][..look.margin_width].words().list().last() else ""
    if last.bytes[0].is_letter() { "" } else { copy last }
  })
}

pub fn Desk.canceled_weeks(self) -> List<calendar.Week> {
  @state.outlook.years[@state.row].weeks_marked(:canceled)
}
