// The state of the interface, and what the user can do to it. There are no ports here, so the
// caller says what time it is.
part app_times

import ./calendar { Day, Instant, Week }
import ./conflicts
import ./entry
import ./forms { MeetingForm, PersonForm }
import ./meetings { Answer, Meeting, Occurrence }
import ./outlook { Outlook, Question }
import ./plans { Plan }
import ./proposals { Proposal }
import ./retiming
import ./troubles { Trouble }
import ./zones { Doubt, Zone }

// What has the keyboard. A form's `index` is just past the end of its list if it adds something.
pub type Mode =
  | table
  | person_form(index: Size, form: PersonForm)
  | meeting_form(index: Size, form: MeetingForm)
  | removing
  // What's been typed in the selected cell.
  | typing(Text)
  // The time that was typed is skipped or repeated, on a clock other than the home one.
  | choosing(Doubt)
  // This meeting's home time is skipped or repeated. With an answer, it goes in the selected row.
  | deciding(Meeting, Doubt)
  | proposing(offers: List<Proposal>, selected: Size)

// A message that stays until the next key.
pub type Notice = news(Text) | warning(Text) | trouble(troubles.Description)

pub type App {
  pub readonly plan: Plan,
  // The plans before each edit, for undo.
  pub readonly history: List<Frozen<Plan>> = [],
  // The day on which week 0 begins.
  pub readonly monday: Day,
  pub readonly outlook: Frozen<Outlook>,
  // The cursor. `row` is a meeting and `column` is a colleague, or 0 if there are none.
  pub week: Week = 0,
  pub readonly row: Size = 0,
  pub readonly column: Size = 0,
  // The trouble that `n` last went to, since several may begin in one cell.
  visited: Trouble? = none,
  pub mode: Mode = :table,
  // Why the open form was refused.
  pub mistake: Text = "",
  pub notice: Notice? = none,
  pub save_problem: Text? = none,
}
  // The marks and totals are never out of date.
  claim @outlook.value == Outlook.of(@plan, @monday)

pub fn App.new(take plan: Plan, now: Instant) -> App {
  monday = plan.monday_at(now)
  App { monday, outlook: Frozen.of(Outlook.of(plan, monday)), plan }
}

// The program may be left open for weeks. The cursor keeps its date as the year moves on, and that
// waits for any edit to finish, since an edit refers to the selected week.
pub fn App.set_time(edit self, now: Instant) {
  monday = @plan.monday_at(now)
  if monday == @monday or @mode is not :table { return }
  if @week > 0 { @move_week((@monday - monday) / 7) }
  @monday = monday
  @outlook = Frozen.of(Outlook.of(@plan, monday))
}

// The cursor stops at either end of the year, and at the edges of the table.
pub fn App.move_week(edit self, weeks: Int) {
  @week = (@week + weeks).clamp(0, calendar.weeks_shown - 1)
}

pub fn App.move_cursor(edit self, rows: Int, columns: Int) {
  @row = (@row + rows).clamp(0, max(@plan.meetings.size - 1, 0))
  @column = (@column + columns).clamp(0, max(@plan.people.size - 1, 0))
}

// Goes to where the selected meeting's next trouble begins, or round again to its first.
pub fn App.next_trouble(edit self) {
  meeting = @plan.meetings.get(@row) else return
  found = troubles.find(@plan, @outlook, @row)
  cursor = (@week, @column)
  here =
    found.find_where(trouble => trouble == @visited and (trouble.first, trouble.column) == cursor)
  next_index = here.map(index => index + 1)
    else found.count(trouble => (trouble.first, trouble.column) <= cursor)
  next = found.get(next_index)
    else found.first()
    else return @inform("No clock change troubles {meeting.title} in the coming year.")
  (@week, @column, @visited) = (next.first, next.column, next)
  @notice = :trouble(troubles.describe(next, @plan, @outlook, @row))
}

pub fn App.selected_monday(self) -> Day { @monday + 7 * @week }

// What a meeting's row shows, and so what its keys act on.
pub fn App.shown_occurrence(self, meeting: Meeting) -> Occurrence {
  @plan.occurrence(meeting, meeting.number_shown(@selected_monday()))
}

pub fn App.close_dialog(edit self) { (@mode, @mistake) = (:table, "") }

fn App.inform(edit self, text: Str) { @notice = :news(text) }

fn App.warn(edit self, text: Str) { @notice = :warning(text) }

// Every edit goes through here.
pub fn App.commit(edit self, take plan: Plan) {
  claim @plan == old plan
  claim @history.map(past => past.value)
    == (old @history).map(past => past.value) + if @plan == old @plan { [] } else { [old @plan] }

  if plan != @plan { @history.push(Frozen.of(@plan)) }
  @show_plan(plan)
}

fn App.show_plan(edit self, take plan: Plan) {
  @plan = plan
  @outlook = Frozen.of(Outlook.of(@plan, @monday))
  @close_dialog()
  @move_cursor(0, 0)
}

pub fn App.undo(edit self) {
  claim if (old @history).last() is some(past) {
    @plan == past.value and @history == (old @history)[..(old @history).size - 1]
  } else {
    @plan == old @plan
  }

  earlier = @history.pop() else return @warn("There's nothing to undo.")
  @show_plan(earlier.into_owned())
  @inform("Undone.")
}

pub fn App.add_person(edit self) { @mode = :person_form(@plan.people.size, PersonForm {}) }

pub fn App.edit_person(edit self) {
  @mode = :person_form(@column, PersonForm.of(@plan.people.get(@column) else return))
}

pub fn App.submit_person(edit self, index: Size, form: PersonForm) {
  var plan = @plan
  plan.put_person(index, form.read())
  @column = index
  @commit(plan)
}

// A meeting needs a home zone, so there has to be a colleague first.
pub fn App.add_meeting(edit self) {
  if @plan.people.is_empty() { return @add_person() }
  @mode = :meeting_form(@plan.meetings.size, MeetingForm.new(@column, @selected_monday()))
}

pub fn App.edit_meeting(edit self) {
  @mode = :meeting_form(@row, MeetingForm.of(@plan.meetings.get(@row) else return))
}

pub fn App.submit_meeting(edit self, index: Size, form: MeetingForm) {
  // No canceled week of any meeting comes back without a warning.
  claim @has_warning() or keeps_called_off(old @plan, @plan)

  meeting = form.read(@plan.meetings.get(index))
  if @plan.meetings.get(index) is some(before) and meeting.called_off != before.called_off {
    @warn("Its canceled weeks are back.")
  }

  @row = index
  @commit_meeting(meeting)
}

// Puts this meeting in the selected row.
fn App.commit_meeting(edit self, take meeting: Meeting) {
  @commit(@plan.with_meeting(@row, meeting))
}

pub fn App.toggle_attendance(edit self) {
  if @plan.meetings.is_empty() { return }
  var plan = @plan
  plan.toggle_attendance(@row, @column)
  @commit(plan)

  (name, meeting) = (@plan.people[@column].name, @plan.meetings[@row])
  verb = if meeting.includes(@column) { "attends" } else { "doesn't attend" }
  @inform("{name} {verb} {meeting.title}.")
}

pub fn App.start_removing(edit self) {
  if not @plan.people.is_empty() { @mode = :removing }
}

pub fn App.remove_meeting(edit self) {
  var plan = @plan
  @inform("Removed {plan.meetings[@row].title}. Press u to undo.")
  plan.remove_meeting(@row)
  @commit(plan)
}

pub fn App.remove_person(edit self) {
  var plan = @plan
  name = @plan.people[@column].name
  plan.remove_person(@column) catch e {
    @close_dialog()
    return @warn("{name}'s zone is the home of {e.title}. Give that another home first.")
  }

  @inform("Removed {name}. Press u to undo.")
  @commit(plan)
}
