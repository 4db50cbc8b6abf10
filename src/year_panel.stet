// Draws the selected meeting's coming year, with a strip of weeks for each person who attends.
import extra/tui { Frame }
import ./app { App }
import ./calendar { Week, weeks_shown }
import ./conflicts
import ./look { margin_width, put_padded }
import ./outlook
import ./strips { Mark }
import ./troubles

// The title, the months, the pointer to the selected week and the legend.
const frame_height = 4

// Which weeks fit on the screen, and where.
data Weeks { visible: look.Visible, width: Size }

fn Weeks.left_of(self, week: Size) -> Int { margin_width + 1 + (week - @visible.first) * @width }

fn attendees(state: App) -> List<Size> {
  state.plan.meetings[state.row].attendees(state.plan.people.size)
}

// The height at which there's room for every strip. Any more is used to list the troubles.
pub fn strips_height(state: App) -> Size {
  conflicts_height = if state.outlook.conflict_weeks(state.row).is_empty() { 0 } else { 1 }
  frame_height + conflicts_height + max(attendees(state).size, 1)
}

pub fn draw(edit frame: Frame, state: App) {
  (meeting, year) = (state.plan.meetings[state.row], state.outlook.years[state.row])
  home = state.plan.people[meeting.home].name
  look.put_rule(edit frame, 0)
  heading = "{meeting.title}: {meeting.times_text()} on {home}'s clock"
  frame.put(1, 0, " {tui.truncate(heading, max(frame.columns - 2, 0))} ", look.strong)

  room = frame.columns - margin_width - 1
  width = (room / weeks_shown).clamp(1, 3)
  weeks = Weeks { visible: look.visible(weeks_shown, room / width, state.week), width }
  draw_months(edit frame, state, weeks)

  below = draw_strips(edit frame, state, weeks)
  frame.put(weeks.left_of(state.week), below, "▲", look.selected)
  draw_legend(edit frame, below + 1, year)
  draw_troubles(edit frame, below + 2, state)
}

fn draw_months(edit frame: Frame, state: App, weeks: Weeks) {
  frame.put(1, 1, "Minutes outside", look.muted)
  var next_left = 0
  for week in weeks.visible.first..weeks.visible.end {
    // A week belongs to the month that has most of it.
    thursday = state.monday + 7 * week + 3
    if calendar.date_of(thursday).day <= 7 and weeks.left_of(week) >= next_left {
      frame.put(weeks.left_of(week), 1, calendar.month_text(thursday), look.muted)
      next_left = weeks.left_of(week) + 4
    }
  }
}

// Returns the row below the last strip.
fn draw_strips(edit frame: Frame, state: App, weeks: Weeks) -> Int {
  (year, columns) = (state.outlook.years[state.row], attendees(state))
  var top = 2, room = frame.rows - frame_height

  conflict_weeks = state.outlook.conflict_weeks(state.row)
  if not conflict_weeks.is_empty() {
    draw_conflicts(edit frame, top, weeks, conflict_weeks)
    (top, room) = (top + 1, room - 1)
  }

  // If some people have to be left out, their troubles still show in a strip for everyone.
  if columns.size > room or columns.is_empty() {
    frame.put(1, top, "Everyone", look.strong)
    draw_marks(edit frame, top, weeks, week => year.worst_mark(week))
    (top, room) = (top + 1, room - 1)
    if room <= 0 { return top }
  }

  shown = look.visible(columns.size, room, columns.count(column => column < state.column))
  for column in columns[shown.first..shown.end] {
    strip = year.strips[column]
    name_style = if column == state.column { look.selected } else { look.plain }
    put_padded(edit frame, 1, top, margin_width - 8, state.plan.people[column].name, name_style)
    frame.put(margin_width - 7, top, strip.minutes.sum().with_commas().pad_start(7), look.muted)
    draw_marks(edit frame, top, weeks, week => strip.marks[week])
    top += 1
  }

  top
}

fn draw_conflicts(edit frame: Frame, top: Int, weeks: Weeks, conflict_weeks: [Week]) {
  frame.put(1, top, "Conflicts", look.strong)
  for week in weeks.visible.first..weeks.visible.end {
    if conflict_weeks.has(Week(week)) {
      frame.put(weeks.left_of(week), top, conflicts.symbol, look.conflict)
    }
  }
}

fn draw_marks(edit frame: Frame, top: Int, weeks: Weeks, mark_in: fn(Week) -> Mark) {
  for week in weeks.visible.first..weeks.visible.end {
    mark = mark_in(week)
    is_bar = mark is :outside | :pushed
    text = if is_bar { mark.symbol.repeat(weeks.width) } else { mark.symbol.pad_end(weeks.width) }
    frame.put(weeks.left_of(week), top, text, look.style_of(mark))
  }
}

// Explains only the marks that are in use.
fn draw_legend(edit frame: Frame, top: Int, year: outlook.MeetingYear) {
  frame.put(0, top, "", look.plain)
  for mark in Mark.all.reversed() {
    if mark is not :no_meeting and year.strips.any(strip => strip.marks.has(mark)) {
      frame.append(" {mark.symbol}", look.style_of(mark))
      frame.append(" {mark.meaning} ", look.muted)
    }
  }
}

fn draw_troubles(edit frame: Frame, top: Int, state: App) {
  found = troubles.find(state.plan, state.outlook, state.row)
  next = found.count(trouble => trouble.first < state.week)
  shown = look.visible(found.size, frame.rows - top, next)
  for index, trouble in found[shown.first..shown.end] {
    is_now = trouble.first <= state.week <= trouble.last
    match trouble.kind {
      :conflict(_) => frame.put(1, top + index, conflicts.symbol, look.conflict)
      :marked(mark) => frame.put(1, top + index, mark.symbol, look.style_of(mark))
    }

    words = troubles.describe(trouble, state.plan, state.outlook, state.row)
    look.put_trouble(
      edit frame,
      3,
      top + index,
      words,
      if is_now { look.strong } else { look.plain },
    )
  }
}
