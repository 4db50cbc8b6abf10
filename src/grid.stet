// Draws the table, with a row for each meeting and a column for each colleague.
import extra/tui { Frame, Style }
import ./app { App }
import ./calendar { Week }
import ./cells { Cell }
import ./conflicts { Cause }
import ./look { margin_width, put_padded }
import ./meetings { Meeting, Timing }
import ./outlook { Outlook }
import ./people { Person }
import ./strips { Mark }
import ./zones

const header_height = 4
const totals_height = 2
const row_height = 2
const min_column_width = 14
const max_column_width = 20

// Which colleagues fit on the screen, and where.
data Columns { visible: look.Visible, width: Size }

fn Columns.left_of(self, column: Size) -> Int { margin_width + (column - @visible.first) * @width }

// What a cell says on its two lines, and how that looks when the cursor is elsewhere.
data CellText { time: Text, date: Text, style: Style }

// The height for as many meetings as fit in `room`, or else for one.
pub fn height_within(room: Int, state: App) -> Size {
  fitting = min((room - header_height - totals_height) / row_height, state.plan.meetings.size)
  header_height + row_height * max(fitting, 1) + totals_height
}

pub fn draw(edit frame: Frame, state: App) {
  room = (frame.rows - header_height - totals_height) / row_height
  rows = look.visible(state.plan.meetings.size, room, state.row)
  columns = columns_for(state, rows, frame.columns)
  draw_header(edit frame, state, columns)

  for row in rows.first..rows.end {
    top = header_height + (row - rows.first) * row_height
    draw_margin(edit frame, state, row, top)
    draw_cells(edit frame, state, columns, row, top)
    if row == state.row and state.mode is :typing(typed) {
      draw_typing(edit frame, columns.left_of(state.column), top, columns.width, typed)
    }
  }

  draw_totals(
    edit frame,
    state,
    columns,
    header_height + max(rows.end - rows.first, 1) * row_height,
  )
  draw_position(edit frame, 0, "Colleagues", columns.visible, state.plan.people.size)
  draw_position(edit frame, 1, "Meetings", rows, state.plan.meetings.size)
}

fn columns_for(state: App, rows: look.Visible, screen_width: Size) -> Columns {
  // A cell such as "01:30 2nd never" has nothing that it can leave out, so the columns widen for
  // it.
  var needed: Size = min_column_width
  for row in rows.first..rows.end {
    for text in cell_texts(state, row, min_column_width - 1) {
      needed = max(needed, text.time.size + 1)
    }
  }

  room = screen_width - margin_width
  visible = look.visible(state.plan.people.size, room / needed, state.column)
  width = room / max(visible.end - visible.first, 1)
  Columns { visible, width: width.clamp(needed, max_column_width) }
}

// Says which part of a list is on the screen, if it doesn't all fit.
fn draw_position(edit frame: Frame, top: Int, noun: Str, visible: look.Visible, count: Size) {
  if visible.end - visible.first == count { return }
  text = " {noun} {visible.first + 1}-{visible.end}/{count}"
  put_padded(edit frame, 0, top, margin_width, text, look.muted)
}

fn draw_header(edit frame: Frame, state: App, columns: Columns) {
  for column in columns.visible.first..columns.visible.end {
    (person, left) = (state.plan.people[column], columns.left_of(column) + 1)
    name_style = if column == state.column { look.selected } else { look.strong }
    put_padded(edit frame, left, 0, columns.width - 1, person.name, name_style)
    offsets = offsets_text(person, state.selected_monday())
    put_padded(edit frame, left, 1, columns.width - 1, offsets, look.muted)
    frame.put(left, 2, person.hours.shift.text(), look.muted)
  }

  look.put_rule(edit frame, header_height - 1)
}

// As in "UTC-5", or "UTC-5→-4" if the clock changes in this week.
fn offsets_text(person: Person, monday: calendar.Day) -> Text {
  before = person.zone.offset_on(monday)
  after = person.zone.offset_on(monday + 7)
  change = if after == before { "" } else { "→{zones.offset_text(after)}" }
  "UTC{zones.offset_text(before)}{change}"
}

// The title and its count, with a note below them.
fn draw_margin(edit frame: Frame, state: App, row: Size, top: Int) {
  meeting = state.plan.meetings[row]
  title_style = if row == state.row { look.selected } else { look.strong }
  (badge, badge_style) = badge_for(state.outlook, row)
  put_padded(edit frame, 1, top, margin_width - 2 - badge.size, meeting.title, title_style)
  frame.put(margin_width - 1 - badge.size, top, badge, badge_style)
  note = note_text(meeting, meeting.timing_in(state.selected_monday()))
  put_padded(edit frame, 1, top + 1, margin_width - 1, note, look.muted)
}

fn draw_cells(edit frame: Frame, state: App, columns: Columns, row: Size, top: Int) {
  texts = cell_texts(state, row, columns.width - 1)
  for column in columns.visible.first..columns.visible.end {
    (text, left) = (texts[column], columns.left_of(column))
    style = Style { ..text.style, reverse: row == state.row and column == state.column }
    home_mark = if column == state.plan.meetings[row].home { " ⌂" } else { "" }
    put_padded(edit frame, left, top, columns.width, " {text.time}", style)
    put_padded(edit frame, left, top + 1, columns.width, " {text.date}{home_mark}", style)
  }
}

fn draw_typing(edit frame: Frame, left: Int, top: Int, width: Size, typed: Str) {
  end = typed.last_bytes(width - 2)
  put_padded(edit frame, left, top, width, " {end}", Style { ..look.selected, underline: true })
  frame.cursor = (left + 1 + tui.display_width(end), top)
}

// The counts that can go beside a meeting's title, from the most urgent to the least.
table Badge | sign: Str             | style: Style {
  undecided | Mark.undecided.symbol | look.style_of(:undecided)
  conflict  | conflicts.symbol      | look.conflict
  pushed    | "!"                   | look.style_of(:pushed)
  repeated  | Mark.repeated.symbol  | look.style_of(:repeated)
}

fn Badge.weeks(self, outlook: Outlook, row: Size) -> List<Week> {
  match self {
    :undecided => outlook.years[row].weeks_marked(:undecided)
    :conflict => outlook.conflict_weeks(row)
    :pushed => outlook.years[row].weeks_marked(:pushed)
    :repeated => outlook.years[row].weeks_marked(:repeated)
  }
}

// Only the first badge that has any weeks is shown.
fn badge_for(outlook: Outlook, row: Size) -> (Text, Style) {
  for badge in Badge.all {
    count = badge.weeks(outlook, row).size
    if count > 0 { return (" {badge.sign}{count}", badge.style) }
  }

  ("", look.plain)
}

// Each total has a bar, and the heaviest fills its column.
fn draw_totals(edit frame: Frame, state: App, columns: Columns, top: Int) {
  look.put_rule(edit frame, top)
  frame.put(1, top + 1, "Minutes outside/year", look.strong)
  heaviest = state.outlook.totals.max() else return
  number_width = heaviest.with_commas().size + 1
  longest_bar = max(columns.width - 2 - number_width, 0)
  for column in columns.visible.first..columns.visible.end {
    total = state.outlook.totals[column]
    frame.put(
      columns.left_of(column) + 1,
      top + 1,
      total.with_commas().pad_end(number_width),
      look.strong,
    )
    if total > 0 {
      frame.append("■".repeat((total * longest_bar).ceil_div(heaviest)), look.outside)
    }
  }
}

// The line under a meeting's title, which leads up to the dates in its cells.
fn note_text(meeting: Meeting, timing: Timing) -> Text {
  match timing {
    :last_week => "held last week:"
    :this_week => pattern_text(meeting)
    :next_week => "held next week:"
    :later => "not this week; next:"
  }
}

// As in "60 min/week" or "30 min/2 wk, 3 times".
fn pattern_text(meeting: Meeting) -> Text {
  interval = if meeting.every_weeks == 1 { "/week" } else { "/{meeting.every_weeks} wk" }
  turns = if meeting.turns.size == 1 { "" } else { ", {meeting.turns.size} times" }
  "{meeting.length} min{interval}{turns}"
}

// Returns one for each colleague, to fit in `room` columns. They're dim if the row has no meeting
// this week, and is showing its next.
fn cell_texts(state: App, row: Size, room: Int) -> List<CellText> {
  (colleagues, meeting) = (state.plan.people, state.plan.meetings[row])
  occurrence = state.shown_occurrence(meeting)
  is_later = meeting.timing_in(state.selected_monday()) is :later
  var texts = match occurrence.start() {
    :at(start) => {
      // The occurrence may be past the coming year, where the outlook doesn't reach.
      found = conflicts.find(state.plan, row, [occurrence])[0]
      year = state.outlook.years[row]
      marked_week = if is_later { none } else { year.occurrences.find(occurrence) }
      row_cells = cells.row_of(colleagues, start, meeting.length)
      List.filled_by(row_cells.size, column => {
        cause = found.causes_for(state.plan, meeting, column).first()
        is_pushed = marked_week is some(week) and year.strips[column].marks[week] is :pushed
        cell_text(row_cells[column], meeting.includes(column), cause, is_pushed, room)
      })
    }
    :canceled => colleagues.map(_ => CellText { time: "canceled", date: "", style: look.muted })
    :undecided(doubt) => undecided_texts(colleagues.size, meeting.home, doubt)
  }

  if is_later {
    for edit text in texts { text.style.dim = true }
  }

  texts
}

// There's no instant yet, so only the home clock has anything to show.
fn undecided_texts(count: Size, home: Size, doubt: zones.Doubt) -> List<CellText> {
  var texts = List.filled(count, CellText { time: "?", date: "", style: look.undecided })
  texts[home].time = "{calendar.clock_text(doubt.local)} ?"
  texts[home].date = calendar.day_text(calendar.day_of(doubt.local))
  texts
}

// The words say as much as the colors, for a terminal that has none.
fn cell_text(
  cell: Cell,
  is_attending: Bool,
  conflict: Cause?,
  is_pushed: Bool,
  room: Int,
) -> CellText {
  (time, date) = (cell.time_text(), calendar.day_text(cell.day))
  if not is_attending {
    return CellText { time: "({time})", date, style: look.muted }
  }

  if conflict is some(cause) {
    word = if cause is :never_hours { "never" } else { "clash" }
    return CellText { time: "{time} {word}", date, style: look.conflict }
  }

  if cell.minutes_outside == 0 { return CellText { time, date, style: look.plain } }

  // A number that's cut short would read as a smaller one.
  in_full = "{time} {cell.minutes_outside} out"
  CellText {
    time: if in_full.size <= room { in_full } else { "{time} out" },
    date,
    style: look.style_of(if is_pushed { :pushed } else { :outside }),
  }
}
