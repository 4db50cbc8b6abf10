// The list of troubles, and going round it with n.
import extra/tui
import ../forms { PersonForm }
import ../helpers { weekly }
import ../meetings { Meeting }
import ./desks { desk_for }
import ./reading { shows, status_text }
import ./samples { ana, ben, desk_with_early_call, desk_with_handover, desk_with_standup }
import /test/keys { down }

fn listed_clashes(screen: Str) -> List<Str> {
  screen.lines().filter_map(line => line.strip_prefix(" # "))
}

// Returns each kind of trouble, in the list and after n. They're all for someone with this name.
fn troubles_at(columns: Size, name: Str, title: Str) -> List<Text> {
  var desk = desk_for(
    [ana, PersonForm { ..ben, name, never_hours: "23:00-08:30" }],
    [
      weekly("Early", "2027-01-05 04:00"),
      Meeting { ..weekly("Watch", "2027-03-28 01:30"), home: 1, every_weeks: 52 },
      Meeting { ..weekly("Release", "2027-10-30 21:30"), every_weeks: 52 },
      Meeting { ..weekly(title, "2027-01-05 08:00"), home: 1, absent: [0] },
    ],
  )

  desk.session.resize((columns, 40))
  var found = List<Text>()
  for _ in 0..3 {
    screen = desk.press("n")
    lines = screen.lines()
    pointer = lines.find_where(line => line.contains("▲")) else panic("the year is hidden")
    for line in lines[pointer + 2..] {
      if line.is_empty() { break }
      found.push(line.trim().cut(' ').1 else panic("a trouble follows its mark"))
    }

    found.push(status_text(screen))
    _ = desk.press(down)
  }

  found
}

fn is_shortened(shown: Str, whole: Str) -> Bool {
  shown.strip_suffix("…") is some(start) and start != "" and whole.starts_with(start)
}

type NameSize = Int where 1 <= it <= 90

type Columns = Int where 30 <= it <= 160

test "n goes round the troubles" {
  var desk = desk_with_early_call()
  expect shows(desk.press("n"), "04:00 60 out 08:00 60 out") and desk.state.column == 1
  expect desk.press("n").contains("Week of Mon 1 Nov 2027")
  expect desk.press("n").contains("Week of Mon 15 Mar 2027")
  expect desk.press(" n").contains("No clock change troubles Early")
}

test "clashes are listed in stretches, and n goes round them" {
  var desk = desk_with_standup()
  screen = desk.press("")
  expect screen.contains("# Ben: clashes with Planning, 2 times from Tue 16 Mar to Tue 23 Mar")
  expect screen.contains("# Ben: clashes with Planning, on Tue 2 Nov")
  expect desk.press("n").contains("Week of Mon 15 Mar 2027") and desk.state.column == 1
  expect desk.press("n").contains("Week of Mon 1 Nov 2027")
  expect desk.press("n").contains("Week of Mon 15 Mar 2027")
  expect desk.press("{down}n").contains("Ben: clashes with Standup, on Tue 2 Nov")
}

test "Never hours are listed with the person's own dates" {
  var desk = desk_with_handover()
  expect desk.press("").contains("# Dai: in Never hours, 26 times from Wed 7 Apr to Wed 29 Sep")
}

test "n says each of the troubles that begin in one cell, and then goes on" {
  early = weekly("Early", "2027-01-05 04:00")
  other = Meeting { ..weekly("Gym", "2027-01-05 08:00"), home: 1, absent: [0] }
  var desk = desk_for([ana, PersonForm { ..ben, never_hours: "23:00-08:30" }], [early, other])
  for _ in 0..2 {
    for dates in ["2 times from Tue 16 Mar to Tue 23 Mar", "on Tue 2 Nov"] {
      for problem in ["in Never hours", "clashes with Gym", "60 min outside"] {
        expect status_text(desk.press("n")) == "Ben: {problem}, {dates}"
      }
    }
  }
}

test "a long name and title make room for a trouble's dates, in the list and after n" {
  var desk = desk_with_standup("Benjamin Okafor", "Quarterly platform planning")
  (clash, dates) = (
    "Benjamin Okafor: clashes with Quarterly platform planning",
    "2 times from Tue 16 Mar to Tue 23 Mar",
  )

  screen = desk.press("n")
  for line in [listed_clashes(screen)[0], status_text(screen)] {
    expect line.ends_with(dates) and line.contains("…")
  }

  expect listed_clashes(screen)[1] == "{clash}, on Tue 2 Nov"

  desk.session.resize((120, 24))
  wide = desk.press("")
  expect listed_clashes(wide) == ["{clash}, {dates}", "{clash}, on Tue 2 Nov"]
  expect status_text(wide) == "{clash}, {dates}"
}

test "whatever the names and the width, no trouble is cut unseen, or loses a figure at 80 columns" (
  sizes: [NameSize; 2],
  any_columns: Columns,
) {
  (letter, columns) = (each("x", "語", "e\u{301}"), each(79, 80, any_columns))
  (name, title) = ("N{letter.repeat(sizes[0])}", "T{letter.repeat(sizes[1])}")
  (patterns, lines) = (troubles_at(200, "Ben", "Gym"), troubles_at(columns, name, title))
  expect lines.size == patterns.size
  for index, line in lines {
    pattern = patterns[index]
    whole = pattern.replace("Ben", name).replace("Gym", title)
    if columns < 80 or line == whole {
      expect line == whole or is_shortened(line, whole)
    } else {
      shown_name = line.cut(':').0
      shown_title = line.cut_text("clashes with ").1?.cut(',').0 else title[..]
      expect line == pattern.replace("Ben", shown_name).replace("Gym", shown_title)
      expect shown_name == name or is_shortened(shown_name, name)
      expect shown_title == title or is_shortened(shown_title, title)
    }

    // The list's marks take three columns.
    if tui.display_width(whole) <= columns - 3 { expect line == whole }
  }
}
