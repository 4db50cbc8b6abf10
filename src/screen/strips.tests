// How the selected meeting's year is laid out: its heading, its strips and their legend.
import ../helpers { weekly }
import ./desks { Desk, desk_for }
import ./samples { ana, ben }
import /test/keys { to_week }

// Ben is pushed out on 16 March, 23 March and 2 November.
fn desk_with_early() -> Desk { desk_for([ana, ben], [weekly("Early", "2027-01-05 04:00")]) }

fn legend_on(screen: Str) -> Str {
  lines = screen.lines()
  pointer = lines.find_where(line => line.contains("▲")) else panic("the year is hidden")
  lines[pointer + 1].trim()
}

test "the year's heading ends in an ellipsis if it's cut" {
  (size, ending) = each((56, ": 10:00 on Ana's clock"), (73, ": 10…"))
  var desk = desk_for([ana], [weekly("x".repeat(size), "2027-01-05 10:00")])
  expect desk.press("").lines().has("─ {"x".repeat(size)}{ending}")
}

test "the legend explains only the marks that are in use" {
  var desk = desk_with_early()
  expect legend_on(desk.press("")) == "█ pushed out by a clock change  ▄ outside hours  · in hours"
  expect legend_on(desk.press("{to_week(10)}o]o{to_week(43)}o"))
    == "▄ outside hours  × canceled  · in hours"
}

test "a week takes up to three columns, as the screen widens" {
  (columns, bar) = each((128, "██"), (129, "████"), (181, "████"), (182, "██████"))
  var desk = desk_with_early()
  desk.session.resize((columns, 24))
  strip = desk.press("").lines().first_where(line => line.starts_with(" Ben "))
    else panic("Ben has no strip")
  expect strip.contains(bar) and not strip.contains("{bar}█")
}
