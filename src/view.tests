// A Session runs the view with no terminal.

// Thursday 7 January 2027, at noon in UTC.
const now = 20_825 * 1440 + 720

// Returns the text on the screen after these keys are typed.
fn screen_after(keys: Str) -> Text {
  var state = App.new(now), session = ui.Session.new((80, 24))
  session.send_keys(keys)
  session.render((edit provider) => with ui.View = edit provider { show(edit state) }).text()
}

test "the brackets step through the weeks of the coming year" {
  expect screen_after("").contains("Week of Mon 4 Jan 2027 (1 of 53)")
  expect screen_after("[]]][").contains("Week of Mon 18 Jan 2027 (3 of 53)")
  expect screen_after("]".repeat(60)).contains("Week of Mon 3 Jan 2028 (53 of 53)")
}
