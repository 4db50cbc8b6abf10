// Sets the proposals beside the meeting as it is, inside their dialog.
import extra/term_ui as ui
import extra/tui { Style }
import ./app { App }
import ./cells
import ./look
import ./meetings { Meeting }
import ./proposals { Proposal }

pub fn show(state: App, offers: [Proposal], selected: Size) {
  meeting = state.plan.meetings[state.row]
  attendees = meeting.attendees(state.plan.people.size)
  home = state.plan.people[meeting.home].name

  // If one proposal does, they all do.
  if proposals.heaviest(offers[selected].totals, attendees)
      > proposals.heaviest(state.outlook.totals, attendees) {
    ui.label("Every free choice raises the heaviest total.", style: look.error)
  }

  summary_line("", "On {home}'s clock", "Heaviest", "Everyone", look.muted)
  summary(meeting, state.outlook.totals, attendees, "Now", look.plain)
  for index, offer in offers {
    is_selected = index == selected
    label = if is_selected { "▶" } else { "" }
    summary(offer.meeting, offer.totals, attendees, label, Style { reverse: is_selected })
  }

  ui.separator()
  person_line("Minutes/year", "Now", "Then", "Local times, in turn", look.muted)
  for column in attendees {
    (now, then) = (state.outlook.totals[column], offers[selected].totals[column])
    style = if then < now {
      Style { color: :green }
    } else if then > now {
      look.outside
    } else {
      look.plain
    }

    times = local_times(state, offers[selected].meeting, column)
    person_line(state.plan.people[column].name, now.with_commas(), then.with_commas(), times, style)
  }
}

fn summary(meeting: Meeting, totals: [Int], attendees: [Size], label: Str, style: Style) {
  heaviest = proposals.heaviest(totals, attendees).with_commas()
  everyone = attendees.sum(column => totals[column]).with_commas()
  summary_line(label, meeting.times_text(), heaviest, everyone, style)
}

fn summary_line(label: Str, times: Str, heaviest: Str, everyone: Str, style: Style) {
  ui.row(style: style, () => {
    ui.label(label, style: style, width: :fixed(4))
    ui.label(times, style: style, width: :fill)
    ui.label(heaviest, style: style, align: :right, width: :fixed(11))
    ui.label(everyone, style: style, align: :right, width: :fixed(11))
  })
}

fn person_line(name: Str, now: Str, then: Str, times: Str, style: Style) {
  ui.row(gap: 2, () => {
    ui.label(name, style: style, width: :fixed(14))
    ui.label(now, style: style, align: :right, width: :fixed(7))
    ui.label(then, style: style, align: :right, width: :fixed(7))
    ui.label(times, style: style, width: :fill)
  })
}

// The person's own times for the meeting's next turns that aren't called off, from the one that's
// shown on.
fn local_times(state: App, meeting: Meeting, column: Size) -> Text {
  first = state.shown_occurrence(state.plan.meetings[state.row]).number
  texts = List.filled_by(meeting.turns.size, turn => {
    // They're listed in the same order as the home times.
    var number: Size = first + (turn - first).floor_mod(meeting.turns.size)
    while meeting.is_called_off(number) { number += meeting.turns.size }
    :at(start) = state.plan.occurrence(meeting, number).start() else return "?"
    cells.cell_of(state.plan.people[column], start, meeting.length).weekday_text()
  })

  texts.join(", ")
}
