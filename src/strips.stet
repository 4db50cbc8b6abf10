// One person's minutes outside their hours, and their mark, in each week of one meeting.
part strips_proof

import ./calendar { weeks_shown }
import ./cells
import ./meetings { Meeting, Occurrence }
import ./people { Person }
import ./pushed_out { is_pushed }

// How one week goes for one person, from the least to the most in need of attention. Someone is
// `pushed` if they have more minutes outside than is ordinary at the same home time, which only a
// clock change can cause. Someone who's excused has `no_meeting` in every week.
pub table Mark | symbol: Str | meaning: Str                   | is_trouble: Bool {
  no_meeting   | " "         | "no meeting"                   | false
  inside       | "·"         | "in hours"                     | false
  canceled     | "×"         | "canceled"                     | false
  outside      | "▄"         | "outside hours"                | false
  repeated     | "="         | "repeated hour"                | true
  pushed       | "█"         | "pushed out by a clock change" | true
  undecided    | "?"         | "to decide"                    | true
}

// One meeting's year for one person.
pub data Strip { minutes: List<Int>, marks: List<Mark> }
  where minutes.size == weeks_shown and marks.size == weeks_shown

pub fn Strip.excused() -> Strip {
  Strip { minutes: List.filled(weeks_shown, 0), marks: List.filled(weeks_shown, Mark.no_meeting) }
}

// The strip of someone who attends.
pub fn Strip.of(person: Person, meeting: Meeting, occurrences: [Occurrence?]) -> Strip {
  require occurrences.size == weeks_shown

  // No week with a minute outside working hours looks fine, and no other week is marked as outside.
  claim every week, mark in result.marks {
    if result.minutes[week] > 0 {
      mark is :outside | :pushed | :repeated
    } else {
      mark is not :outside | :pushed
    }
  }

  claim every week, mark in result.marks {
    (mark is :pushed)
      == (occurrences[week]?.start() != :canceled
        and is_pushed(meeting, occurrences, planned_minutes(person, meeting, occurrences), week))
  }

  claim every week, mark in result.marks {
    mark is :pushed or mark == plain_mark(person, occurrences[week], result.minutes[week])
  }

  // Weeks are compared as if none were called off, so that canceling one can't change the others.
  planned = planned_minutes(person, meeting, occurrences)
  pushed = pushed_out.find(meeting, occurrences, planned)
  Strip {
    minutes: List.filled_by(weeks_shown, week => {
      if occurrences[week]?.is_called_off == true { 0 } else { planned[week] }
    }),
    marks: List.filled_by(weeks_shown, week => {
      mark_for(person, occurrences[week], planned[week], is_pushed_out: pushed[week])
    }),
  }
}

// The person's minutes outside their hours in each week, even if it's called off.
pub fn planned_minutes(person: Person, meeting: Meeting, occurrences: [Occurrence?]) -> List<Int> {
  occurrences.map(occurrence => {
    if occurrence?.planned_start() is some(:at(start)) {
      person.minutes_outside(start, meeting.length)
    } else {
      0
    }
  })
}

fn mark_for(person: Person, occurrence: Occurrence?, minutes: Int, is_pushed_out: Bool) -> Mark {
  listed = occurrence else return :no_meeting
  match listed.start() {
    :undecided(_) => :undecided
    :canceled => :canceled
    :at(_) if is_pushed_out => :pushed
    :at(start) if listed.doubt() is none and cells.showing_at(person.zone, start) is not :only =>
      :repeated
    :at(_) => if minutes > 0 { :outside } else { :inside }
  }
}
