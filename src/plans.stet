// All that the user has entered: the table's columns and its rows.
import json { Json }
import ./calendar { Day, Instant }
import ./meetings { Meeting, Occurrence }
import ./people { Person }

pub type Plan { pub readonly people: List<Person> = [], pub readonly meetings: List<Meeting> = [] }
  claim every meeting in @meetings {
    meeting.home < @people.size and meeting.absent.all(person => person < @people.size)
  }

pub Plan is Json { is_saved = true }

// A colleague can't be removed while a meeting is fixed to their clock.
pub data StillHome { title: Text }

pub fn Plan.new() -> Plan { Plan {} }

// Replaces the person at `index`, or adds one if that's just past the end. If one of their clock
// changes is different, the answers about it are forgotten.
pub fn Plan.put_person(edit self, index: Size, take person: Person) {
  require index <= @people.size
  claim @people
    == if index == (old @people).size {
      old @people + [person]
    } else {
      (old @people).with_item_at(index, person)
    }

  // Every meeting keeps its home and its clock time, whatever is done to anyone's clock.
  claim @meetings.size == (old @meetings).size and every row, meeting in @meetings {
    meeting == Meeting { ..(old @meetings)[row], decisions: meeting.decisions }
  }

  // An answer is kept exactly if its home clock still changes in the same way then.
  claim every row, meeting in @meetings {
    every decision: meetings.Decision {
      meeting.decisions.has(decision)
        == ((old @meetings)[row].decisions.has(decision)
          and @people[meeting.home].zone.agrees_around(
            (old @people)[meeting.home].zone,
            decision.doubt,
          ))
    }
  }

  if index == @people.size { return @people.push(person) }
  for edit meeting in @meetings {
    if meeting.home != index { continue }
    meeting.decisions.retain(
      decision => person.zone.agrees_around(@people[index].zone, decision.doubt)
    )
  }

  @people[index] = person
}

// Replaces the meeting at `index`, or adds one if that's just past the end.
pub fn Plan.put_meeting(edit self, index: Size, take meeting: Meeting) {
  require index <= @meetings.size
  require meeting.home < @people.size and meeting.absent.all(person => person < @people.size)
  claim @people == old @people
  claim @meetings
    == if index == (old @meetings).size {
      old @meetings + [meeting]
    } else {
      (old @meetings).with_item_at(index, meeting)
    }

  if index == @meetings.size { @meetings.push(meeting) } else { @meetings[index] = meeting }
}

pub fn Plan.with_meeting(take self, index: Size, take meeting: Meeting) -> Plan {
  claim result.people == old @people
  claim result.meetings
    == if index == (old @meetings).size {
      old @meetings + [meeting]
    } else {
      (old @meetings).with_item_at(index, meeting)
    }

  // allow(slow-guard): it only goes through the few people who are excused.
  @put_meeting(index, meeting)
  self
}

pub fn Plan.remove_meeting(edit self, index: Size) {
  require index < @meetings.size
  claim @people == old @people and @meetings == (old @meetings).without(index)

  _ = @meetings.remove(index)
}

pub fn Plan.remove_person(edit self, index: Size) {
  require index < @people.size
  claim fails == (old @meetings).any(meeting => meeting.home == index)

  // Every meeting's home is still the same person.
  claim @meetings.size == (old @meetings).size and every row, meeting in @meetings {
    @people[meeting.home] == (old @people)[(old @meetings)[row].home]
  }

  // Nothing else is lost, and everyone who's left attends the same meetings as before.
  claim if fails { self == old self } else { @people == (old @people).without(index) }
  claim if succeeds {
    every row, meeting in @meetings {
      before = (old @meetings)[row]
      meeting == Meeting { ..before, home: meeting.home, absent: meeting.absent }
        and every person in 0..@people.size {
          meeting.absent.has(person)
            == before.absent.has(if person < index { person } else { person + 1 })
        }
    }
  }

  if @meetings.first_where(meeting => meeting.home == index) is some(meeting) {
    fail StillHome { title: meeting.title }
  }

  _ = @people.remove(index)
  @meetings = @meetings.map(meeting => Meeting {
    ..meeting,
    home: position_without(meeting.home, index),
    absent: meeting.absent
      .filter(person => person != index)
      .map(person => position_without(person, index)),
  })
}

fn position_without(position: Size, removed: Size) -> Size {
  if position > removed { position - 1 } else { position }
}

pub fn Plan.toggle_attendance(edit self, row: Size, person: Size) {
  require person < @people.size, row < @meetings.size
  claim @people == old @people
  claim @meetings == (old @meetings).with_item_at(row, Meeting {
    ..(old @meetings)[row],
    absent: @meetings[row].absent,
  })

  claim every other: Size {
    @meetings[row].absent.has(other)
      == ((old @meetings)[row].absent.has(other) != (other == person))
  }

  edit absent = @meetings[row].absent
  if absent.has(person) { absent.retain(other => other != person) } else { absent.push(person) }
}

pub fn Plan.occurrence(self, meeting: Meeting, number: Size) -> Occurrence {
  // It goes by the clock of the meeting's home, and nobody else's.
  claim result.number == number
  claim match @people[meeting.home].zone.read(meeting.home_time(number)) {
    :clear(_) => result.doubt() is none
    :doubtful(doubt) => result.doubt() == doubt
  }

  claim match @people[meeting.home].zone.read(meeting.home_time(number)) {
    _ if meeting.called_off.has(number) => result.start() is :canceled
    :clear(instant) => result.start() == :at(instant)
    :doubtful(doubt) => result.start() == meetings.start_for(doubt, meeting.answer_to(doubt))
  }

  claim if result.doubt() is none and not meeting.called_off.has(number) {
    result.start() is :at(start)
      and @people[meeting.home].zone.shows(meeting.due_time(number), start)
  }

  meeting.occurrence(number, @people[meeting.home].zone)
}

// The day on which the present week began for the first colleague, who is usually the user.
pub fn Plan.monday_at(self, now: Instant) -> Day {
  // Day 4 was a Monday.
  claim result.floor_mod(7) == 4
  claim if @people.first() is some(person) {
    result * 1440 <= now + person.zone.offset_at(now) < (result + 7) * 1440
  }

  local = if @people.first() is some(person) { person.zone.local_at(now) } else { now }
  calendar.monday_of(calendar.day_of(local))
}
