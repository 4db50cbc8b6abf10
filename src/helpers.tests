// Times, places and plans that several modules' tests use.
import time
import tzdata
import zone
import ./calendar { Day, Instant }
import ./meetings { Meeting }
import ./people { DailyRange, Hours, Person }
import ./plans { Plan }
import ./zones { Change, Zone }

// The minutes from 1970 to a time such as "2027-03-14 02:30", for an instant or a local time.
pub fn at(text: Str) -> Int {
  moment = time.parse("{text.replace(" ", "T")}:00Z") else panic("{text} isn't a time")
  calendar.instant_of(moment)
}

// Monday 4 January 2027, on which the coming year begins in most tests.
pub const this_monday: Day = calendar.day_of(at("2027-01-04 00:00"))

pub fn moment_of(instant: Instant) -> Moment { Moment.from_seconds(instant * 60) }

// Between them, these have changes in both hemispheres, at midnight and of half an hour, and
// offsets on both sides of the date line.
pub const places = [
  "America/Los_Angeles",
  "America/New_York",
  "America/Santiago",
  "Europe/London",
  "Africa/Cairo",
  "Asia/Kathmandu",
  "Australia/Sydney",
  "Australia/Lord_Howe",
  "Pacific/Kiritimati",
  "Pacific/Pago_Pago",
]

pub type Place = Int where 0 <= it < places.size

// The place's zone in the tz database, which the tests take to be right.
pub fn reference_zone(place: Str) -> zone.Zone { tzdata.load(place) else panic("no {place}") }

// The place's clock from 2026 to 2028, as a user would enter it.
pub fn zone_of(place: Str) -> Zone {
  reference = reference_zone(place)
  var moment = moment_of(at("2026-01-01 00:00"))
  var entered = Zone.new(reference.offset_at(moment).seconds / 60)
  while reference.next_change(moment) is some(next) and time.date(next).year <= 2028 {
    offset = reference.offset_at(next).seconds / 60
    expect entered.add_change(Change { at: calendar.instant_of(next), offset })
    moment = next
  }

  entered
}

// Someone who works from nine to five, Monday to Friday.
pub fn person(name: Str, place: Str) -> Person {
  hours = Hours {
    shift: DailyRange { start: 9 * 60, end: 17 * 60 },
    days: copy calendar.Weekday.all[..5],
  }

  Person { name, hours, zone: zone_of(place) }
}

// An hour each week, whose home is the first person's zone.
pub fn weekly(title: Str, first: Str) -> Meeting {
  (first_day, turn) = (calendar.day_of(at(first)), calendar.clock_time_of(at(first)))
  Meeting { title, home: 0, first_day, turns: [turn], length: 60 }
}

pub const four_names = ["Ana", "Ben", "Chitra", "Dai"]

// A colleague in each of up to four places.
pub fn colleagues_in(chosen: [Place]) -> List<Person> {
  List.filled_by(chosen.size, column => person(four_names[column], places[chosen[column]]))
}

pub fn plan_of(colleagues: [Person], rows: [Meeting] = []) -> Plan {
  var plan = Plan.new()
  for column, colleague in colleagues { plan.put_person(column, colleague) }
  for row, meeting in rows { plan.put_meeting(row, meeting) }
  plan
}

// Four colleagues on four continents.
pub fn team_with(rows: [Meeting]) -> Plan {
  team = [
    person("Ana", "America/New_York"),
    person("Ben", "Europe/London"),
    person("Chitra", "Asia/Kolkata"),
    person("Dai", "Australia/Sydney"),
  ]

  plan_of(team, rows)
}

// The team with one meeting, for tests that only have to tell plans apart.
pub fn plan_with(title: Str) -> Plan { team_with([weekly(title, "2027-01-05 09:00")]) }

// Three colleagues with three meetings, for tests to generate. The meetings are around the turn of
// the week, when clocks change, so they often clash across it and have times that are in doubt.
pub data Crowd { guests: [Guest; 3], calls: [Call; 3] }

pub data Guest { place: Place, never_hours: Int where 0 <= it < 4 }

pub data Call {
  home: Int where 0 <= it < 3,
  first_week: Int where -2 <= it <= 1,
  is_on_monday: Bool,
  half_hours: [HalfHour; 2],
  second_turn: Int where 0 <= it < 6,
  length: Int where 0 <= it < 5,
  every_weeks: Int where 1 <= it <= 3,
  excused: Int where 0 <= it < 6,
  answer: meetings.Answer?,
  called_off: List<calendar.Week>,
}

pub type HalfHour = Int where 0 <= it < 48

pub fn Crowd.plan(self) -> Plan {
  var plan = Plan.new()
  for column, guest in @guests {
    ranges = [(23, 6), (2, 3), (18, 9)]
    never_hours = ranges.get(guest.never_hours)
      .map(((from, to)) => DailyRange { start: from * 60, end: to * 60 })
    plan.put_person(column, Person { ..person("Guest {column}", places[guest.place]), never_hours })
  }

  sunday = calendar.day_of(at("2027-01-03 00:00"))
  for row, call in @calls {
    var turns: meetings.Turns = [call.half_hours[0] * 30]
    if [0, -3, 3].get(call.second_turn) is some(days) {
      turns.push(days * 1440 + call.half_hours[1] * 30)
    }

    var meeting = Meeting {
      title: "Call {row}",
      home: call.home,
      first_day: sunday + 7 * call.first_week + if call.is_on_monday { 1 } else { 0 },
      turns,
      length: [60, 31, 180, 480, 1440][call.length],
      every_weeks: call.every_weeks,
      absent: if call.excused < 3 { [call.excused] } else { [] },
    }

    for number in 0..60 {
      if call.answer is some(answer) and plan.occurrence(meeting, number).doubt() is some(doubt) {
        meeting.decide(doubt, answer)
      }
    }

    meeting.called_off = call.called_off.map(number => Size(number))
    plan.put_meeting(row, meeting)
  }

  plan
}
