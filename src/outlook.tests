import time
import zone
import ./helpers {
  Place, at, moment_of, person, places, plan_of, reference_zone, team_with, this_monday, weekly,
}
import ./meetings { Interval }
import ./people { Person }
import ./zones { Change, Zone }

fn strip_text(meeting: Meeting, column: Size) -> Text {
  year = MeetingYear.of(team_with([]), meeting, this_monday)
  year.strips[column].marks.map(mark => mark.symbol).join("")
}

test "New York changes its clocks before London, which pushes Ben out for three weeks" {
  meeting = weekly("Early", "2027-01-05 04:00")
  expect strip_text(meeting, 1) == "·".repeat(10) + "██" + "·".repeat(31) + "█" + "·".repeat(9)
  expect strip_text(meeting, 0) == "▄".repeat(53)
}

test "India has no clock changes, and is pushed out by New York's" {
  meeting = weekly("Early", "2027-01-05 06:00")
  expect strip_text(meeting, 2) == "█".repeat(10) + "·".repeat(34) + "█".repeat(9)
}

test "alternating between a good time and a bad one isn't blamed on the clocks" {
  meeting = Meeting { ..weekly("Sync", "2027-01-05 09:00"), turns: [540, 1200] }
  expect strip_text(meeting, 0) == "·▄".repeat(26) + "·"
}

test "a time that's listed twice is compared with all of its own weeks" {
  // This year ends with 9 and 16 March, and 04:00 is within Ben's hours only on the first of them.
  meeting = Meeting { ..weekly("Early", "2027-03-09 04:00"), turns: [240, 240] }
  year = MeetingYear.of(team_with([]), meeting, this_monday - 7 * 42)
  expect year.strips[1].marks[51..] == [:inside, :pushed]
}

test "a week whose time was decided can be pushed out, but isn't compared with" {
  // The first 02:30 is skipped, so it's at 01:30 or 03:30. Every 52 weeks, that's the only one.
  (work_ends, every_weeks, answer, marks) = each(
    (120, 1, meetings.Answer.earlier, "·▄▄"),
    (180, 1, meetings.Answer.later, "█··"),
    (180, 52, meetings.Answer.later, "▄  "),
  )

  hours = people.Hours { shift: people.DailyRange { start: 0, end: work_ends }, days: [:sunday] }
  plan = plan_of([Person { ..person("Ana", "America/New_York"), hours }])
  var meeting = Meeting { ..weekly("Release", "2027-03-14 02:30"), length: 30, every_weeks }
  meeting.decide(plan.occurrence(meeting, 0).doubt() else panic("it's skipped"), answer)
  strip = MeetingYear.of(plan, meeting, this_monday).strips[0]
  expect strip.marks[9..12].map(mark => mark.symbol).join("") == marks
}

test "canceled weeks cost nothing, and yet don't make the others look pushed out" {
  (first, count) = each((0, 1), (5, 20), (1, 52), (0, 53))
  called_off = List.filled_by(count, index => Size(first + index))
  expect strip_text(Meeting { ..weekly("Early", "2027-01-05 04:00"), called_off }, 0)
    == "▄".repeat(first) + "×".repeat(count) + "▄".repeat(53 - first - count)
}

test "someone is still pushed out in the weeks that aren't canceled" {
  meeting = Meeting { ..weekly("Early", "2027-01-05 04:00"), called_off: [0, 10] }
  expect strip_text(meeting, 1) == "×{"·".repeat(9)}×█{"·".repeat(31)}█{"·".repeat(9)}"
}

test "a skipped week counts only once it's decided" {
  var meeting = weekly("Release", "2027-01-10 02:30")
  before = Outlook.of(team_with([meeting]), this_monday)
  expect before.totals[0] == 52 * 60 and before.years[0].weeks_marked(:undecided) == [9]

  meeting.decide(before.years[0].occurrences[9]?.doubt() else panic("it's skipped"), :later)
  after = Outlook.of(team_with([meeting]), this_monday)
  expect after.totals[0] == 53 * 60 and after.years[0].weeks_marked(:undecided).is_empty()
}

test "a week is undecided even if everyone is excused" {
  meeting = Meeting { ..weekly("Release", "2027-01-10 02:30"), absent: [0, 1, 2, 3] }
  expect Outlook.of(team_with([meeting]), this_monday).years[0].weeks_marked(:undecided) == [9]
}

test "a repeated hour away from home is marked" {
  meeting = Meeting { ..weekly("Release", "2027-01-10 06:30"), home: 1 }
  expect strip_text(meeting, 0) == "▄".repeat(43) + "=" + "▄".repeat(9)
}

test "between any two places, at any hour, a few lucky weeks push nobody out and worse ones do" {
  plan = plan_of(places.map(place => person(place, place)))
  var lucky_years = 0
  for home in 0..places.size {
    for hour in 0..24 {
      meeting = Meeting { ..weekly("Sync", "2027-01-05 00:00"), home, turns: [hour * 60] }
      for strip in MeetingYear.of(plan, meeting, this_monday).strips {
        first = strip.minutes[0]
        lucky_weeks = strip.minutes.count(minutes => minutes < first)
        if 1 <= lucky_weeks <= 6 { lucky_years += 1 }
        for week, mark in strip.marks {
          if strip.minutes[week] > first {
            expect mark is :pushed
          } else if lucky_weeks <= 6 {
            expect mark is not :pushed
          }
        }
      }
    }
  }

  expect lucky_years > 0
}

test "one lucky week after the first pushes nobody out, however seldom the meeting comes round" {
  // Ben's day ends at 17:00. In one week of the year, his clock is an hour back.
  hours = people.Hours {
    shift: people.DailyRange { start: 9 * 60, end: 17 * 60 },
    days: [:tuesday],
  }

  for every_weeks in 1..=52 {
    for lucky in every_weeks..weeks_shown by every_weeks {
      var clock = Zone.new(0)
      expect clock.add_change(Change { at: (this_monday + 7 * lucky) * 1440, offset: -60 })
      expect clock.add_change(Change { at: (this_monday + 7 * lucky + 5) * 1440, offset: 0 })
      plan = plan_of([
        Person { name: "Ana", hours, zone: Zone.new(0) },
        Person { name: "Ben", hours, zone: clock },
      ])

      meeting = Meeting { ..weekly("Review", "2027-01-05 17:00"), every_weeks }
      marks = MeetingYear.of(plan, meeting, this_monday).strips[1].marks
      for week in 0..weeks_shown by every_weeks {
        expect marks[week] == if week == lucky { :inside } else { :outside }
      }
    }
  }
}

data Sample {
  home: Place,
  first_week: i8,
  weekday: calendar.Weekday,
  time: calendar.ClockTime,
  length: Int where 1 <= it <= 120,
  every_weeks: Interval,
  is_excused: Bool,
  called_off: List<Week>,
}

// A slow model, which uses the tz database and the library's calendar in place of ours.
fn expected_total(place: Str, samples: [Sample]) -> Int {
  clock = reference_zone(place)
  var total = 0
  for sample in samples.filter(sample => not sample.is_excused) {
    home_clock = reference_zone(places[sample.home])
    for week in Int(sample.first_week)..53 by sample.every_weeks {
      is_canceled =
        sample.called_off.any(count => week == Int(sample.first_week) + count * sample.every_weeks)
      if week < 0 or is_canceled { continue }
      wall =
        moment_of(at("2027-01-04 00:00") + (week * 7 + Int(sample.weekday)) * 1440 + sample.time)
      local = zone.LocalTime { date: time.date(wall), time: time.time_of_day(wall) }
      :unique(start) = home_clock.to_moment(local) else continue
      for minute in 0..sample.length {
        shown = clock.to_local(start + 1m * minute)
        if shown.date.weekday() > 5 or not 9 <= shown.time.hour < 17 { total += 1 }
      }
    }
  }

  total
}

test "the totals agree with the tz database" (one: Sample, other: Sample, guest: Place) {
  var plan = Plan.new()
  plan.put_person(0, person("Guest", places[guest]))
  for row, sample in [one, other] {
    plan.put_person(row + 1, person("Host", places[sample.home]))
    plan.put_meeting(row, Meeting {
      title: "Call",
      home: row + 1,
      first_day: this_monday + 7 * Int(sample.first_week) + Int(sample.weekday),
      turns: [sample.time],
      length: sample.length,
      every_weeks: sample.every_weeks,
      absent: if sample.is_excused { [0] } else { [] },
      called_off: sample.called_off.map(number => Size(number)),
    })
  }

  expect Outlook.of(plan, this_monday).totals[0] == expected_total(places[guest], [one, other])
}

test "canceling a week or bringing it back changes nobody's mark in any other" (
  sample: Sample,
  first_week: Week,
  later: Week,
) {
  plan = plan_of(places.map(place => person(place, place)))
  before = Meeting {
    title: "Call",
    home: sample.home,
    first_day: this_monday + 7 * first_week + Int(sample.weekday),
    turns: [sample.time],
    length: sample.length,
    every_weeks: each(1, sample.every_weeks),
    called_off: sample.called_off.map(number => Size(number)),
  }

  number = each(0, later)
  var after = copy before
  after.toggle_called_off(number)
  (year, changed) =
    (MeetingYear.of(plan, before, this_monday), MeetingYear.of(plan, after, this_monday))
  for week, occurrence in year.occurrences {
    if occurrence?.number == number { continue }
    expect changed.strips.map(strip => strip.marks[week])
      == year.strips.map(strip => strip.marks[week])
  }
}
