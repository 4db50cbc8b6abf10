import ./helpers { Crowd, HalfHour, Place, colleagues_in, plan_of, team_with, this_monday, weekly }
import ./people

fn offered(plan: Plan) -> List<(Text, List<Int>)> {
  for_row(plan, 0, this_monday).map(proposal => (proposal.meeting.times_text(), proposal.totals))
}

// Ana and Chitra have no working hours in common.
fn pair_at(first: Str) -> Meeting { Meeting { ..weekly("Pair", first), absent: [1, 3] } }

test "two people with no hours in common take turns, at the least unsociable times" {
  expect offered(team_with([pair_at("2027-01-05 12:00")]))[0]
    == ("05:30, 09:00", [1620, 0, 1560, 0])
}

test "someone who bears the other meetings is spared in this one" {
  plan = team_with([pair_at("2027-01-05 12:00"), pair_at("2027-01-06 12:00")])
  expect offered(plan) == [("05:30", [3180, 0, 3180, 0])]
}

test "four continents take turns in pairs, and don't all suffer to even out the totals" {
  offers = offered(team_with([weekly("All hands", "2027-01-05 08:00")]))
  expect offers.any(((times, totals)) => times.has(',') and totals == [1620, 1620, 1560, 1560])
}

test "a time that suits everyone all year is proposed by itself" {
  plan = team_with([Meeting { ..weekly("Sync", "2027-01-05 12:00"), absent: [2, 3] }])
  expect offered(plan) == [("09:00", [0, 0, 0, 0])]
}

test "there's nothing to propose if nobody is outside their hours, attends or meets this year" {
  meeting = each(
    Meeting { ..weekly("Fine", "2027-01-05 10:00"), absent: [2, 3] },
    Meeting { ..weekly("Empty", "2027-01-05 03:00"), absent: [0, 1, 2, 3] },
    weekly("Distant", "2999-01-01 03:00"),
  )
  expect offered(team_with([meeting])).is_empty()
}

test "a skipped time isn't proposed, though its undecided week would count for nothing" {
  // Ana is off on Sundays, so all the clear times are equally bad for her.
  meeting = Meeting { ..weekly("Release", "2027-01-10 12:00"), absent: [1, 2, 3] }
  expect offered(team_with([meeting])).is_empty()
}

test "a skipped time isn't proposed, even if that week is called off" {
  // Ana works from 02:30 to 03:30 on Sundays, and nothing else keeps her in hours.
  var plan = team_with([]), ana = plan.people[0]
  ana.hours = people.Hours { shift: people.DailyRange { start: 150, end: 210 }, days: [:sunday] }
  plan.put_person(0, ana)
  meeting = Meeting { ..weekly("Release", "2027-01-10 12:00"), absent: [1, 2, 3], called_off: [9] }
  offers = for_row(plan.with_meeting(0, meeting), 0, this_monday)
  expect offers[0].meeting.turns == [180] and offers[0].totals[0] == 52 * 30
}

test "weeks that are called off cost nothing in choosing the times, and stay called off" {
  // Only the weeks that take the first of two turns are left, so it takes three to share them out.
  called_off = List.filled_by(26, index => Size(2 * index + 1))
  offers =
    for_row(team_with([Meeting { ..pair_at("2027-01-05 12:00"), called_off }]), 0, this_monday)
  expect offers.map(offer => (offer.meeting.turns.size, offer.totals.max())) == [(3, 18 * 60)]
  expect offers.all(offer => offer.meeting.called_off == called_off)
}

test "a time is free if the only weeks in which it would clash are called off" {
  rare = Meeting { ..weekly("Retreat", "2027-01-12 00:00"), length: 1440, every_weeks: 52 }
  sync = Meeting { ..weekly("Sync", "2027-01-05 12:00"), absent: [2, 3] }
  expect offered(team_with([sync, rare])).is_empty()
  rows =
    each([Meeting { ..sync, called_off: [1] }, rare], [sync, Meeting { ..rare, called_off: [0] }])
  expect offered(team_with(rows)).map(((times, _)) => times) == ["09:00"]
}

test "a proposal forgets the answers about the time that it replaces" {
  var meeting = Meeting { ..weekly("Release", "2027-01-10 02:30"), absent: [1, 2, 3] }
  var plan = team_with([]), ana = plan.people[0]
  ana.hours.days = [:sunday]
  plan.put_person(0, ana)
  meeting.decide(plan.occurrence(meeting, 9).doubt() else panic("it's skipped"), :cancel)
  expect for_row(plan.with_meeting(0, meeting), 0, this_monday).map(proposal => proposal.meeting)
    == [Meeting { ..meeting, turns: [9 * 60], decisions: [] }]
}

test "a time isn't free if an occurrence just outside the year clashes with one inside it" {
  // One Sunday's call runs into a Monday's, and that's the only time they meet near the year.
  (sunday, next_day, row) = each(("2027-01-03", "2027-01-04", 0), ("2028-01-09", "2028-01-10", 1))

  plan = team_with([
    Meeting { ..weekly("Late", "{sunday} 12:00"), length: 780, every_weeks: 50, absent: [1, 2, 3] },
    Meeting { ..weekly("Early", "{next_day} 00:00"), absent: [1, 2, 3], every_weeks: 52 },
  ])

  expect Outlook.of(plan, this_monday).conflict_weeks(row).is_empty()
  expect Outlook.of(plan, this_monday).conflict_weeks(1 - row).size == 1
  expect not conflicts.is_free(plan, row, this_monday)

  // Late is fairest at 23:30, but can have that only for the turn that's inside the year.
  offers = for_row(plan, row, this_monday)
  expect offers.map(offer => offer.meeting.times_text()).join(" or ")
    == ["06:30 or 00:00, 23:30", "01:00"][row]
  for offer in offers {
    expect Outlook.of(plan.with_meeting(row, offer.meeting), this_monday)
      .conflict_weeks(1 - row)
      .is_empty()
  }
}

test "no pair of half hours is fairer than the best proposal" (
  guests: [Place; 3],
  weekday: calendar.Weekday,
  pairs: [(u8, u8); 20],
) {
  meeting = Meeting {
    ..weekly("Sync", "2027-01-04 12:00"),
    first_day: this_monday + Int(weekday),
    length: 20,
    every_weeks: 3,
  }

  plan = plan_of(colleagues_in(guests), [meeting])
  now = Outlook.of(plan, this_monday).totals
  best = for_row(plan, 0, this_monday).last()?.totals else now
  for (one, other) in pairs {
    rival = Meeting { ..meeting, turns: [Int(one) % 48 * 30, Int(other) % 48 * 30] }
    outcome = Outlook.of(plan.with_meeting(0, rival), this_monday)
    is_allowed = outcome.undecided_count() == 0
      and heaviest(outcome.totals, [0, 1, 2]) <= heaviest(now, [0, 1, 2])
    expect not is_allowed
      or best.sum(total => total * total) <= outcome.totals.sum(total => total * total)
  }
}

// Whether the table shows no conflict for the first meeting, and none with it.
fn looks_free(outlook: Outlook) -> Bool {
  outlook.conflict_weeks(0).is_empty()
    and outlook.conflicts.all(weeks => weeks.all(week => not week.clashes.has(0)))
}

test "proposals are free, keep the limit if they can, and miss no single time or drawn choice" (
  crowd: Crowd,
  drawn: [[HalfHour; 3]; 10],
) {
  plan = crowd.plan()
  (meeting, now) = (plan.meetings[0], Outlook.of(plan, this_monday))
  attendees = meeting.attendees(plan.people.size)
  (offers, limit) = (for_row(plan, 0, this_monday), heaviest(now.totals, attendees))
  is_raised = offers.any(offer => heaviest(offer.totals, attendees) > limit)
  expect conflicts.is_free(plan, 0, this_monday) == looks_free(now)
  expect not (is_raised and looks_free(now))

  // The number of times and the unfairness of each choice that the user has.
  var choices = List<(Int, Int)>()
  if looks_free(now) { choices.push((0, unfairness(now.totals, attendees))) }
  for offer in offers {
    after = Outlook.of(plan.with_meeting(0, offer.meeting), this_monday)
    expect looks_free(after) and after.totals == offer.totals
    score = unfairness(offer.totals, attendees)
    expect choices.all(((count, other)) => count < offer.meeting.turns.size and other > score)
    choices.push((offer.meeting.turns.size, score))
  }

  singles = List.filled_by(48, slot => copy [HalfHour(slot)][..])
  for slots in singles + drawn.flat_map(trio => [copy trio[..2], copy trio[..]]) {
    rival = with_turns(meeting, slots.map(slot => meetings.Turn(slot * 30)))
    after = Outlook.of(plan.with_meeting(0, rival), this_monday)
    if not looks_free(after)
        or after.years[0].occurrences.any(listed => listed?.doubt() is not none) {
      continue
    }

    expect looks_free(now) or not offers.is_empty()
    keeps_limit = heaviest(after.totals, attendees) <= limit
    expect not (keeps_limit and is_raised)
    if keeps_limit or is_raised {
      score = unfairness(after.totals, attendees)
      expect choices.any(((count, other)) => count <= slots.size and other <= score)
    }
  }
}
