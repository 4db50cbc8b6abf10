import time
import zone
import ./helpers { at, moment_of, places, reference_zone, zone_of }

test "New York skips 02:30 in March, and repeats 01:30 in November" {
  new_york = zone_of("America/New_York")
  expect new_york.read(at("2027-03-14 01:59")) == :clear(at("2027-03-14 06:59"))
  expect new_york.read(at("2027-03-14 03:00")) == :clear(at("2027-03-14 07:00"))
  expect new_york.read(at("2027-03-14 02:30")) == :doubtful(Doubt {
    local: at("2027-03-14 02:30"),
    oddity: :skipped,
    earlier: at("2027-03-14 06:30"),
    later: at("2027-03-14 07:30"),
  })

  expect new_york.read(at("2027-11-07 01:30")) == :doubtful(Doubt {
    local: at("2027-11-07 01:30"),
    oddity: :repeated,
    earlier: at("2027-11-07 05:30"),
    later: at("2027-11-07 06:30"),
  })
}

test "a clock that crosses the date line skips a whole day" {
  var samoa = Zone.new(-600)
  expect samoa.add_change(Change { at: at("2011-12-30 10:00"), offset: 840 })
  expect samoa.read(at("2011-12-29 23:59")) is :clear(_)
  expect samoa.read(at("2011-12-30 00:00") + each(0, 720, 1439)) is :doubtful(_)
  expect samoa.read(at("2011-12-31 00:00")) is :clear(_)
}

test "changes have to come in order, two days apart" {
  var clock = Zone.new(0)
  expect clock.add_change(Change { at: 10_000, offset: 60 })
  expect not clock.add_change(Change { at: each(0, 10_000, 12_879), offset: 0 })
  expect clock.add_change(Change { at: 12_880, offset: 0 })
}

test "around every change, times convert as the tz database says" {
  place = each(places)
  (ours, reference) = (zone_of(place), reference_zone(place))
  for change in ours.changes {
    for minute in change.at - 1000..change.at + 1000 {
      shown = reference.to_local(moment_of(minute))
      expect moment_of(ours.local_at(minute)) == shown.date.at(shown.time)

      moment = moment_of(minute)
      wall = zone.LocalTime { date: time.date(moment), time: time.time_of_day(moment) }
      expect reference.to_moment(wall) == match ours.read(minute) {
        :clear(instant) => :unique(moment_of(instant))
        :doubtful(Doubt { oddity: :skipped, earlier, later, .. }) => {
          :skipped(moment_of(earlier), moment_of(later))
        }
        :doubtful(doubt) => :ambiguous(moment_of(doubt.earlier), moment_of(doubt.later))
      }
    }
  }
}

expect offset_text(0) == "+0" and offset_text(-30) == "-0:30" and offset_text(345) == "+5:45"
