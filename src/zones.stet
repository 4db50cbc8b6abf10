// A colleague's clock: its offset from UTC, and the instants at which that changes.
import json { Json }
import ./calendar { Instant, LocalTime, minutes_per_day }

// The world's clocks run from 12 hours behind UTC to 14 hours ahead.
pub const min_offset = -12 * 60
pub const max_offset = 14 * 60

// Minutes ahead of UTC.
pub type Offset = Int where min_offset <= it <= max_offset

// This is more than any two offsets differ, so a local time is affected by one change at most.
const min_change_gap = 2 * minutes_per_day

// An instant from 1900 to 3000. That's wider than what can be typed, whatever the offset.
pub type ChangeInstant = Int where -25_567 * minutes_per_day <= it <= 376_565 * minutes_per_day

// From the instant `at`, the clock is `offset` ahead of UTC.
pub data Change { at: ChangeInstant, offset: Offset }

// `first_offset` applies until the first change.
pub type Zone { pub readonly first_offset: Offset, pub readonly changes: List<Change> = [] }
  // allow(slow-guard): the changes are typed by hand, two for each year.
  claim every later in 0..@changes.size {
    every earlier in 0..later { @changes[earlier].at + min_change_gap <= @changes[later].at }
  }

pub Zone is Json

pub fn Zone.new(first_offset: Offset) -> Zone { Zone { first_offset } }

// Returns false unless the change is at least two days after the last one.
pub fn Zone.add_change(edit self, change: Change) -> Bool {
  if @changes.last() is some(last) and change.at < last.at + min_change_gap { return false }
  @changes.push(change)
  true
}

// The offset once the first `count` changes have happened.
pub fn Zone.offset_after(self, count: Size) -> Offset {
  require count <= @changes.size

  if count == 0 { @first_offset } else { @changes[count - 1].offset }
}

pub fn Zone.offset_at(self, instant: Instant) -> Offset {
  // It's the offset of the last change that has happened, or the first offset if none has.
  claim if @changes.all(change => instant < change.at) { result == @first_offset }
  claim every index, change in @changes {
    if change.at <= instant and (index == @changes.size - 1 or instant < @changes[index + 1].at) {
      result == change.offset
    }
  }

  @offset_after(@changes.partition_point(change => change.at <= instant))
}

// How many minutes the offset stays as it is at `instant`, up to `limit`.
pub fn Zone.steady_minutes(self, instant: Instant, limit: Size) -> Size {
  require limit > 0
  claim 0 < result <= limit
  claim @changes.all(change => not instant < change.at < instant + result)

  next = @changes.get(@changes.partition_point(change => change.at <= instant)) else return limit
  min(next.at - instant, limit)
}

// The offset as `day` begins. It's only for a heading, since a change around midnight may be put on
// either day.
pub fn Zone.offset_on(self, day: calendar.Day) -> Offset {
  midnight = calendar.midnight_of(day)
  @offset_at(midnight - @offset_at(midnight))
}

pub fn Zone.local_at(self, instant: Instant) -> LocalTime { instant + @offset_at(instant) }

// True if the last two changes look like a summer and a winter, and the first of them would come
// round again before `end`. The user has then probably not entered enough dates.
pub fn Zone.runs_out_before(self, end: Instant) -> Bool {
  count = @changes.size
  if count < 2 or @offset_after(count) != @offset_after(count - 2) { return false }

  // Next year's change is usually 52 or 53 weeks later.
  @changes[count - 2].at + 52 * 7 * minutes_per_day < end
}

pub type Oddity = skipped | repeated

// A local time that doesn't name one instant. If it's repeated, the clock shows it at both
// `earlier` and `later`. If it's skipped, they're what the offsets after and before the change
// would make of it, so a skipped 02:30 gives the instants at which the clock shows 01:30 and 03:30.
pub data Doubt { local: LocalTime, oddity: Oddity, earlier: Instant, later: Instant }

// As in "02:30 is skipped on Sun 14 Mar 2027".
pub fn Doubt.text(self) -> Text {
  date = calendar.full_day_text(calendar.day_of(@local))
  "{calendar.clock_text(@local)} is {@oddity.name} on {date}"
}

// Whether two clocks start alike and change alike between the two instants of a doubt, which is
// where the change that caused it is.
pub fn Zone.agrees_around(self, other: Zone, doubt: Doubt) -> Bool {
  claim if self == other { result }
  claim if result and @read(doubt.local) == :doubtful(doubt) {
    other.read(doubt.local) == :doubtful(doubt)
  }

  @offset_at(doubt.earlier) == other.offset_at(doubt.earlier)
    and @changes_around(doubt) == other.changes_around(doubt)
}

fn Zone.changes_around(self, doubt: Doubt) -> List<Change> {
  @changes.filter(change => doubt.earlier < change.at <= doubt.later)
}

pub type Reading = clear(Instant) | doubtful(Doubt)

// Finds when the clock shows `local`.
pub fn Zone.read(self, local: LocalTime) -> Reading {
  // A clear answer is the only instant at which the clock shows that time.
  claim if result is :clear(instant) {
    every other: Int { @shows(local, other) == (other == instant) }
  }

  // A time that's called skipped is never shown, and one that's called repeated is shown twice.
  claim if result is :doubtful(doubt) {
    doubt.local == local and doubt.earlier < doubt.later and every other: Int {
      @shows(local, other)
        == (doubt.oddity is :repeated and (other == doubt.earlier or other == doubt.later))
    }
  }

  by_old_offset = local - @offset_at(local - max_offset)
  by_new_offset = local - @offset_at(local - min_offset)
  if by_old_offset == by_new_offset { return :clear(by_old_offset) }

  is_shown_before = @local_at(by_old_offset) == local
  is_shown_after = @local_at(by_new_offset) == local
  if is_shown_before != is_shown_after {
    return :clear(if is_shown_before { by_old_offset } else { by_new_offset })
  }

  :doubtful(Doubt {
    local,
    oddity: if is_shown_before { :repeated } else { :skipped },
    earlier: min(by_old_offset, by_new_offset),
    later: max(by_old_offset, by_new_offset),
  })
}

// Whether the clock shows `local` at `instant`.
pub spec fn Zone.shows(self, local: Int, instant: Int) -> Bool {
  Int.min_value() <= instant <= Int.max_value() and instant + @offset_at(instant) == local
}

// As in "+1", "-8" or "+5:30".
pub fn offset_text(offset: Offset) -> Text {
  sign = if offset < 0 { "-" } else { "+" }
  (hours, minutes) = (offset.abs() / 60, offset.abs() % 60)
  if minutes == 0 { "{sign}{hours}" } else { "{sign}{hours}:{minutes.zero_pad(2)}" }
}
