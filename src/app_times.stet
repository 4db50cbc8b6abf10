// Changing when a meeting is: typing a time into a cell, answering the questions that clock changes
// raise, canceling one occurrence, and accepting a proposal.
part of app

fn App.selected_meeting(self) -> read Meeting { @plan.meetings[@row] }

fn App.selected_number(self) -> Size { @shown_occurrence(@selected_meeting()).number }

fn App.home_zone(self) -> read Zone { @plan.people[@selected_meeting().home].zone }

// What the open dialog is asking about.
spec fn App.question(self) -> Doubt? {
  if @mode is :choosing(doubt) | :deciding(_, doubt) { doubt } else { none }
}

spec fn App.has_warning(self) -> Bool { @notice is some(:warning(_)) }

// Whether each meeting of `before` has the same occurrences called off in `after`.
spec fn keeps_called_off(before: Plan, after: Plan) -> Bool {
  every row, meeting in before.meetings {
    after.meetings.get(row)?.called_off == meeting.called_off
  }
}

fn App.shows_called_off(self) -> Bool { @selected_meeting().is_called_off(@selected_number()) }

const bring_it_back = "Press o to bring it back first."

// This opens on a canceled week too, so that the time's other keys aren't taken for commands.
pub fn App.start_typing(edit self, text: Str) {
  if not @plan.meetings.is_empty() { @mode = :typing(text) }
}

// The date in the selected cell, which a typed time keeps unless it names a weekday.
fn App.selected_day(self) -> Day {
  (occurrence, zone) = (@shown_occurrence(@selected_meeting()), @plan.people[@column].zone)
  local = match (occurrence.start(), occurrence.reading) {
    (:at(start), _) | (_, :clear(start)) => zone.local_at(start)
    (_, :doubtful(doubt)) if zone.read(doubt.local) == :doubtful(doubt) => doubt.local
    // There's no start to go by, but the two choices are on one date unless this colleague's
    // midnight is between them. Either would do then. The later is the one that's after the change.
    (_, :doubtful(doubt)) => zone.local_at(doubt.later)
  }

  calendar.day_of(local)
}

pub fn App.enter_time(edit self, text: Str) {
  claim if (old self).shows_called_off() {
    @plan == old @plan and @has_warning() and @mode is :table
  }

  // A time that's skipped or repeated on that colleague's clock is never guessed.
  claim if not (old self).shows_called_off()
      and entry.time_near((old self).selected_day(), text) is some(local)
      and (old @plan).people[old @column].zone.read(local) is :doubtful(doubt) {
    @plan == old @plan and (@question() == doubt or @has_warning())
  }

  // If the plan changes, their clock shows the typed time when the occurrence starts.
  claim if @plan != old @plan {
    entry.time_near((old self).selected_day(), text) is some(local)
      and @plan.occurrence(@plan.meetings[old @row], (old self).selected_number()).start()
        is :at(start)
      and @plan.people[old @column].zone.shows(local, start)
  }

  // Every other week in which the new time is skipped or repeated is asked about again.
  claim if @plan != old @plan {
    retiming.has_no_answers(@plan.meetings[old @row], (old self).selected_number())
  }

  // Nothing else is changed.
  claim if @plan != old @plan {
    moved = @plan.meetings[old @row]
    @plan.people == (old @plan).people
      and @plan.meetings == (old @plan).meetings.with_item_at(old @row, moved)
      and retiming.moves_only((old @plan).meetings[old @row], moved, (old self).selected_number())
  }

  if @shows_called_off() {
    @close_dialog()
    return @warn(bring_it_back)
  }

  local = entry.time_near(@selected_day(), text)
    else return @warn("Type a time such as 9:30, 2pm or Wed 14:00, or press Esc.")
  match @plan.people[@column].zone.read(local) {
    :clear(instant) => @move_to(instant)
    // The other weeks get the time as it was typed, and the answer is only for this one.
    :doubtful(doubt) if @home_zone().read(local) == :doubtful(doubt) => {
      changed = retiming.with_home_time(@selected_meeting(), @selected_number(), local)

      // Typing it forgot any answer, so the question is asked. Saying so keeps the proof quick.
      prove if changed is some(meeting) {
        @plan.occurrence(meeting, @selected_number()).start() == :undecided(doubt)
      }

      @retime(changed)
    }
    :doubtful(doubt) => @mode = :choosing(doubt)
  }
}

pub fn App.move_to(edit self, instant: Instant) {
  claim keeps_called_off(old @plan, @plan)

  @retime(retiming.with_start(@selected_meeting(), @selected_number(), @home_zone(), instant))
}

// Makes the selected colleague's zone the meeting's home, without moving the row that's shown.
pub fn App.choose_home(edit self) {
  // The occurrence that's shown starts when it did, on the selected colleague's clock. If that
  // repeats the time, the plan is left alone, and the same instant is one of the choices.
  claim if (old @plan).meetings.get(old @row) is some(before) {
    shown = (old self).shown_occurrence(before)
    after = @plan.meetings[old @row]
    (after.home == old @column and @plan.occurrence(after, shown.number).start() == shown.start())
      or (@plan == old @plan and match @mode {
        :deciding(asked, doubt)
          if asked.home == old @column
            and (shown.start() == :at(doubt.earlier) or shown.start() == :at(doubt.later)) => true
        else => @has_warning()
      })
  }

  claim keeps_called_off(old @plan, @plan)
  claim if old @row < (old @plan).meetings.size and (old self).shows_called_off() {
    @plan == old @plan and @has_warning()
  }

  meeting = @plan.meetings.get(@row) else return
  if @shows_called_off() { return @warn(bring_it_back) }
  occurrence = @shown_occurrence(meeting)
  if meeting.home == @column { return @inform("{meeting.title} is already on this clock.") }
  :clear(start) = occurrence.reading
    else return @warn("A clock change affects this week's time. Choose the home in another week.")
  @retime(
    retiming.with_home(
      meeting,
      occurrence.number,
      @column,
      @plan.people[@column].zone.local_at(start),
    )
  )
}

// Puts `changed` in the selected row, but asks first if that leaves the row's time undecided.
fn App.retime(edit self, changed: Meeting?) {
  meeting = changed else {
    @close_dialog()
    return @warn(forms.out_of_reach)
  }

  if @plan.occurrence(meeting, @selected_number()).start() is :undecided(doubt) {
    @mode = :deciding(meeting, doubt)
  } else {
    @commit_retimed(meeting)
  }
}

// Puts a meeting with new times in the selected row, and says what came of that.
fn App.commit_retimed(edit self, take meeting: Meeting) {
  number = @selected_number()
  @follow(meeting, number)
  @commit_meeting(meeting)
  @notice = @retiming_notice(number)
}

// The cursor follows an occurrence that has crossed from one week into another, as far as the ends
// of the coming year.
fn App.follow(edit self, meeting: Meeting, number: Size) {
  monday = @selected_monday()
  if meeting.number_shown(monday) != number or meeting.timing_in(monday) is :later {
    @move_week((calendar.monday_of(meeting.listed_day(number)) - monday) / 7)
  }
}

// It's a warning if the selected row no longer shows the occurrence that was `moved`.
fn App.retiming_notice(self, moved: Size) -> Notice {
  shown = @selected_number()
  if shown > moved {
    :warning("That moved it into last week, so the row shows its next occurrence.")
  } else if shown < moved {
    :warning("That moved it past the coming year, so the row shows an earlier occurrence.")
  } else {
    :news(@times_summary())
  }
}

// As in "Now 06:00 on Ana's clock. Clock changes push someone out in 19 weeks."
fn App.times_summary(self) -> Text {
  meeting = @selected_meeting()
  pushed = @outlook.years[@row].weeks_marked(:pushed).size
  home = @plan.people[meeting.home].name
  outcome = if pushed == 0 {
    "nobody out"
  } else {
    "someone out in {pushed.with_noun("week", "weeks")}"
  }

  "Now {meeting.times_text()} on {home}'s clock. Clock changes push {outcome}."
}

pub fn App.decide(edit self, take meeting: Meeting, doubt: Doubt, answer: Answer) {
  // The selected row gets `meeting` with this answer, and nothing else is changed.
  claim @plan.people == (old @plan).people
  claim if old @row < (old @plan).meetings.size {
    answered = @plan.meetings[old @row]
    @plan.meetings == (old @plan).meetings.with_item_at(old @row, answered)
      and meetings.adds_answer(old meeting, answered, meetings.Decision { doubt, answer })
  }

  meeting.decide(doubt, answer)
  @commit_retimed(meeting)
}

// Opens a question that's waiting, or else one that was answered, so that the answer can be
// changed. Either way, the one that the selected row shows comes first, and then that row's others.
pub fn App.open_question(edit self) {
  if @plan.meetings.is_empty() { return }
  var questions = @outlook.questions()

  // The row's own goes first, to win a tie. It may be listed outside the year.
  if Question.of(@row, @week, @shown_occurrence(@selected_meeting())) is some(own) {
    questions.insert(0, own)
  }

  next = questions.min_by(question => (question.is_answered, question.row != @row))
    else return @inform("No meeting's time is skipped or repeated in the coming year.")
  meeting = @plan.meetings[next.row]
  (@row, @week, @column) = (next.row, next.week, meeting.home)
  @mode = :deciding(meeting, next.doubt)
}

// Cancels the occurrence that the selected row shows, or brings it back. If its home time is
// skipped or repeated, canceling is one of the answers to that question.
pub fn App.toggle_canceled(edit self) {
  // It either opens that question, or changes that occurrence and nothing else.
  claim if (old @plan).meetings.get(old @row) is some(before) {
    number = (old self).selected_number()
    reading = (old @plan).people[before.home].zone.read(before.home_time(number))
    if reading is :doubtful(doubt) and not before.called_off.has(number) {
      @plan == old @plan and @mode == :deciding(before, doubt)
    } else {
      after = @plan.meetings[old @row]
      @plan.people == (old @plan).people
        and @plan.meetings == (old @plan).meetings.with_item_at(old @row, after)
        and meetings.toggles_only(before, after, number)
    }
  } else {
    @plan == old @plan
  }

  var meeting = @plan.meetings.get(@row) else return
  shown = @shown_occurrence(meeting)
  if shown.question() is some(doubt) {
    @mode = :deciding(meeting, doubt)
    return
  }

  (title, date) = (meeting.title, calendar.day_text(meeting.home_day(shown.number)))
  @inform(
    if shown.is_called_off { "{title} is back on {date}." } else { "Canceled {title} on {date}." }
  )
  meeting.toggle_called_off(shown.number)
  @commit_meeting(meeting)
}

// Whether the selected meeting has no conflict in the coming year, and causes none there.
pub fn App.has_free_times(self) -> Bool { conflicts.is_free(@plan, @row, @monday) }

// The first proposal that alternates starts out selected.
pub fn App.propose(edit self) {
  meeting = @plan.meetings.get(@row) else return
  offers = proposals.for_row(@plan, @row, @monday)
  if offers.is_empty() and not @has_free_times() {
    return @warn("No half hours on its day are free for {meeting.title}.")
  } else if offers.is_empty() {
    return @inform("No half hours on its day would make {meeting.title} any fairer.")
  }

  @mode = :proposing(offers, offers.find_where(offer => offer.meeting.turns.size > 1) else 0)
}

pub fn App.accept(edit self, proposal: Proposal) {
  // These are the totals that `proposals.for_row` promised.
  claim @outlook.totals
    == Outlook.of((old @plan).with_meeting(old @row, proposal.meeting), old @monday).totals

  @commit_retimed(proposal.meeting)
}
