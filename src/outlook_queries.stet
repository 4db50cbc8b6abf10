// What the screen asks of the outlook: which weeks have a mark, a conflict or a question.
part of outlook

// The mark of whoever has the worst of this week. It's undecided even if nobody attends.
pub fn MeetingYear.worst_mark(self, week: Week) -> Mark {
  claim never panics
  claim if @occurrences[week]?.start() is some(:undecided(_)) {
    result is :undecided
  } else {
    @strips.all(strip => Int(strip.marks[week]) <= Int(result))
      and (result is :no_meeting or @strips.any(strip => strip.marks[week] == result))
  }

  if @occurrences[week]?.start() is some(:undecided(_)) { return :undecided }
  @strips.map(strip => strip.marks[week]).max_by(mark => Int(mark)) else :no_meeting
}

pub fn MeetingYear.weeks_marked(self, mark: Mark) -> List<Week> {
  claim every week: Week { result.has(week) == (@worst_mark(week) == mark) }
  claim result.size == range_list(0, weeks_shown).count(week => @worst_mark(week) == mark)

  List.filled_by(weeks_shown, week => Week(week)).filter(week => @worst_mark(week) == mark)
}

// A question that an occurrence asks, and the row and week in which it's shown.
pub data Question { row: Size, week: Week, doubt: Doubt, is_answered: Bool }

pub fn Question.of(row: Size, week: Week, occurrence: Occurrence?) -> Question? {
  shown = try occurrence
  Question { row, week, doubt: try shown.question(), is_answered: shown.answer is not none }
}

// The year's questions by row and then by week, whether or not they've been answered.
pub fn Outlook.questions(self) -> List<Question> {
  claim every question: Question {
    result.has(question)
      == (question.row < @years.size
        and @years[question.row].occurrences[question.week] is some(listed)
        and listed.doubt() == question.doubt
        and not listed.is_called_off
        and question.is_answered == (listed.start() is not :undecided(_)))
  }

  var found = List<Question>()
  for row, year in @years {
    for week in 0..weeks_shown {
      invariant every done: Question {
        found.has(done)
          == ((done.row < row or (done.row == row and done.week < week))
            and Question.of(done.row, done.week, @years[done.row].occurrences[done.week]) == done)
      }

      if Question.of(row, week, year.occurrences[week]) is some(question) { found.push(question) }
    }
  }

  found
}

fn MeetingYear.undecided_count(self) -> Int {
  @occurrences.count(occurrence => occurrence?.start() is some(:undecided(_)))
}

pub fn Outlook.undecided_count(self) -> Int { @years.sum(year => year.undecided_count()) }

pub fn Outlook.conflict_weeks(self, row: Size) -> List<Week> {
  claim every week: Week { result.has(week) != @conflicts[row][week].is_empty() }
  claim result.size
    == range_list(0, weeks_shown).count(week => not @conflicts[row][week].is_empty())

  List
    .filled_by(weeks_shown, week => Week(week))
    .filter(week => not @conflicts[row][week].is_empty())
}
