// What the screen asks of the outlook: which weeks have a mark, a conflict or a question.
part of outlook

// The mark of whoever has the worst of this week. It's undecided even if nobody attends.
pub fn MeetingYear.worst_mark(self, week: Week) -> Mark {
  claim never panics
  claim if @occurrences[week]?.start() is some(:undecided(_)) {
    result is :undecided
  } else {
    @strips.all(strip => Int(strip.marks[week]) <= Int(result))
      and (result is :no_meeting or @strips.any(strip => strip.marks[week] == result))
  }

  if @occurrences[week]?.start() is some(:undecided(_)) { return :undecided }
  @strips.map(strip => strip.marks[week]).max_by(mark => Int(mark)) else :no_meeting
}

pub fn MeetingYear.weeks_marked(self, mark: Mark) -> List<Week> {
  claim every week: Week { result.has(week) == (@worst_mark(week) == mark) }
  claim result.size == range_list(0, weeks_shown).count(week => @worst_mark(week) == mark)

  List.filled_by(weeks_shown, week => Week(week)).filter(week => @worst_mark(week) == mark)
}

// The rows and weeks whose home time is skipped or repeated, whether or not that's been decided.
pub fn Outlook.doubtful_weeks(self) -> List<(Size, Week)> {
  claim every row, year in @years {
    every week: Week {
      result.has((row, week)) == (year.occurrences[week]?.doubt() is not none)
    }
  }

  var found = List<(Size, Week)>()
  for row, year in @years {
    for week in 0..weeks_shown {
      invariant every other: Size {
        every done: Week {
          found.has((other, done))
            == ((other < row or (other == row and done < week))
              and @years[other].occurrences[done]?.doubt() is not none)
        }
      }

      if year.occurrences[week]?.doubt() is not none { found.push((row, week)) }
    }
  }

  found
}

fn MeetingYear.undecided_count(self) -> Int {
  @occurrences.count(occurrence => occurrence?.start() is some(:undecided(_)))
}

pub fn Outlook.undecided_count(self) -> Int { @years.sum(year => year.undecided_count()) }

pub fn Outlook.conflict_weeks(self, row: Size) -> List<Week> {
  claim every week: Week { result.has(week) != @conflicts[row][week].is_empty() }
  claim result.size
    == range_list(0, weeks_shown).count(week => not @conflicts[row][week].is_empty())

  List
    .filled_by(weeks_shown, week => Week(week))
    .filter(week => not @conflicts[row][week].is_empty())
}
