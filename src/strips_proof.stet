// What a week's mark should be, for the claims. None of this runs.
part of strips

// The mark for someone who attends, in a week that doesn't push them out.
pub spec fn plain_mark(person: Person, occurrence: Occurrence?, minutes: Int) -> Mark {
  listed = occurrence else return :no_meeting
  match listed.start() {
    :undecided(_) => :undecided
    :canceled => :canceled
    :at(start)
      if listed.doubt() is none and person.zone.read(person.zone.local_at(start)) is :doubtful(_) =>
        :repeated
    :at(_) => if minutes > 0 { :outside } else { :inside }
  }
}
