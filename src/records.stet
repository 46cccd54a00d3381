// What mentors record about a project: its handovers, reopenings and drops. All of it is stored.
import server/store
import ./terms { CheckNumber }

pub type Note = Text where it.size <= 2_000

// Who ran the checks, and when.
pub data Review { mentor: Text, at: Moment, note: Note = "" }

// The checks that were found failing after a handover had completed the project.
pub data Reopening { failing: List<CheckNumber>, review: Review }

// A check that the client no longer wants.
pub data Drop { check: CheckNumber, review: Review }

pub spec fn has_drop(drops: [Drop], check: CheckNumber) -> Bool {
  any drop in drops { drop.check == check }
}

// What a mentor found at the end of one student's turn.
pub data Handover {
  student: Text,
  student_note: Note = "",
  passing: List<CheckNumber>,
  review: Review,
  corrected_from: List<CheckNumber>? = none,  // What was first recorded as passing.
  replaced_mentors: List<Text> = [],          // Those whose reviews were corrected.
  // There may be several, since dropping the checks that fail completes the project again.
  reopenings: List<Reopening> = [],
  not_run: List<CheckNumber> = [],  // The checks that were dropped before this turn.
}

// Returns everyone who recorded or corrected this, or reopened the project after it.
pub fn Handover.judges(self) -> List<Text> {
  claim every member: Text { result.has(member) == @has_judge(member) }

  var judges = copy @replaced_mentors
  judges.push(@review.mentor)
  for reopening in @reopenings { judges.push(reopening.review.mentor) }
  judges
}

pub spec fn Handover.has_judge(self, member: Str) -> Bool {
  @review.mentor == member
    or @replaced_mentors.has(member)
    or any reopening in @reopenings { reopening.review.mentor == member }
}

// Whether a reopening after this handover listed the check.
pub fn Handover.was_reopened_on(self, check: CheckNumber) -> Bool {
  claim result == @is_sent_back(check)

  @reopenings.any(reopening => reopening.failing.has(check))
}

pub spec fn Handover.is_sent_back(self, check: CheckNumber) -> Bool {
  any reopening in @reopenings { reopening.failing.has(check) }
}

pub spec fn reopening_count(history: [Handover]) -> Int {
  history.sum(handover => handover.reopenings.size)
}

// Returns the checks that the next turn starts with. Credit goes by `passing`, and not by this.
pub fn Handover.still_passing(self) -> List<CheckNumber> {
  claim every check: CheckNumber { result.has(check) == @still_passes(check) }

  if @reopenings.is_empty() { return @passing }
  @passing.filter(check => not @was_reopened_on(check))
}

pub spec fn Handover.still_passes(self, check: CheckNumber) -> Bool {
  @passing.has(check) and not @is_sent_back(check)
}

// A handover as it was stored before checks could be dropped.
data HandoverV1 {
  student: Text,
  student_note: Note = "",
  passing: List<CheckNumber>,
  review: Review,
  corrected_from: List<CheckNumber>? = none,
  replaced_mentors: List<Text> = [],
  reopening: Reopening? = none,
}

pub HandoverV1 is store.Row

pub Handover is store.Row {
  version = 2

  fn upgrade(take old: HandoverV1) -> Handover {
    Handover {
      student: old.student,
      student_note: old.student_note,
      passing: old.passing,
      review: old.review,
      corrected_from: old.corrected_from,
      replaced_mentors: old.replaced_mentors,
      reopenings: if old.reopening is some(reopening) { [reopening] } else { [] },
    }
  }
}
