// One project, from the day that it's posted. Each method is one step of its life, and refuses a
// step that comes at the wrong stage. Who may take the step is left to access.stet.
import error
import json { Json }
import ./terms { Terms }

// `students` is in the order that they claimed.
pub data Claims { students: List<Text>, close_at: Moment }

pub type Stage = open | claimed(Claims) | in_progress(student: Text)

// The stage as callers see it.
pub type Status = open | in_progress
pub Status is Json

pub data Project { terms: Terms, stage: Stage = :open }

pub fn Project.status(self) -> Status {
  match @stage {
    :open | :claimed(_) => :open
    :in_progress(_) => :in_progress
  }
}

// The student whose turn it is.
pub fn Project.worker(self) -> Text? {
  if @stage is :in_progress(student) { student } else { none }
}

pub fn Project.was_worked_on_by(self, member: Str) -> Bool { @worker() == some(member) }

pub fn Project.claimants(self) -> List<Text> {
  if @stage is :claimed(claims) { claims.students } else { [] }
}

pub fn Project.claims_close_at(self) -> Moment? {
  if @stage is :claimed(claims) { claims.close_at } else { none }
}

// The first claim opens the window in which others may claim too. A repeat keeps its place.
pub fn Project.add_claim(edit self, student: Str, now: Moment) {
  match edit @stage {
    :open => {
      close_at = now + Duration.from_seconds(@terms.claim_window_seconds)
      @stage = :claimed(Claims { students: [student], close_at })
    }
    :claimed(claims) => _ = claims.students.push_unique(student)
    else => fail error.conflict("this project isn't open to claims", code: "not_open")
  }
}

// With no claims left the window ends, so that nobody can run it down unseen.
pub fn Project.withdraw_claim(edit self, student: Str) {
  if not @claimants().has(student) {
    fail error.conflict("you have no claim on this project", code: "not_claimed")
  }

  if edit @stage is :claimed(claims) { claims.students.retain(other => other != student) }
  if @claimants().is_empty() { @stage = :open }
}

// Begins the chosen student's turn. If no claimant still qualifies, the project is open again.
pub fn Project.close_claims(edit self, chosen: Text?) {
  require @stage is :claimed(_)

  @stage = if chosen is some(student) { :in_progress(student) } else { :open }
}
