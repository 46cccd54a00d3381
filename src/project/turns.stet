// The steps of a student's turn, from their claim to their handover.
part of project

// A quota on what's stored. It stops new turns, so that one which has begun can always be recorded.
const max_handovers = 200

// The first claim opens the window in which others may claim too. A repeat keeps its place.
pub fn Project.add_claim(edit self, student: Str, now: Moment) {
  claim succeeds == (old @stage is :open | :claimed(_) and old @history.size < max_handovers)
  claim if succeeds { @stage is :claimed(claims) and claims.students.has(student) }

  if @history.size >= max_handovers {
    fail error.conflict("this project has had too many handovers", code: "too_many_handovers")
  }

  match edit @stage {
    :open => {
      close_at = now + Duration.from_seconds(@terms.claim_window_seconds)
      @stage = :claimed(Claims { students: [student], close_at })
    }
    :claimed(claims) => _ = claims.students.push_unique(student)
    else => fail error.conflict("this project isn't open to claims", code: "not_open")
  }
}

// With no claims left the window ends, so that nobody can run it down unseen.
pub fn Project.withdraw_claim(edit self, student: Str) {
  if not @claimants().has(student) {
    fail error.conflict("you have no claim on this project", code: "not_claimed")
  }

  if edit @stage is :claimed(claims) { claims.students.retain(other => other != student) }
  if @claimants().is_empty() { @stage = :open }
}

// Begins the chosen student's turn. If no claimant still qualifies, the project is open again.
pub fn Project.close_claims(edit self, chosen: Text?) {
  require @stage is :claimed(_)

  @stage = if chosen is some(student) { :in_progress(student) } else { :open }
}

// Asks for a mentor to run the checks. A repeat replaces the note, unless it has none.
pub fn Project.hand_in(edit self, student: Str, take note: Note) {
  @require_turn_of(student)
  if note.is_empty() and @stage is :handed_in(_, _) { return }
  @stage = :handed_in(student, note)
}

// Ends the student's turn. They needn't have handed in, since they may be out of reach.
pub fn Project.record_handover(
  edit self,
  student: Str,
  number: Int?,
  found: [CheckNumber],
  take review: Review,
) {
  claim succeeds
    == ((old self).worker() == some(student)
      and (old self).wants_checks(found)
      and is_next(old @history, student, number))

  // The same handover is never taken again, whatever turns follow.
  claim if succeeds {
    every later: [Handover] { not is_next(@history + later, student, number) }
  }

  claim if succeeds {
    @history.last() is some(latest) and same_checks(latest.passing, found)
  }

  @require_turn_of(student)
  passing = in_order(found)
  @require_wanted(passing, @dropped())
  @require_next_number(student, number)
  student_note: Note = @hand_in_note() else ""
  @set_stage_after(passing)
  @history.push(Handover { student, student_note, passing, review, not_run: @dropped() })
}

spec fn is_next(history: [Handover], student: Str, number: Int?) -> Bool {
  if number is some(given) {
    given == history.size + 1
  } else {
    every handover in history { handover.student != student }
  }
}

fn Project.require_turn_of(self, student: Str) {
  if @worker() != some(student) {
    fail error.conflict("that student isn't working on this project", code: "not_their_turn")
  }
}

// Without a number, a handover can only mean the student's first turn.
fn Project.require_next_number(self, student: Str, number: Int?) {
  if number is some(given) and given != @history.size + 1 {
    fail error.conflict("that isn't the next handover's number", code: "wrong_number")
  }

  if number is none and @history.any(handover => handover.student == student) {
    fail error.conflict("a student's later handovers need a number", code: "number_needed")
  }
}

// Claims that are waiting are kept, unless there's no work left for them.
fn Project.set_stage_after(edit self, passing: [CheckNumber]) {
  if @is_completed_by(passing) {
    @stage = :complete
  } else if @stage is not :claimed(_) {
    @stage = :open
  }
}
