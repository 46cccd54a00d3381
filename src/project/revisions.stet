// The steps that come back to the latest handover: correcting it, and sending its work back.
part of project

// Mends a mentor's mistake. Only the latest handover can be corrected, and only until the next turn
// begins, since that student's pay depends on what was already earned. A reopening ends that too.
// `found` is the turn's whole result, including any checks that have been dropped since.
pub fn Project.correct_handover(edit self, number: Int, found: [CheckNumber], take review: Review) {
  claim succeeds
    == ((old self).is_between_turns()
      and number == old @history.size
      and (old @history).last() is some(latest)
      and latest.reopenings.is_empty()
      and every check in found {
        1 <= check <= @terms.checks.size and not latest.not_run.has(check)
      })

  claim if succeeds {
    @history.last() is some(latest) and same_checks(latest.passing, found)
  }

  claim if succeeds { (@stage is :complete) == @is_done() }

  if not (1 <= number <= @history.size) { fail error.not_found() }
  if number < @history.size or @worker() is not none {
    fail error.conflict("the next turn has begun, so this handover is final", code: "final")
  }

  if @is_reopened() {
    fail error.conflict("the project was reopened, so this handover is final", code: "final")
  }

  @require_between_turns()
  passing = in_order(found)
  @require_wanted(passing, dropped: @history[number - 1].not_run)
  @set_stage_after(passing)
  edit latest = @history[number - 1]
  if latest.corrected_from is none { latest.corrected_from = latest.passing }
  _ = latest.replaced_mentors.push_unique(latest.review.mentor)
  latest.passing = passing
  latest.review = review
}

// Sends finished work back for repair. The checks that were `found` failing stay with their
// earners.
pub fn Project.reopen(edit self, number: Int?, found: [CheckNumber], take review: Review) {
  claim succeeds
    == (old @stage is :complete
      and not found.is_empty()
      and (old self).wants_checks(found)
      and (number else 1) == records.reopening_count(old @history) + 1)

  // That count never falls, so the same reopening is never taken again.
  claim if succeeds { records.reopening_count(@history) == (number else 1) }
  claim if succeeds {
    @stage is :open
      and @history.last() is some(latest)
      and latest.reopenings.last() is some(reopening)
      and same_checks(reopening.failing, found)
  }

  if @stage is not :complete {
    fail error.conflict("only a complete project can be reopened", code: "not_complete")
  }

  if found.is_empty() {
    fail error.bad_request("name a check that fails", code: "nothing_fails")
  }

  failing = in_order(found)
  @require_wanted(failing, @dropped())
  @require_next_reopening(number)
  @history[@history.size - 1].reopenings.push(Reopening { failing, review })
  @stage = :open
}

// Without a number, a reopening can only mean the project's first.
fn Project.require_next_reopening(self, number: Int?) {
  so_far = @history.sum(handover => handover.reopenings.size)
  if number is some(given) and given != so_far + 1 {
    fail error.conflict("that isn't the next reopening's number", code: "wrong_number")
  }

  if number is none and so_far > 0 {
    fail error.conflict("a project's later reopenings need a number", code: "number_needed")
  }
}
