// The step that drops a check.
part of project

// Takes a check out of the work that's wanted. That's refused while anyone has a claim, which they
// may have made for its sake.
pub fn Project.drop_check(edit self, check: CheckNumber, take review: Review) {
  claim succeeds
    == (1 <= check <= @terms.checks.size
      and (old self).is_between_turns()
      and not has_drop(old @drops, check)
      and (any other in 1..=@terms.checks.size {
        other != check and not has_drop(old @drops, other)
      })
      and (old self).claimants().is_empty())
  claim if succeeds { @drops == old @drops + [Drop { check, review }] }
  claim if succeeds {
    if @is_done() { @stage is :complete } else { @stage == old @stage }
  }

  // It changes nothing that a share or a win follows from.
  claim @terms == old @terms and @history == old @history and @rewards == old @rewards

  if not (1 <= check <= @terms.checks.size) { fail error.not_found() }
  @require_between_turns()
  if @is_dropped(check) {
    fail error.conflict("that check has already been dropped", code: "already_dropped")
  }

  if every other in 1..=@terms.checks.size { other == check or @is_dropped(other) } {
    fail error.conflict("every other check has been dropped", code: "last_check")
  }

  @require_no_claims()
  @drops.push(Drop { check, review })
  if @history.last() is some(latest) and @is_completed_by(latest.still_passing()) {
    @stage = :complete
  }
}
