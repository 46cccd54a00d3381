// The refusals that several kinds of step share, each with the words that their claims use for it.
part of project

fn Project.require_between_turns(self) {
  match @stage {
    :open | :claimed(_) | :complete => {}
    :in_progress(_) | :handed_in(_, _) => {
      fail error.conflict("record the current student's handover first", code: "turn_under_way")
    }
    :accepted(_) | :canceled(_) => fail error.conflict("this project has ended", code: "ended")
  }
}

spec fn Project.is_between_turns(self) -> Bool { @stage is :open | :claimed(_) | :complete }

fn Project.require_no_claims(self) {
  if not @claimants().is_empty() {
    fail error.conflict("a student has a claim on this project", code: "claims_waiting")
  }
}

// Refuses a list that names an unknown check, or else one that's among those `dropped`.
fn Project.require_wanted(self, checks: [CheckNumber], dropped: [CheckNumber]) {
  claim succeeds
    == every check in checks { 1 <= check <= @terms.checks.size and not dropped.has(check) }

  if checks.any(check => not (1 <= check <= @terms.checks.size)) {
    fail error.bad_request("this project has no check with that number", code: "unknown_check")
  }

  if checks.any(check => dropped.has(check)) {
    fail error.bad_request("a check with that number has been dropped", code: "dropped_check")
  }
}

spec fn Project.wants_checks(self, numbers: [CheckNumber]) -> Bool {
  every number in numbers {
    1 <= number <= @terms.checks.size and not has_drop(@drops, number)
  }
}

spec fn same_checks(a: [CheckNumber], b: [CheckNumber]) -> Bool {
  (every check in a { b.has(check) }) and every check in b { a.has(check) }
}
