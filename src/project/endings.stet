// The steps that end a project.
part of project

// Divides the fee over the checks that were earned, and pays the rewards that were won. This can't
// be undone, so an earned check that wasn't `found` passing has to be named in `waived`, unless it
// was dropped. It pays its earner either way.
pub fn Project.accept(edit self, found: [CheckNumber], waived: [CheckNumber], take review: Review) {
  claim if succeeds { @wants_checks(found) and @wants_checks(waived) }
  claim if succeeds {
    @stage is :accepted(acceptance)
      and same_checks(acceptance.passing, found)
      and same_checks(acceptance.waived, waived)
  }

  // An earned check only fails if it's waived or dropped. At least one was earned, and each that
  // passes pays someone.
  claim if succeeds {
    every check in 1..=@terms.checks.size {
      if has_ever_passed(@history, check) {
        found.has(check) or waived.has(check) or has_drop(@drops, check)
      }
    }
  }

  claim if succeeds {
    @has_earned_check() and every check in found { has_ever_passed(@history, check) }
  }

  // A mentor who says of each earned check that it passes, or else waives it, isn't refused.
  claim if (old self).is_between_turns()
      and (old self).has_earned_check()
      and (old self).wants_checks(found)
      and (old self).wants_checks(waived)
      and (every check in found {
        has_ever_passed(old @history, check) and not waived.has(check)
      })
      and (every check in 1..=@terms.checks.size {
        if has_ever_passed(old @history, check) {
          found.has(check) or waived.has(check) or has_drop(@drops, check)
        }
      }) {
    succeeds
  }

  @require_between_turns()
  (passing, failing) = (in_order(found), in_order(waived))
  @require_wanted(passing + failing, @dropped())
  if failing.any(check => passing.has(check)) {
    fail error.bad_request("a check can't be both passing and waived", code: "waived_and_passing")
  }

  for check in 1..=@terms.checks.size {
    if @is_dropped(check) { continue }
    if passing.has(check) and not @is_earned(check) {
      fail error.conflict("a passing check has never passed at a handover", code: "not_earned")
    }

    if @is_earned(check) and not passing.has(check) and not failing.has(check) {
      fail error.conflict("an earned check is neither passing nor waived", code: "not_waived")
    }
  }

  paid = shares.credits(@terms.checks, @history)
  if paid.is_empty() {
    fail error.conflict("no check was earned, so there's nothing to accept", code: "nothing_passes")
  }

  divided = shares.divide(@terms.fee, paid)
  wins = reward.wins(@rewards, @history)
  @stage = :accepted(Acceptance { passing, waived: failing, shares: divided, wins, review })
}

spec fn Project.has_earned_check(self) -> Bool {
  any check in 1..=@terms.checks.size { has_ever_passed(@history, check) }
}

// For a client who withdraws. There's no fee, so nobody is paid.
pub fn Project.cancel(edit self, take review: Review) {
  @require_between_turns()
  @stage = :canceled(review)
}
