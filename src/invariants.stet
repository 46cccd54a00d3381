// What `State.rules` demands of every change to a project, whichever route or job makes it. `was`
// is the project before the change, and `now` is the project after it. The groups are those
// of `State.rules`, and the numbers are those of the rules in NOTES.md.
part invariants/proofs

import server/members { Members }
import ./credit
import ./project { Project }
import ./records { Handover }
import ./reward { Reward }
import ./shares
import ./state { State }
import ./terms { CheckNumber }

// ---- What was handed over stays as it was (rules 2, 5, 8 and 12) ----

pub fn keeps_terms_and_ending(was: Project, now: Project) -> Bool {
  now.terms == was.terms and (not has_ended(was) or now == was)
}

fn has_ended(project: Project) -> Bool { project.stage is :accepted(_) | :canceled(_) }

// A handover is never removed, and keeps its student and their note. Only the latest can be edited,
// and only while nobody has begun the next turn. Ending the project can't edit it, or an acceptance
// could take away an earned check that wasn't waived. Once a handover has a reopening, its only
// edit is to be given more reopenings.
pub fn keeps_history(was: Project, now: Project) -> Bool {
  now.history.size >= was.history.size and every turn, handover in was.history {
    now.history[turn] == handover
      or (turn == was.history.size - 1
        and was.worker() is none
        and not has_ended(now)
        and is_corrected_or_reopened(handover, now.history[turn]))
  }
}

// It can't be both at once, or sending work back could take a check from its earner.
fn is_corrected_or_reopened(was: Handover, now: Handover) -> Bool {
  if now.reopenings.is_empty() {
    was.reopenings.is_empty()
      and now.student == was.student
      and now.student_note == was.student_note
  } else {
    now == Handover { ..was, reopenings: now.reopenings }
      and every index, reopening in was.reopenings { now.reopenings.get(index) == some(reopening) }
  }
}

// A turn only ends with a handover in its student's name, and there's no other way to get one.
pub fn credits_the_worker(was: Project, now: Project) -> Bool {
  if was.worker() is some(student) and now.worker() != some(student) {
    now.history.size == was.history.size + 1 and now.history[was.history.size].student == student
  } else {
    now.history.size == was.history.size
  }
}

// A student's note may be all that says where their work is. Only another note of theirs replaces
// it, and it goes into that turn's handover and no further.
pub fn keeps_the_note(was: Project, now: Project, by: Str) -> Bool {
  (earlier, later) = (was.hand_in_note() else "", now.hand_in_note() else "")
  if now.history.get(was.history.size) is some(new) {
    new.student_note == earlier and later.is_empty()
  } else {
    later == earlier or (not later.is_empty() and was.worker() == some(by))
  }
}

// ---- Rewards and drops (rules 2, 3, 5 and 9 to 12) ----

// Rewards only change between turns, in a step of their own. One is never removed, and its only
// edit is to be withdrawn, while it's open and nobody has a claim.
pub fn keeps_rewards(was: Project, now: Project) -> Bool {
  now.rewards == was.rewards
    or (was.worker() is none
      and now.stage == was.stage
      and now.history == was.history
      and now.rewards.size >= was.rewards.size
      and every index, each in now.rewards {
        if was.rewards.get(index) is some(earlier) {
          each == earlier or is_withdrawn(was, earlier, each)
        } else {
          is_offered(was, each)
        }
      })
}

// Neither an offer nor a withdrawal is backdated, since that could give or take a win.
fn is_offered(project: Project, new: Reward) -> Bool {
  project.is_earned(new.check)
    and not project.passes(new.check)
    and new.after == project.history.size
    and new.follows_reopening == project.is_reopened()
    and new.withdrawal is none
}

fn is_withdrawn(project: Project, was: Reward, now: Reward) -> Bool {
  was.is_left_open_by(project.history)
    and project.claimants().is_empty()
    and now.withdrawal?.after == some(project.history.size)
    and now == Reward { ..was, withdrawal: now.withdrawal }
}

// A drop is never undone or edited. A new one is a step of its own, while nobody has a claim or a
// turn, and leaves a check to do.
pub fn keeps_drops(was: Project, now: Project) -> Bool {
  now.drops == was.drops
    or (is_idle(was)
      and is_idle(now)
      and now.history == was.history
      and now.rewards == was.rewards
      and now.drops.size == was.drops.size + 1
      and (every index, drop in was.drops { now.drops[index] == drop })
      and any check in 1..=now.terms.checks.size { not now.is_dropped(check) })
}

fn is_idle(project: Project) -> Bool {
  project.worker() is none and project.claimants().is_empty() and not has_ended(project)
}

// A turn doesn't run a check that was dropped before it, and no correction can say that it did. Any
// other check is run, or a turn could break it unseen.
pub fn runs_the_wanted_checks(was: Project, now: Project) -> Bool {
  every turn, handover in now.history {
    if was.history.get(turn) is some(earlier) {
      handover.not_run == earlier.not_run
        and (handover.passing == earlier.passing
          or not handover.passing.any(check => earlier.not_run.has(check)))
    } else {
      handover.not_run == was.dropped() and not handover.passing.any(check => was.is_dropped(check))
    }
  }
}

// ---- Pay (rules 1, 2, 3, 9 and 10) ----

pub fn adds_up(now: Project) -> Bool {
  :accepted(acceptance) = now.stage else return true
  acceptance.shares.sum(share => share.amount) == now.terms.fee
}

// This ties what's stored to the claims in shares.stet. The shares follow from who first passed
// each check, whatever passes at acceptance. Each is stored as passing, waived or dropped, or a
// statement would call it lost.
pub fn pays_the_earners(now: Project) -> Bool {
  :accepted(acceptance) = now.stage else return true
  paid = shares.credits(now.terms.checks, now.history)
  not paid.is_empty()
    and acceptance.shares == shares.divide(now.terms.fee, paid)
    and paid.all(each => {
      acceptance.passing.has(each.check)
        or acceptance.waived.has(each.check)
        or now.is_dropped(each.check)
    })
}

// This ties what's stored to the claims in reward.stet.
pub fn pays_the_winners(now: Project) -> Bool {
  :accepted(acceptance) = now.stage else return true
  acceptance.wins == reward.wins(now.rewards, now.history)
}

// ---- Judges (rule 6) ----

pub fn is_judged_impartially(was: Project, now: Project, by: Str, is_mentor: Bool) -> Bool {
  is_judged = now.history != was.history
    or now.rewards != was.rewards
    or now.drops != was.drops
    or has_ended(now)
  not is_judged
    or (is_mentor
      and was.worker() != some(by)
      and was.history.all(handover => handover.student != by))
}

// Whoever changes a project's history, its rewards or its drops is one of its judges from then on.
// Nobody else is made one, since that would keep them from its work.
pub fn remembers_its_judges(was: Project, now: Project, by: Str) -> Bool {
  in_history = now.history == was.history
    or (now.was_judged_by(by)
      and judges_are_among(was.history, now.history, besides: none)
      and judges_are_among(now.history, was.history, besides: by))

  // `keeps_rewards` and `keeps_drops` allow no edits but these.
  in_rewards = every index, each in now.rewards {
    if was.rewards.get(index) is some(earlier) {
      each == earlier or (each.withdrawal is some(withdrawal) and withdrawal.review.mentor == by)
    } else {
      each.review.mentor == by
    }
  }

  in_drops = every index, drop in now.drops { index < was.drops.size or drop.review.mentor == by }
  in_history and in_rewards and in_drops
}

// Whether each judge of a handover in `these` is one of the same handover in `those`.
fn judges_are_among(these: [Handover], those: [Handover], besides: Str?) -> Bool {
  every turn, handover in these {
    handover.judges().all(judge => {
      besides == some(judge) or (those.get(turn) is some(other) and other.judges().has(judge))
    })
  }
}

pub fn gives_no_turn_to_a_judge(was: Project, now: Project) -> Bool {
  chosen = now.worker() else return true
  was.worker() == some(chosen) or not now.was_judged_by(chosen)
}

// ---- Giving out work (rule 4) ----

// `is_given_out_fairly` trusts the list of claimants, so nobody can put someone else on it.
pub fn adds_only_own_claim(was: Project, now: Project, by: Str) -> Bool {
  now.claimants().all(student => student == by or was.claimants().has(student))
}

// Nor can they take a qualified student off it, while the project still needs a worker.
pub fn keeps_others_claims(
  state: State,
  everyone: Members,
  was: Project,
  now: Project,
  by: Str,
) -> Bool {
  now.stage is not :open | :claimed(_) or was.claimants().all(student => {
    student == by or now.claimants().has(student) or not state.qualifies(everyone, student, was)
  })
}

// A complete project ends its claims and takes no new ones, so it mustn't have work left.
pub fn is_only_complete_when_done(was: Project, now: Project) -> Bool {
  now.stage is not :complete
    or (was.stage is :complete and now.history == was.history)
    or (now.history.last() is some(latest) and every check in 1..=now.terms.checks.size {
      now.is_dropped(check) or (latest.passing.has(check) and not latest.was_reopened_on(check))
    })
}

// A window lasts as long as the terms say, so that nobody is rushed out of claiming.
pub fn keeps_the_window(was: Project, now: Project, at: Moment) -> Bool {
  :claimed(claims) = now.stage else return true
  if was.stage is :claimed(earlier) {
    claims.close_at == earlier.close_at
  } else {
    claims.close_at == at + Duration.from_seconds(was.terms.claim_window_seconds)
  }
}

pub fn is_given_out_fairly(
  state: State,
  everyone: Members,
  was: Project,
  now: Project,
  at: Moment,
) -> Bool {
  chosen = now.worker() else return true
  if was.worker() == some(chosen) { return true }
  :claimed(claims) = was.stage else return false
  earned = state.earned_by(chosen)
  at >= claims.close_at
    and claims.students.has(chosen)
    and state.qualifies(everyone, chosen, was)
    and claims.students.all(
      other => not state.qualifies(everyone, other, was) or earned <= state.earned_by(other)
    )
}
