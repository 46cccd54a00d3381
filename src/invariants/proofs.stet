// What follows for any change that passes the invariants. The numbers are those of NOTES.md's
// rules.
part of invariants

// Rule 2. A drop takes no check from its earner, and gives none to anyone. Nor does any later
// change that the rules allow, once the turns that ran the check are final. They stay final, so the
// same goes for any number of changes.
pub proof fn a_drop_moves_no_credit(was: Project, now: Project, check: CheckNumber) {
  require keeps_terms_and_ending(was, now), keeps_history(was, now), credits_the_worker(was, now)
  require keeps_drops(was, now), runs_the_wanted_checks(was, now)

  claim if records.has_drop(was.drops, check) { records.has_drop(now.drops, check) }
  claim if has_final_results(was, check) { has_final_results(now, check) }
  claim if now.drops != was.drops or has_final_results(was, check) {
    credit.earner(now.history, check) == credit.earner(was.history, check)
  }
}

spec fn has_final_results(project: Project, check: CheckNumber) -> Bool {
  records.has_drop(project.drops, check) and every turn, handover in project.history {
    is_final(project, turn) or (handover.not_run.has(check) and not handover.passing.has(check))
  }
}

spec fn is_final(project: Project, turn: Size) -> Bool {
  turn < project.history.size
    and (turn + 1 < project.history.size
      or not project.history[turn].reopenings.is_empty()
      or project.stage is :in_progress(_) | :handed_in(_, _) | :accepted(_) | :canceled(_))
}

// Rule 8. No change that the rules allow frees a reopening's number, so none can be used twice.
pub proof fn a_reopening_stays_counted(was: Project, now: Project) {
  require keeps_history(was, now)

  claim records.reopening_count(now.history) >= records.reopening_count(was.history)

  // Only the latest handover can change, and it keeps the reopenings that it has.
  if not was.history.is_empty() {
    last = was.history.size - 1
    prove now.history[..last] == was.history[..last]
  }
}

// Rule 9. No change that the rules allow alters a reward that was won at a final handover, or its
// winner. That handover stays final, so the same goes for any number of changes.
pub proof fn a_final_win_stays(was: Project, now: Project, index: Size, turn: Size) {
  require keeps_terms_and_ending(was, now), keeps_history(was, now)
  require credits_the_worker(was, now), keeps_rewards(was, now)
  require index < was.rewards.size, was.rewards[index].is_won_at(was.history, turn)
  require is_final(was, turn)

  claim now.rewards.get(index) == some(was.rewards[index])
  claim is_final(now, turn) and now.history[turn].student == was.history[turn].student
  claim was.rewards[index].is_won_at(now.history, turn)

  // The rules keep every handover up to a final one as it is, and a win depends on no others.
  reward.later_turns_move_no_win(was.rewards[index], was.history, now.history, turn)
}
