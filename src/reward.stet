// Follows each reward for a repair through a project's handovers, to say who won it.
//
// Only what mentors did is stored. Whether a reward is open, won or closed is worked out from the
// handovers each time, so that it follows their corrections.
import ./credit { Changes }
import ./records { Drop, Handover, Review }
import ./terms { CheckNumber }

// In the same unit as a fee.
pub type Amount = Int where 1 <= it <= 1_000_000_000_000

// A mentor's withdrawal of a reward. Here and in a Reward, `after` is how many handovers the
// project had at the time.
pub data Withdrawal { after: Size, review: Review }

pub data Reward {
  check: CheckNumber,
  amount: Amount,
  review: Review,
  after: Size,
  follows_reopening: Bool,  // Whether the project had been reopened since that handover.
  withdrawal: Withdrawal? = none,
}

// `number` is the reward's place in its project's list, counting from 1.
pub data Win { number: Int, check: CheckNumber, amount: Amount, student: Text }

// Whether the member offered or withdrew it.
pub fn Reward.was_judged_by(self, member: Str) -> Bool {
  claim result == @has_judge(member)

  @review.mentor == member
    or (@withdrawal is some(withdrawal) and withdrawal.review.mentor == member)
}

pub spec fn Reward.has_judge(self, member: Str) -> Bool {
  @review.mentor == member or @withdrawal?.review.mentor == some(member)
}

// Whether a correction shows that the check was passing at the offer. A reopening that came after
// the offer doesn't change that.
fn Reward.was_needless(self, history: [Handover]) -> Bool {
  not @follows_reopening and history.get(@after - 1) is some(latest) and latest.passing.has(@check)
}

// Whether the reward was on offer in that turn, unless an earlier one had settled it.
spec fn Reward.covers(self, history: [Handover], turn: Int) -> Bool {
  is_needless = not @follows_reopening and credit.passes_at(history, @after - 1, @check)
  is_withdrawn = @withdrawal is some(withdrawal) and withdrawal.after <= turn
  @after <= turn and not is_needless and not is_withdrawn
}

pub spec fn Reward.is_settled_at(self, history: [Handover], turn: Int) -> Bool {
  @covers(history, turn)
    and credit.passes_at(history, turn, @check)
    and every earlier in @after..turn { not credit.passes_at(history, earlier, @check) }
}

pub spec fn Reward.is_unsettled(self, history: [Handover]) -> Bool {
  @withdrawal is none
    and (@follows_reopening or not credit.passes_at(history, @after - 1, @check))
    and every turn in @after..history.size { not credit.passes_at(history, turn, @check) }
}

// This and `open_total` are opaque because the privacy proofs only need to know that two projects
// agree on them, which `privacy.same_rewards` shows once. Looking inside makes those proofs slower.
pub spec fn open_amount(
  rewards: [Reward],
  history: [Handover],
  drops: [Drop],
  check: CheckNumber,
) -> Amount? {
  opaque

  if records.has_drop(drops, check) { return none }
  rewards.first_where(reward => reward.check == check and reward.is_unsettled(history))?.amount
}

pub spec fn open_total(rewards: [Reward], history: [Handover], drops: [Drop], checks: Int) -> Int {
  opaque

  range_list(0, checks).sum(index => open_amount(rewards, history, drops, index + 1) else 0)
}

pub spec fn Reward.is_won_at(self, history: [Handover], turn: Int) -> Bool {
  @is_settled_at(history, turn) and not has_bar(history[turn].student, @check, turn, history)
}

// Returns the first turn that passed the check while the reward was on offer.
fn Reward.settling_turn(self, history: [Handover]) -> Int? {
  claim every turn: Int { (result == some(turn)) == @is_settled_at(history, turn) }

  if @was_needless(history) { return none }
  for turn, handover in history {
    if @withdrawal is some(withdrawal) and turn >= withdrawal.after { break }
    if turn >= @after and handover.passing.has(@check) { return turn }
  }

  none
}

// Whether neither a withdrawal nor these handovers have closed it. The project's end or a drop of
// its check closes it too, so it's `Project.has_on_offer` that says whether it's open.
pub fn Reward.is_left_open_by(self, history: [Handover]) -> Bool {
  claim result == @is_unsettled(history)

  @withdrawal is none and not @was_needless(history) and @settling_turn(history) is none
}

// Returns the rewards that have been won, oldest first.
pub fn wins(rewards: [Reward], history: [Handover]) -> List<Win> {
  // No won reward is left out or cut, nothing else is listed, and none is listed twice.
  claim every index, reward in rewards {
    every turn, handover in history {
      if reward.is_won_at(history, turn) {
        result.has(Win {
          number: index + 1,
          check: reward.check,
          amount: reward.amount,
          student: handover.student,
        })
      }
    }
  }

  claim every win in result { win.is_among(rewards, history) }
  claim every later, win in result {
    every earlier in 0..later { result[earlier].number < win.number }
  }

  if rewards.is_empty() { return [] }
  changes = credit.changes(history)
  var won = List<Win>()
  for index, reward in rewards {
    turn = reward.settling_turn(history) else continue
    student = history[turn].student
    if not is_barred(student, reward.check, turn, history, changes) {
      won.push(Win { number: index + 1, check: reward.check, amount: reward.amount, student })
    }
  }

  won
}

pub spec fn Win.is_among(self, rewards: [Reward], history: [Handover]) -> Bool {
  1 <= @number <= rewards.size
    and @check == rewards[@number - 1].check
    and @amount == rewards[@number - 1].amount
    and any turn, handover in history {
      handover.student == @student and rewards[@number - 1].is_won_at(history, turn)
    }
}

// `offers` has each check's open reward, if it has one. This hides those that the student couldn't
// win in the next turn.
pub fn without_barred(offers: [Amount?], student: Str, history: [Handover]) -> List<Amount?> {
  claim result.size == offers.size and every index, offer in offers {
    result[index] == if has_bar(student, index + 1, history.size, history) { none } else { offer }
  }

  if offers.all(offer => offer is none) { return offers }
  changes = credit.changes(history)
  List.filled_by(offers.size, index => {
    amount = try offers[index]
    if is_barred(student, index + 1, history.size, history, changes) { none } else { amount }
  })
}

// Whether the student can't win a reward on the check in that turn, which may be the next one.
// `changes` is passed in because it's slow to work out for every reward.
fn is_barred(
  student: Str,
  check: CheckNumber,
  turn: Int,
  history: [Handover],
  changes: [Changes],
) -> Bool {
  proved require changes.size == history.size
    and every at, did in changes { did.describes(history, at) }

  claim result == has_bar(student, check, turn, history)

  var has_had_a_turn = false
  for at, handover in history {
    invariant has_had_a_turn == any own in 0..at { history[own].student == student }
    invariant every own in 0..at {
      if history[own].student == student and own <= turn {
        not breaks_a_check(history, own)
          and every later in own..min(at, turn) { not history[later].is_sent_back(check) }
      }
    }

    if at > turn { break }
    if handover.student == student {
      if not changes[at].broken.is_empty() { return true }
      has_had_a_turn = true
    }

    if has_had_a_turn and at < turn and handover.was_reopened_on(check) { return true }
  }

  false
}

pub spec fn has_bar(student: Str, check: CheckNumber, turn: Int, history: [Handover]) -> Bool {
  any own, handover in history {
    handover.student == student
      and own <= turn
      and (breaks_a_check(history, own)
        or any later, other in history { own <= later < turn and other.is_sent_back(check) })
  }
}

spec fn breaks_a_check(history: [Handover], turn: Int) -> Bool {
  any check: CheckNumber { credit.is_break(history, turn, check) }
}

// A win depends on nothing that comes after its handover, not even a reopening of that one.
pub proof fn later_turns_move_no_win(reward: Reward, a: [Handover], b: [Handover], turn: Int) {
  require 0 <= turn < a.size, turn < b.size
  require every earlier in 0..turn { a[earlier] == b[earlier] }
  require a[turn].student == b[turn].student, a[turn].passing == b[turn].passing
  require a[turn].not_run == b[turn].not_run

  claim reward.is_won_at(a, turn) == reward.is_won_at(b, turn)
}

// The two histories are the same until a student breaks a check in `broken`. Whatever anyone does
// or offers from then on, that student wins nothing that they don't also win in `other`.
pub proof fn breaking_wins_nothing(
  rewards: [Reward],
  broken: [Handover],
  other: [Handover],
  turn: Size,
  check: CheckNumber,
  win: Win,
) {
  require turn < broken.size, turn <= other.size
  require every earlier in 0..turn { broken[earlier] == other[earlier] }
  require credit.is_break(broken, turn, check), win.student == broken[turn].student

  claim if win.is_among(rewards, broken) { win.is_among(rewards, other) }
}
