// The steps that offer a reward for a repair, and withdraw one. reward.stet says who wins it.
part of project

// This counts every offer, whatever became of it.
const max_rewards = 200

// Offers a reward for repairing the check, which the school pays on top of the fee.
pub fn Project.offer_reward(edit self, check: CheckNumber, amount: Amount, take review: Review) {
  claim succeeds
    == ((old self).is_between_turns()
      and (old self).wants_checks([check])
      and has_ever_passed(old @history, check)
      and not (old @history.last() is some(latest) and latest.still_passes(check))
      and (old self).open_amount(check) is none
      and old @rewards.size < max_rewards)
  claim if succeeds {
    @rewards.size == old @rewards.size + 1
      and @rewards.last() is some(offered)
      and offered.check == check
      and offered.amount == amount
  }

  @require_between_turns()
  @require_wanted([check], @dropped())
  if not @is_earned(check) or @passes(check) {
    fail error.conflict("a reward is for an earned check that isn't passing", code: "not_broken")
  }

  if @reward_on(check) is not none {
    fail error.conflict("that check already has an open reward", code: "already_offered")
  }

  if @rewards.size >= max_rewards {
    fail error.conflict("this project has had too many rewards", code: "too_many_rewards")
  }

  follows_reopening = @is_reopened()
  @rewards.push(Reward { check, amount, review, after: @history.size, follows_reopening })
}

// Closes a reward for later turns. That's refused while anyone has a claim, which they may have
// made for its sake.
pub fn Project.withdraw_reward(edit self, number: Int, take review: Review) {
  claim succeeds
    == (1 <= number <= old @rewards.size
      and (old self).is_between_turns()
      and (old @rewards)[number - 1].is_unsettled(old @history)
      and not has_drop(@drops, (old @rewards)[number - 1].check)
      and (old self).claimants().is_empty())
  claim if succeeds { @rewards.get(number - 1)?.withdrawal is not none }

  if not (1 <= number <= @rewards.size) { fail error.not_found() }
  @require_between_turns()
  if not @has_on_offer(@rewards[number - 1]) {
    fail error.conflict("that reward isn't open", code: "not_on_offer")
  }

  @require_no_claims()
  @rewards[number - 1].withdrawal = Withdrawal { after: @history.size, review }
}
