# Notes

## Rules that must always hold

1. The shares are whole amounts that add up exactly to the fee.
2. If I made a check pass first, I'm paid its part of the fee when the project is accepted, whether
   or not I left, whoever broke it, however often it was sent back and even if it was dropped.
3. Nobody earns extra by breaking a check, whether or not it's repaired, rewards included.
4. I'm only given work that I claimed and qualify for, and never ahead of a qualified claimant who
   has earned less.
5. Once the next student has begun, or the project is reopened, nobody can rewrite what I handed
   over. Once a project is accepted, nobody can change it or divide its fee again.
6. Only a mentor records results. Nobody both judges a project and works on it, in either order. But
   a judge who was given a turn before the upgrade that forbade it finishes that turn, and keeps what
   it earns.
7. Other students can't see my earnings, apart from my share and rewards on a project that we both
   worked on. Who won a reward, and whether anyone did, are as private as a share.
   Giving out work may show who has earned less, and not by how much. If I claimed and qualify, I
   learn whether I was first in line. If I've worked on the project, I also see who was given it, and
   so that they've earned no more than any qualified claimant, which is nothing if I've earned nothing.
8. A handover that arrives again doesn't end my next turn.
9. Once my winning handover is final, acceptance pays me that reward in full, and pays it only once.
10. Rewards never change anyone's share of the fee.
11. No check is dropped while I have a claim on the project or a turn under way.
12. A dropped check stays dropped, and no check's number, name or weight ever changes.
13. Until my handover is final, a mentor can correct its result for every check that my turn ran.
    After that, nobody can.
14. If I've earned a check on a project that hasn't ended, a mentor can accept it between turns, and
    I'm paid my share.
15. A reopening that arrives again doesn't send my finished work back.

## Other rules

- All fees are in one currency, in its smallest unit. The service says what's owed, and pays nobody.
- A repair earns no part of a check's weight, though it's shown beside the student's share, and may
  win a reward.
- The fee is fixed when the project is posted, and doesn't fall when checks fail.
- A canceled project pays nobody, even if it was complete. Posting it again carries over no credit.
- Each share is rounded down, and the units left over go to the largest remainders. A tie goes to
  the student with the lowest-numbered paid check. A tiny share can round to 0.
- No check passes when a project is posted, so a mentor should leave out any that already do.
- "Lower earner" goes by all accepted earnings, with their rewards. There's no limit on projects in
  hand.
- Between equal earners, the one with fewer projects in hand is served first, and then the earlier
  claim. Earnings, skills and roles are taken as they are when the claim window ends.
- When a window ends, the other claims lapse, and their students claim again after the handover. If
  no claimant still qualifies, or the last one withdraws, the next claim opens a new window.
- A window runs on while the service is down. A correction that completes the project drops the claims
  that are waiting, and undoing it doesn't bring them back.
- A turn has no time limit, and losing a skill or becoming a mentor doesn't end it. It ends when a
  mentor records it.
- Each turn starts with no note. A hand-in with no note, or an empty one, keeps that turn's earlier
  note. Any other replaces it, even one of just spaces.
- A handover's `number` is tested last, after who sent it, whose turn it is and its checks.
- A student may come back to a project, and has one share for all of their turns.
- Mentors can't claim work, and a claimant who has become one is passed over. Any mentor can act on
  any project that they didn't work on.
- Anyone who has recorded or corrected a project's handover, reopened it, dropped one of its checks,
  or offered or withdrawn a reward on it, never qualifies for it, even if their record was corrected.
  Posting a project isn't judging it.
  For a handover from before that rule, it goes by the mentor who was stored with it.
- Beyond rule 6, mentors and admins are trusted. Nothing looks for a second account, or asks for a
  second mentor's approval, and an admin can never be removed.
- A check can only pass at acceptance if it has passed at some handover. None has to pass, but if none
  has been earned, the acceptance gets 409 `nothing_passes`, after every other refusal. A waived check
  pays as a passing one does, also in rounding, unless it has never passed.
- A statement's `passing` leaves out waived and dropped checks. Its `passing_weight` is the weight
  that the fee was divided over, so it includes those that paid.
- On an accepted project, a check is `passing` just when its statement's `passing` lists it, whichever
  release accepted it. Anyone who can see the project sees that.
- A project that was accepted when a waived check paid nobody keeps its shares and its statement,
  which has that check in `lost`.
- A correction keeps the checks that were first recorded, as `corrected_from`. The history shows its
  mentor, time and note in place of the handover's. It needs no waiver to take a check away, even
  from a complete project, and the student then counts as not having passed it at that handover.
- A reopening is for a check that passed at the handover and fails now, and a correction is for a
  mentor's mistake. A reopened check counts as broken by nobody, and as repaired by the next turn
  that passes it. A reopening can't be edited or undone, and doesn't lift the quota of handovers.
- A reopening of a project that isn't complete gets 409 `not_complete`, whichever checks it lists.
  Otherwise an empty list gets 400 `nothing_fails`. Its `number` is tested last, and counts the
  reopenings that earlier releases stored. A wrong one gets 409 `wrong_number`, and a missing one gets
  409 `number_needed` after the project's first.
- A reward is offered between turns, on a check that's earned, isn't passing and has no open reward.
  It's withdrawn between turns too, while it's open and nobody has a claim, and that only closes it
  for later turns. Neither makes a handover final.
- The first handover after an offer that passes the check settles the reward. Its student wins, unless
  they're barred, and then it closes unpaid. Later turns and reopenings don't take away a win.
- A student is barred who has broken any check of the project, in that turn or an earlier one, or had
  a turn before a reopening that listed this check and came before that handover. They may still claim
  and work, and aren't shown the reward. A mentor is shown every open reward, even a former student.
- Rewards follow the handovers as last corrected, so a correction may give or take a win, even of a
  reward that was withdrawn after that handover. It may also close a reward while claims are waiting.
- A reward is closed while a correction shows that its check was passing when it was offered. If the
  project is then reopened, the reward stays closed, and the check may be given a new one.
- Acceptance pays every won reward on top of the fee, even if its check is waived, and closes those
  still open. A cancellation closes them all, won or not.
- A winner's explanation never says that a repair adds nothing, even of one that had no reward.
- A check is dropped between turns, while nobody has a claim, unless it's the last one left. That
  doesn't make a handover final. The refusals are 403, then 404 for an unknown number, and then 409
  `turn_under_way` or `ended`, `already_dropped`, `last_check` and `claims_waiting`.
- A project is complete when every check that isn't dropped passes, so a drop may complete it, even
  after a reopening. It can then be reopened again, and its handover stays final.
- A body that names a dropped check gets 400 `dropped_check`, unless any of its lists has an unknown
  one. So an acceptance needs no waiver for it. Only a correction may name one, if it was dropped
  after that handover.
- A dropped check pays nobody if it had never passed. If it had, it pays as a waived check does, and
  the explanation says that it was dropped.
- A drop changes no earlier handover's result, so a break still bars its student. Later turns don't
  run the check, so they don't break it. From the first of them, or from acceptance, it's shown as not
  `passing`.
- A correction gives its turn's whole result, so a check that was dropped after that handover failed
  if it's left out. Credit, history, rewards and bars are as if the correction had come before the
  drop. A correction that an earlier release stored keeps the result that it was given.
- Dropping a check closes its open reward, though a correction may still show that it was won. One
  that was already won is still paid.
- A student sees the projects that they have the skills for, have claimed or have worked on. Only
  mentors and those who worked on a project see its worker, handovers, shares and list of rewards.
- Accounts are never deleted, and a forgotten password can't be reset. Mentors still see what such
  an account is owed.
- A member's name has up to 64 bytes, which is about 32 Arabic letters. Two names may look alike, so a
  mentor should get a student's id from them before recording their skills.
- Sizes: a fee is up to 10^12 and a weight up to 10^6. A project has 1 to 200 checks and 1 to 20
  skills, and takes no claims after 200 handovers. A member has up to 100 skills. A title or a
  check's name has up to 200 bytes, a description 10,000 and a note 2,000. A skill has up to 60, with
  no capitals from A to Z. A claim window is from a second to 30 days. A reward is up to 10^12, and a
  project takes 200 offers, counting those that were withdrawn.
