# Notes

## Open questions for the owner

1. **Should repairing someone else's break be paid?** Here it isn't. A check belongs to the first
   student who made it pass. Paying the repairer out of that check would take credit from a student
   who left, and would let two friends earn by one breaking and the other repairing. The cost is
   that an honest repair earns nothing, though it's shown beside the student's share.
3. **Is the fee the same when some checks fail at acceptance?** Here it is. It's fixed when the
   project is posted.
4. **Over what period is someone a "lower earner"?** Here it's all that they've earned from accepted
   projects. Work in hand only breaks ties, so a newcomer who claims every project is given all of
   them, ahead of someone who has earned 1. The alternative is a limit on projects in hand.
5. **May giving out work show who has earned less?** Here it may, as rule 7 says, since serving lower
   earners first can't be done otherwise. Claimants aren't named, but students who tell each other
   what they've claimed and earned can put bounds on a classmate's earnings. And someone who hears
   that a classmate did a whole project alone can see its fee, if they qualify for it.
7. **Should work on a canceled project count for anything?** Here it doesn't, and one mentor can
   cancel even a complete project with no waiver. Terms can't be edited, so mending a wrong fee
   means canceling and posting again, and those who have left then lose their credit. The
   alternative is to let a new project take over a canceled one's handovers.
8. **How far are mentors and admins trusted?** Here, almost fully. A mentor could claim a project
   that they judged from a second account. An admin can never be removed, even by a new one from
   `ADMIN_NAME`. The alternatives are a second mentor's approval, and an owner's role above admin.

## Rules that must always hold

1. The shares are whole amounts that add up exactly to the fee.
2. If I made a check pass first, I'm paid its part of the fee when the project is accepted, whether
   or not I left, whoever broke it and however often it was sent back.
3. Nobody earns extra by breaking a check, whether or not it's repaired.
4. I'm only given work that I claimed and qualify for, and never ahead of a qualified claimant who
   has earned less.
5. Once the next student has begun, or the project is reopened, nobody can rewrite what I handed
   over. Once a project is accepted, nobody can change it or divide its fee again.
6. Only a mentor records results. Nobody both judges a project and works on it, in either order.
7. Other students can't see my earnings, apart from my share of a project that we both worked on.
   Giving out work may show who has earned less, and not by how much. If I claimed and qualify, I
   learn whether I was first in line. If I've worked on the project, I also see who was given it, and
   so that they've earned no more than any qualified claimant, which is nothing if I've earned nothing.
8. A handover that arrives again doesn't end my next turn.

## Other rules

- All fees are in one currency, in its smallest unit. The service says what's owed, and pays nobody.
- Each share is rounded down, and the units left over go to the largest remainders. A tie goes to
  the student with the lowest-numbered paid check. A tiny share can round to 0.
- No check passes when a project is posted, so a mentor should leave out any that already do.
- Between equal earners, the one with fewer projects in hand is served first, and then the earlier
  claim. Earnings, skills and roles are taken as they are when the claim window ends.
- When a window ends, the other claims lapse, and their students claim again after the handover. If
  no claimant still qualifies, or the last one withdraws, the next claim opens a new window.
- A window runs on while the service is down. A correction that passes every check drops the claims
  that are waiting, and undoing it doesn't bring them back.
- A turn has no time limit, and losing a skill or becoming a mentor doesn't end it. It ends when a
  mentor records it.
- A handover's `number` is tested last, after who sent it, whose turn it is and its checks.
- A student may come back to a project, and has one share for all of their turns.
- Mentors can't claim work, and a claimant who has become one is passed over. Any mentor can act on
  any project that they didn't work on.
- Anyone who has recorded or corrected a project's handover, or reopened it, never qualifies for it,
  even if their record was corrected. Posting a project isn't judging it.
- A handover from before that rule only knows the mentor who was stored with it. A judge who had
  already been given a turn keeps it, and what it earns.
- A check can only pass at acceptance if it has passed at some handover, and at least one has to pass.
  A waived check pays as a passing one does, also in rounding, unless it has never passed.
- A statement's `passing` leaves out waived checks. Its `passing_weight` is the weight that the fee
  was divided over, so it includes those that paid.
- A project that was accepted when a waived check paid nobody keeps its shares and its statement,
  which has that check in `lost`.
- A correction keeps the checks that were first recorded, as `corrected_from`. It replaces the
  handover's mentor, time and mentor's note with its own, and needs no waiver to take a check away.
- A reopening is for a check that passed at the handover and fails now, and a correction is for a
  mentor's mistake. A reopened check counts as broken by nobody, and as repaired by the next turn
  that passes it. A reopening can't be edited or undone, and doesn't lift the quota of handovers.
- A reopening of a project that isn't complete gets 409 `not_complete`, whichever checks it lists.
  Otherwise an empty list gets 400 `nothing_fails`.
- A student sees the projects that they have the skills for, have claimed or have worked on. Only
  mentors and those who worked on a project see its worker, handovers and shares.
- Accounts are never deleted, and a forgotten password can't be reset. Mentors still see what such
  an account is owed.
- A member's name has up to 64 bytes, which is about 32 Arabic letters. Two names may look alike, so a
  mentor should get a student's id from them before recording their skills.
- Sizes: a fee is up to 10^12 and a weight up to 10^6. A project has 1 to 200 checks and 1 to 20
  skills, and takes no claims after 200 handovers. A member has up to 100 skills. A title or a
  check's name has up to 200 bytes, a description 10,000 and a note 2,000. A skill has up to 60, with
  no capitals from A to Z. A claim window is from a second to 30 days.
