# Notes

## Open questions for the owner

1. **Should repairing someone else's break be paid?** Here it isn't. A check belongs to the first
   student who made it pass. Paying the repairer out of that check would take credit from a student
   who left, and would let two friends earn by one breaking and the other repairing. The cost is
   that an honest repair earns nothing, though it's shown beside the student's share.
2. **Should a student who leaves a check broken pay for it?** Here they don't. The whole fee is
   divided over the checks that pass, so the broken check's earner loses it, and every other share
   grows, including the breaker's. As a safeguard, the mentor has to waive each such check by number
   before the project can be accepted.
3. **Is the fee the same when some checks fail at acceptance?** Here it is. It's fixed when the
   project is posted.
4. **Over what period is someone a "lower earner"?** Here it's all that they've earned from accepted
   projects. Work in hand only breaks ties, so one low earner can be given several projects at once.
5. **May giving out work show who has earned less?** Here it may, as rule 7 says, since serving lower
   earners first can't be done otherwise. Claimants aren't named, but students who tell each other
   what they've claimed and earned can put bounds on a classmate's earnings. And someone who hears
   that a classmate did a whole project alone can see its fee, if they qualify for it.

## Rules that must always hold

1. The shares are whole amounts that add up exactly to the fee.
2. If I made a check pass first, and it passes at acceptance, I'm paid its part of the fee, whether
   or not I left.
3. Nobody earns extra by breaking a check and then repairing it.
4. I'm only given work that I claimed and qualify for, and never ahead of a qualified claimant who
   has earned less.
5. Once the next student has begun, nobody can rewrite what I handed over. Once a project is
   accepted, nobody can change it or divide its fee again.
6. Only a mentor records results, and never on a project that they worked on.
7. Other students can't see my earnings, apart from my share of a project that we both worked on.
   Giving out work may show who has earned less, and never an amount. If I claimed and qualify, I
   learn whether I was first in line. If I've worked on the project, I also see who was given it, and
   so that they've earned no more than any qualified claimant.

## Other rules

- All fees are in one currency, in its smallest unit. The service says what's owed, and pays nobody.
- Each share is rounded down, and the units left over go to the largest remainders. A tie goes to
  the student with the lowest-numbered paid check. A tiny share can round to 0.
- No check passes when a project is posted, so a mentor should leave out any that already do.
- Between equal earners, the one with fewer projects in hand is served first, and then the earlier
  claim. Earnings, skills and roles are taken as they are when the claim window ends.
- When a window ends, the other claims lapse, and their students claim again after the handover. If
  no claimant still qualifies, or the last one withdraws, the next claim opens a new window.
- A turn has no time limit, and losing a skill or becoming a mentor doesn't end it. It ends when a
  mentor records it.
- A student may come back to a project, and has one share for all of their turns.
- Mentors can't claim work, and a claimant who has become one is passed over. Any mentor can act on
  any project that they didn't work on.
- A check can only pass at acceptance if it has passed at some handover.
- A correction keeps what was first recorded, as `corrected_from`.
- A student sees the projects that they qualify for, have claimed or have worked on. Only mentors
  and those who worked on a project see its worker, handovers and shares.
- A project's terms can't be edited: cancel it and post it again. A canceled project pays nobody.
- Accounts are never deleted, and a forgotten password can't be reset. Mentors still see what such
  an account is owed. An admin can't change the role of an admin.
- Sizes: a fee is up to 10^12 and a weight up to 10^6. A project has 1 to 200 checks and 1 to 20
  skills, and takes no claims after 200 handovers. A member has up to 100 skills. A title or a
  check's name has up to 200 bytes, a description 10,000 and a note 2,000. A skill has up to 60, with
  no capitals from A to Z. A claim window is from a second to 30 days.
