# Notes

## Open questions for the owner

1. **Should repairing someone else's break be paid?** Here it isn't. A check belongs to the first
   student who made it pass. Paying the repairer out of that check would take credit from a student
   who left, and would let two friends earn by one breaking and the other repairing. The cost is
   that an honest repair earns nothing, though it's shown beside the student's share.
2. **Should a student who leaves a check broken pay for it?** Here they don't. The whole fee is
   divided over the checks that pass, so the broken check's earner loses it, and every other share
   grows, including the breaker's. As a safeguard, the mentor has to waive each such check by number
   before the project can be accepted.
3. **Is the fee the same when some checks fail at acceptance?** Here it is. It's fixed when the
   project is posted.
4. **Over what period is someone a "lower earner"?** Here it's all that they've earned from accepted
   projects. Work in hand only breaks ties, so one low earner can be given several projects at once.

## Rules that must always hold

1. The shares are whole amounts that add up exactly to the fee.
2. If I made a check pass first, and it passes at acceptance, I'm paid its part of the fee, whether
   or not I left.
3. Nobody earns extra by breaking a check and then repairing it.
4. I'm only given work that I claimed and qualify for, and never ahead of a qualified claimant who
   has earned less.
5. Once the next student has begun, nobody can rewrite what I handed over. Once a project is
   accepted, nobody can change it or divide its fee again.
6. Only a mentor records results, and never on a project that they worked on.
7. Other students can't see my earnings, apart from my share of a project that we both worked on.
