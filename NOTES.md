# Notes

README.md explains the words that are used here.

## Rules that must always hold

1. The shares are whole amounts that add up exactly to the fee.
2. If I made a check pass first, a mentor can accept the project between turns, until it has ended.
   I'm then paid that check's part of the fee, whether or not I left, whoever broke it, however often
   it was sent back and even if it was dropped.
3. Nobody earns extra by breaking a check, whether or not it's repaired, rewards included.
4. I'm only given work that I claimed and qualify for, and never ahead of a qualified claimant who
   has earned less.
5. Until my handover is final, a mentor can correct its result for every check that my turn ran. Once
   the next student has begun, or the project is reopened, nobody can rewrite what I handed over. Once
   a project is accepted, nobody can change it or divide its fee again.
6. Only a mentor records results. Nobody both judges a project and works on it, in either order. But
   a judge who was given a turn before the upgrade that forbade it finishes that turn, and keeps what
   it earns.
7. Other students can't see my earnings, apart from my share and rewards on a project that we both
   worked on. Who won a reward, and whether anyone did, are as private as a share.
   Giving out work may show who has earned less, and not by how much. If I claimed and qualify, I
   learn whether I was first in line. If I've worked on the project, I also see who was given it, and
   so that they've earned no more than any qualified claimant, which is nothing if I've earned nothing.
8. A handover that arrives again doesn't end my next turn, and a reopening that arrives again doesn't
   send my finished work back.
9. Once my winning handover is final, acceptance pays me that reward in full, and pays it only once.
10. Rewards never change anyone's share of the fee.
11. No check is dropped while I have a claim on the project or a turn under way.
12. A dropped check stays dropped, and no check's number, name or weight ever changes.

## Other rules

### Members

- A student sees the projects that they have the skills for, have claimed or have worked on. Only
  mentors and those who worked on a project see who its worker is.
- Any mentor can act on any project that they didn't work on, and posting one isn't judging it. A judge
  stays one though their record is corrected. An old handover's judge is the mentor stored with it.
- Beyond rule 6, mentors and admins are trusted. Nothing looks for a second account, or asks for a
  second mentor's approval, and an admin can never be removed.
- Accounts are never deleted, and a forgotten password can't be reset. Mentors still see what such an
  account is owed. Two names may look alike, so a mentor should get a student's id from them.

### Claims and turns

- Earnings, skills and roles are taken as they are when the claim window ends, so a claimant who has
  become a mentor is passed over. There's no limit on projects in hand.
- A window runs on while the service is down. When it ends, the other claims lapse. If no claimant still
  qualifies, or the last one withdraws, the next claim opens a new window.
- A turn has no time limit, and losing a skill or becoming a mentor doesn't end it. A student may come
  back for more turns.
- A hand-in with no note, or an empty one, keeps that turn's earlier note. Any other replaces it, even
  one of just spaces.

### Corrections and reopenings

- A correction is for a mentor's mistake. It needs no waiver to take a check away, even from a complete
  project. Credit, history, rewards and bars all follow it, so it may give or take a win, even of a
  reward that was withdrawn or whose check was dropped after that handover. An offer, a withdrawal or a
  drop doesn't make a handover final.
- The history keeps the checks that were first recorded as `corrected_from`, and shows the correction's
  mentor, time and note in place of the handover's.
- A correction may close a reward while claims are waiting. If it completes the project, those claims
  end, and undoing it doesn't bring them back.
- A reopening is for a check that passed at the handover and fails now. The next turn that passes it
  has repaired it. A reopening can't be edited or undone, and doesn't lift the quota of handovers.

### Rewards

- The first handover after an offer that passes the check settles the reward. Its student wins, unless
  they're barred, and then it closes unpaid.
- A bar counts a break in that turn or an earlier one, and a reopening that came before that handover.
  A barred student may still claim and work. A mentor is shown every open reward, even a former student.
- An open reward also closes when it's withdrawn, its check is dropped or the project ends. A won reward
  is paid though its check is then waived or dropped, but a cancellation closes it.
- A reward is closed while a correction shows that its check was passing when it was offered. If the
  project is then reopened, the reward stays closed, and the check may be given a new one.

### Drops

- A drop may complete a project even after a reopening. It can then be reopened again, and its handover
  stays final.
- A dropped check is shown as not `passing` from the next handover, or from acceptance. An earlier break
  of it still bars its student.

### Pay

- All fees are in one currency, in its smallest unit. The service says what's owed, and pays nobody.
- No check passes when a project is posted, so a mentor should leave out any that already do. Posting a
  canceled project again carries over no credit.
- A check can only pass at acceptance if it was earned. One that wasn't may be waived, and pays nobody.
- A statement's `passing` leaves out waived and dropped checks, while its `passing_weight` includes
  those that paid. A share only has `lost` checks if it dates from when a waived check paid nobody.
- An explanation says which paid checks were waived or dropped. A winner's never says that a repair adds
  nothing, even of one that had no reward.

### The order of refusals

- A body that names a dropped check gets 400 `dropped_check`, unless any of its lists has an unknown one.
  Only a correction may name one, if it was dropped after that handover.
- A handover's `number` is tested last, after who sent it, whose turn it is and its checks. So is a
  reopening's, which counts those that were stored with no number. A wrong one gets 409 `wrong_number`,
  and a missing one 409 `number_needed`.
- A reopening of a project that isn't complete gets 409 `not_complete`, whichever checks it lists.
  Otherwise an empty list gets 400 `nothing_fails`.
- A drop gets 403, then 404 for an unknown number, and then 409 `turn_under_way` or `ended`,
  `already_dropped`, `last_check` and `claims_waiting`.
- An acceptance with no earned check gets 409 `nothing_passes`, after every other refusal.

### Sizes

- A fee or a reward is up to 10^12, and a weight up to 10^6. A claim window is from a second to 30 days.
- A project has 1 to 200 checks and 1 to 20 skills. It takes no claims after 200 handovers, and takes 200
  offers, counting those that were withdrawn. A member has up to 100 skills.
- A member's name has up to 64 bytes, which is about 32 Arabic letters. A title or a check's name has up
  to 200, a description 10,000 and a note 2,000. A skill has up to 60, with no capitals from A to Z.
