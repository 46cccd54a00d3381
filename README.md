# Fair Pay for Unfinished Work

An HTTP service for a school's freelance job pool. A mentor posts a project with a fee and weighted
checks. Qualified students claim it, and when the claim window ends the lowest earner gets it. At each
handover a mentor records which checks pass, and the project is open to claims again. A finished
project can be reopened for repair. At acceptance the fee is divided by weight, and **each check pays
the first student who made it pass**, even if it was broken later and waived. NOTES.md has the finer
rules.

A repair earns no part of the fee, so a mentor may offer a reward for one, which the school pays on top
at acceptance. A student can't win it if they've broken any check of the project, or had a turn before
that check was sent back. **The service can't tell whether two students act together,** with one
breaking a check and the other repairing it. The mentor has to weigh that before offering.

If the client gives up a feature, a mentor may drop its check, and the project is complete without it.
**A check that was already earned still pays its earner.** A correction gives its turn's whole result,
so a check that was dropped after that handover counts as having failed unless the correction names it.

## Running it

    stet build
    ADMIN_NAME=head ADMIN_PASSWORD='a long password' tmp/main

It listens on 127.0.0.1:8080 and keeps its data in data/. `HOST`, `PORT` and `DATA` change those. In
another shell, this takes a project from Amal to Bilal, and prints their shares of 750 and 250:

```sh
call() { curl -sS -X "$2" "127.0.0.1:8080$3" ${1:+-H "Authorization: Bearer $1"} ${4:+--json "$4"}; echo; }
field() { python3 -c "import json, sys; print(json.load(sys.stdin)['$1'])"; }

mentor=$(call "" POST /login '{"name": "head", "password": "a long password"}' | field token)
project=/projects/$(call $mentor POST /projects '{"title": "Shop", "fee": 1000, "skills": ["web"],
  "checks": [{"name": "Catalog", "weight": 3}, {"name": "Cart", "weight": 1}],
  "claim_window_seconds": 1}' | field id)

turn() {
  token=$(call "" POST /join '{"name": "'$1'", "password": "another password"}' | field token)
  id=$(call $token GET /me | field id)
  call $mentor PUT /members/$id/skills '{"skills": ["web"]}'
  call $token PUT $project/claim
  sleep 3
  call $mentor POST $project/handovers '{"student": "'$id'", "passing": '$2'}'
}

turn amal '[1]'
turn bilal '[1,2]'
call $mentor POST $project/acceptance '{"passing": [1, 2]}'
call $mentor GET $project/shares
```

## Routes

Bodies are JSON, and `?` marks an optional field. Checks are numbered from 1. An error has an `error`
code and a `message`. A write to a project is safe to retry under the same `Idempotency-Key` header
for 30 days, which is also how long a token lasts. Send a new key with each new write.
**A hand-in that arrives in the student's next turn can't be told from a new one,** unless it's a retry
under its key. It marks that turn as `handed_in`, and any note that it has becomes that turn's.
Lists take `limit`, and `from`, which is the previous page's `next`.

| Route | Who | Body, or what it does |
|-|-|-|
| `POST /join`, `POST /login` | anyone | `name`, `password`. Returns a bearer `token` |
| `POST /logout`, `POST /password` | members | The second takes `password`, `new_password` |
| `GET /me` | members | Your role, skills and earnings, which include rewards |
| `GET /members` | mentors | The same for everyone |
| `PUT /members/:id/role` | admins | `role`: student, mentor or admin |
| `PUT /members/:id/skills` | mentors | `skills` |
| `POST /projects` | mentors | `title`, `description?`, `fee`, `skills`, `checks`, `claim_window_seconds?` (a day by default, from the first claim) |
| `GET /projects`, `GET /projects/:id` | members | The list takes `status`: open, in_progress, handed_in, complete, accepted or canceled. A check's `reward` is its open reward's amount, or null if there's none or you're a student who's barred from it. `on_offer` is their sum. Each check has `dropped` |
| `DELETE /projects/:id/checks/:number` | mentors | Drops a check for good, between turns, unless it's the last or anyone has a claim, and replies with the project. A body that names it then gets 400 `dropped_check`, unless it corrects a turn that ran the check |
| `PUT`, `DELETE /projects/:id/claim` | students | Claims the project, or withdraws the claim |
| `POST /projects/:id/hand-in` | its worker | `note?`. Asks for a mentor to run the checks. With no note, or an empty one, it keeps that turn's earlier note |
| `POST /projects/:id/handovers` | mentors | `student`, `passing`, `number?`, `note?`. Ends the turn, with or without a hand-in. `number` is the one that it will have in the history, from 1, and may only be left out on the student's first turn |
| `PUT /projects/:id/handovers/:number` | mentors | `passing`, `note?`. Corrects the latest, until the next turn begins or the project is reopened. `passing` includes checks that were dropped after that handover |
| `POST /projects/:id/reopening` | mentors | `failing`, `number?`, `note?`. Makes a complete project open. Those checks stay earned, and no longer pass. `number` is its place among the project's reopenings, from 1, and may only be left out on the first |
| `POST /projects/:id/rewards` | mentors | `check`, `amount`, `note?`. Offers a reward on an earned check that isn't passing, and replies with the project |
| `DELETE /projects/:id/rewards/:number` | mentors | Withdraws an open reward for later turns, unless anyone has a claim, and replies with the project |
| `GET /projects/:id/handovers` | mentors, its workers | What each turn gained, broke and repaired. `reopenings` has each one's `number`, `mentor`, `at`, `mentor_note`, `failing`, and `after`, the handover that it followed. `rewards` has each one's `number`, `check`, `amount`, `mentor`, `at`, `mentor_note`, `after`, `status` (open, won or closed) and `winner` |
| `POST /projects/:id/acceptance` | mentors | `passing`, `waived?`, `note?`. `waived` has to name each earned check that now fails, unless it was dropped. `passing` may be empty, so long as a check has been earned |
| `POST /projects/:id/cancellation` | mentors | `note?` |
| `GET /projects/:id/shares` | mentors, its workers | Each share, with its checks and an explanation. `reward` is the student's total of rewards, apart from `amount` |
| `GET /healthz` | anyone | Whether the service is up |

## What's proved, and what isn't

The rules are those in NOTES.md. The proofs take the library's store, accounts and JSON on trust, and
are about calls that don't panic. They go by what mentors recorded, as last corrected. They cover what
this release does, so a project that an earlier one accepted keeps the shares that it was given.

**Proved for every route and job,** and also checked on each change before it's saved:

- *Rule 1.* An accepted project's stored shares are whole amounts that add up exactly to its fee.
- *Rule 2.* At acceptance, each check that has ever passed counts once, for the student at whose
  handover it first passed, whatever happened later. Each of those students has one share, which is
  their weight's exact part of the fee, rounded. The odd units go to the largest remainders, and on a
  tie to the student with the lowest-numbered paid check.
- *Rule 3.* If a project is accepted, its shares are the same however checks were broken, repaired or
  left broken. That includes any number of extra turns, by anyone, that only break and repair.
  From the turn in which a student breaks a check, they win no reward on that project.
- *Rule 4.* Work only goes to a claimant who is a student, has every skill and hasn't judged the
  project, after the window, and never ahead of such a claimant who has earned less. Earnings are the
  sum of a student's shares and paid rewards in all the stored projects. Nobody claims for someone
  else or moves a window's end. A qualified student's claim stands until they withdraw it, the work is
  given out, or the project is complete or has ended. Only mentors post projects and record skills.
- *Rule 5.* A turn only ends with a handover in its student's name. A handover is never removed, and
  keeps its student and their note. It's final once the next turn begins, or the project is reopened,
  accepted or canceled. A project's terms never change, and nothing about it does once it has ended.
- A turn starts with no note, and its handover has the note that it ended with. Only its student can
  replace that note, and never with an empty one.
- *Rule 6.* Only a mentor who hasn't worked on a project records, corrects, reopens, accepts or
  cancels it, drops a check, or offers or withdraws a reward. Whoever does any of those, other than
  accepting or canceling, is one of its judges for good, and nobody else is. No judge is given a turn.
- *Rule 9.* Acceptance pays each won reward once, in full and to its winner, and pays no other. Once
  the winning handover is final, only a cancellation can take the reward away.
- *Rule 10.* The shares follow from the fee, the weights and the handovers, and an offer or a withdrawal
  changes none of those.
- *Rule 11.* No check is dropped while anyone has a claim or a turn, or once the project has ended.
- *Rule 12.* A dropped check stays dropped, at least one check is left, and no check's number, name or
  weight changes.
- A drop changes no handover. Once the turns that ran the check are final, nothing changes who earned
  it. Later turns don't pass or break it, even if they're corrected.
- A reward is only offered between turns, on an earned check that isn't passing. It's never removed or
  repriced, and is only withdrawn between turns, while it's open and nobody has a claim.

**Proved of the functions behind today's routes.** That a route lets the right callers through, saves
the step and sends the function's answer is only tested. So are the refusals' codes and order.

- A valid claim, handover, reopening, offer, withdrawal of a reward, drop or acceptance isn't refused.
  The checks that are recorded, and a reward's amount, are the ones that the mentor sent.
- An acceptance is refused unless at least one check was earned, and every earned check passes, is
  waived or was dropped. Nothing else divides a fee, so a cancellation pays nobody.
- *Rule 14.* Between turns, a project with an earned check can be accepted even if nothing passes, and
  that check's earner then has a share. A tiny share can still round to 0.
- A drop completes the project if every other check passes or is dropped. A handover, reopening, offer
  or acceptance is refused if it names a dropped check.
- *Rule 13.* A correction is taken just when the handover isn't final and its turn ran every check
  that's named. The handover then has just those checks. A correction that follows a drop leaves the
  project as it would be if the correction had come first.
- An offer is refused if its check has an open reward. That a correction never leaves a check with two
  is only tested.
- A check's `reward` is the amount of its open reward. It's null only if there's none, or the caller is
  a student who's barred from it. A dropped check has none. `on_offer` is only tested.
- On an accepted project, a check is `passing` just when the statement's `passing` lists it.
- *Rule 8.* Once a handover is recorded, one with the same student and number is refused, whatever
  turns follow. That includes one with no number.
- *Rule 15.* Once a reopening is taken, one with the same number is refused, whatever follows. One with
  no number counts as number 1.
- The reply to `GET /projects/:id/shares` lists each worker once, with their stored `amount`, `reward`
  and `weight`. The checks that they passed first are in `paid_for` if they're stored as passing, waived
  or dropped, and otherwise in `lost`. `broke` and `repaired` have just what their own turns did.
  The `explanation` is only tested.
- A history has every handover, with just the checks that its turn gained, broke and repaired. A check
  that was already failing, or was sent back by a reopening, isn't listed as `broken` by that turn. The
  history's `reopenings` and `rewards` are only tested.
- `earned` in `GET /me` is the sum of the caller's stored shares and paid rewards.
- The function that picks a worker breaks a tie by fewer projects in hand, and then by the earlier
  claim. Counting those projects, keeping the claims in order, and giving out the work by that
  tie-break are only tested.
- *Rule 7.* The replies to a student who didn't work on a project are the same whoever did, whoever else
  has claimed it, whatever it paid anyone and whether or not anyone won a reward. They may show its terms,
  fee and status, which checks passed at a handover or at acceptance, were sent back or were dropped,
  what rewards were offered or withdrawn, how many have claimed it, and whether that student judged it.
  This covers `GET /me`, a project, its handovers and shares, a claim, its withdrawal, a hand-in, and
  each row of `GET /projects`. It doesn't cover how long a reply takes.
- Who is given work depends on who has earned less, and not on how much less.

**Only tested:**

- Rule 7 for the whole server, including the order and paging of lists, and that students are kept
  from the mentors' routes. The server is run in two worlds that differ in one student's earnings,
  and another student has to be sent the same bytes by every route.
- That work is given out when a window ends, and that a handover or correction completes a project.
- That a valid hand-in, cancellation or withdrawal of a claim is carried out, and that a hand-in
  stores the note that was sent.
- The quotas' sizes, the other fields of replies, and the order of the lists in them.
- That only a qualified student can claim, only the worker can hand in, only an admin sets roles, and
  a history shows the right mentor. That a judge's claim gets 403 is tested too.
- Surviving crashes, retries and simultaneous requests.
- That earlier releases' data opens, with its shares, explanations and earnings as they were.

The tests include a plain model of turns, pay, rewards and drops, simulated faults, and the largest projects
on the built server. slow/most_handovers.sh takes those through all 200 handovers.
