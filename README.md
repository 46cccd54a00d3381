# Fair Pay for Unfinished Work

An HTTP service for a school's freelance job pool. A mentor posts a project with a fee and weighted
checks. Qualified students claim it, and when the claim window ends the lowest earner gets it. At each
handover a mentor records which checks pass, and the project is open to claims again. A finished
project can be reopened for repair. At acceptance the fee is divided by weight, and **each check pays
the first student who made it pass**, even if it was broken later and waived. NOTES.md has the finer
rules.

A repair earns no part of the fee, so a mentor may offer a reward for one, which the school pays on top
at acceptance. A student can't win it if they've broken any check of the project, or had a turn before
that check was sent back. **The service can't tell whether two students act together,** with one
breaking a check and the other repairing it. The mentor has to weigh that before offering.

If the client gives up a feature, a mentor may drop its check, and the project is complete without it.
**A check that was already earned still pays its earner,** and its result can't be corrected afterwards.

## Running it

    stet build
    ADMIN_NAME=head ADMIN_PASSWORD='a long password' tmp/main

It listens on 127.0.0.1:8080 and keeps its data in data/. `HOST`, `PORT` and `DATA` change those. In
another shell, this takes a project from Amal to Bilal, and prints their shares of 750 and 250:

```sh
call() { curl -sS -X "$2" "127.0.0.1:8080$3" ${1:+-H "Authorization: Bearer $1"} ${4:+--json "$4"}; echo; }
field() { python3 -c "import json, sys; print(json.load(sys.stdin)['$1'])"; }

mentor=$(call "" POST /login '{"name": "head", "password": "a long password"}' | field token)
project=/projects/$(call $mentor POST /projects '{"title": "Shop", "fee": 1000, "skills": ["web"],
  "checks": [{"name": "Catalog", "weight": 3}, {"name": "Cart", "weight": 1}],
  "claim_window_seconds": 1}' | field id)

turn() {
  token=$(call "" POST /join '{"name": "'$1'", "password": "another password"}' | field token)
  id=$(call $token GET /me | field id)
  call $mentor PUT /members/$id/skills '{"skills": ["web"]}'
  call $token PUT $project/claim
  sleep 3
  call $mentor POST $project/handovers '{"student": "'$id'", "passing": '$2'}'
}

turn amal '[1]'
turn bilal '[1,2]'
call $mentor POST $project/acceptance '{"passing": [1, 2]}'
call $mentor GET $project/shares
```

## Routes

Bodies are JSON, and `?` marks an optional field. Checks are numbered from 1. An error has an `error`
code and a `message`. A write to a project is safe to retry under the same `Idempotency-Key` header
for 30 days, which is also how long a token lasts. Send a new key with each new write.
Lists take `limit`, and `from`, which is the previous page's `next`.

| Route | Who | Body, or what it does |
|-|-|-|
| `POST /join`, `POST /login` | anyone | `name`, `password`. Returns a bearer `token` |
| `POST /logout`, `POST /password` | members | The second takes `password`, `new_password` |
| `GET /me` | members | Your role, skills and earnings, which include rewards |
| `GET /members` | mentors | The same for everyone |
| `PUT /members/:id/role` | admins | `role`: student, mentor or admin |
| `PUT /members/:id/skills` | mentors | `skills` |
| `POST /projects` | mentors | `title`, `description?`, `fee`, `skills`, `checks`, `claim_window_seconds?` (a day by default, from the first claim) |
| `GET /projects`, `GET /projects/:id` | members | The list takes `status`: open, in_progress, handed_in, complete, accepted or canceled. A check's `reward` is its open reward's amount, or null if there's none or you're a student who's barred from it. `on_offer` is their sum. Each check has `dropped` |
| `DELETE /projects/:id/checks/:number` | mentors | Drops a check for good, between turns, unless it's the last or anyone has a claim, and replies with the project. A body that names it then gets 400 `dropped_check` |
| `PUT`, `DELETE /projects/:id/claim` | students | Claims the project, or withdraws the claim |
| `POST /projects/:id/hand-in` | its worker | `note?`. Asks for a mentor to run the checks |
| `POST /projects/:id/handovers` | mentors | `student`, `passing`, `number?`, `note?`. Ends the turn, with or without a hand-in. `number` is the one that it will have in the history, from 1, and may only be left out on the student's first turn |
| `PUT /projects/:id/handovers/:number` | mentors | `passing`, `note?`. Corrects the latest, until the next turn begins or the project is reopened |
| `POST /projects/:id/reopening` | mentors | `failing`, `note?`. Makes a complete project open. Those checks stay earned, and no longer pass |
| `POST /projects/:id/rewards` | mentors | `check`, `amount`, `note?`. Offers a reward on an earned check that isn't passing, and replies with the project |
| `DELETE /projects/:id/rewards/:number` | mentors | Withdraws an open reward for later turns, unless anyone has a claim, and replies with the project |
| `GET /projects/:id/handovers` | mentors, its workers | What each turn gained, broke and repaired. `reopenings` has each one's `mentor`, `at`, `mentor_note`, `failing`, and `after`, the handover that it followed. `rewards` has each one's `number`, `check`, `amount`, `mentor`, `at`, `mentor_note`, `after`, `status` (open, won or closed) and `winner` |
| `POST /projects/:id/acceptance` | mentors | `passing`, `waived?`, `note?`. `waived` has to name each earned check that now fails, unless it was dropped |
| `POST /projects/:id/cancellation` | mentors | `note?` |
| `GET /projects/:id/shares` | mentors, its workers | Each share, with its checks and an explanation. `reward` is the student's total of rewards, apart from `amount` |
| `GET /healthz` | anyone | Whether the service is up |

## What's proved, and what isn't

The proofs take the library's store, accounts and JSON on trust, and are about calls that don't
panic. The rules are those in NOTES.md.

**Proved for every route and job,** and also checked on each change before it's saved:

- *Rule 1.* An accepted project's stored shares are whole amounts that add up exactly to its fee.
- *Rule 2.* At acceptance, each check that has ever passed counts once, for the student at whose
  handover it first passed, whatever happened later. That goes by the handovers as they were last
  corrected. Each of those students has one share, which is their weight's exact part of the fee,
  rounded. The odd units go to the largest remainders, and on a tie to the student with the
  lowest-numbered paid check.
- *Rule 3.* The shares are the same however checks were broken, repaired or left broken. That
  includes any number of extra turns, by the breaker or anyone else, that only break and repair.
  From the turn in which a student breaks a check, they win no reward on that project.
- *Rule 4.* Work only goes to a claimant who is a student, has every skill and hasn't judged the
  project, after the window, and never ahead of such a claimant who has earned less. Earnings are the
  sum of a student's shares and paid rewards in all the stored projects. Nobody claims for someone
  else, moves a window's end, or drops a qualified student's claim before the work is given out, the
  project ends or every check passes or is dropped. Only mentors post projects and record skills.
- *Rule 5.* A turn only ends with a handover in its student's name. A handover is never removed, and
  keeps its student and their note. It can't be edited once the next turn has begun or the project has
  been reopened, or by reopening, accepting or canceling. A project's terms never change, and nothing
  about it does once it has ended.
- *Rule 6.* Only a mentor who hasn't worked on a project records, corrects, reopens, accepts or
  cancels it, drops a check, or offers or withdraws a reward. Whoever does any of those, other than
  accepting or canceling, is stored as one of its judges for good, and nobody else is. No stored judge
  is given a turn.
- *Rule 9.* Acceptance stores each won reward once, in full and for its winner, and no other. Who won
  goes by the rules in NOTES.md, and the handovers as last corrected. Once the winning handover is
  final, no change alters the reward or its winner. A cancellation pays none.
- *Rule 10.* The shares follow from the fee, the weights and the handovers, and an offer or a withdrawal
  changes none of those.
- *Rule 11.* No check is dropped while anyone has a claim or a turn, or once the project has ended.
- *Rule 12.* A dropped check stays dropped, at least one check is left, and no check's number, name or
  weight changes.
- Neither a drop nor anything after it changes who earned that check, or its results at earlier
  handovers. Later turns don't pass or break it.
- A reward is only offered between turns, on an earned check that isn't passing. It's never removed or
  repriced, and is only withdrawn between turns, while it's open and nobody has a claim.

**Proved of today's routes:**

- An acceptance is refused unless the mentor's request passes or waives every earned check that isn't
  dropped, and passes at least one. A cancellation needs no waiver, and pays nobody.
- A project takes a valid claim, handover, reopening or acceptance, and the last three record the
  checks that the mentor sent. That the right callers get that far, and that the step is saved, are
  only tested.
- A project takes a drop just if it's valid, and is then complete if every other check passes or is
  dropped. No handover, correction, reopening, offer or acceptance is taken that names a dropped check.
  The refusals' codes and order, and that a handover or correction completes a project, are only tested.
- A project takes a valid offer, with the check and amount that the mentor sent, or a valid withdrawal
  of a reward. It refuses an offer on a check that has an open reward. That a correction never leaves
  a check with two, the quota's size and the order of refusals are only tested.
- A check's `reward` is the amount of an open reward on it, and is null just if there's none or the
  caller is a student who's barred from it. A dropped check has none. `on_offer` and the history's
  `rewards` are only tested.
- *Rule 8.* Once a handover is recorded, one with the same student and number is refused, whatever
  turns follow. That includes one with no number.
- A statement lists each worker once, with their stored `amount`, `reward` and `weight`. `paid_for`
  has just the checks that they passed first and that are stored as passing, waived or dropped, and
  `lost` the rest. `broke` and `repaired` have just those of their turns. The `explanation` is only
  tested.
- A history has every handover, with just the checks that it `gained`, left `broken` and `repaired`.
  A check that a reopening listed counts as failing when the next turn began. The history's list of
  `reopenings` is only tested.
- `earned` in `GET /me` is the sum of the caller's stored shares and paid rewards.
- The function that picks a worker breaks a tie by fewer projects in hand, and then by the earlier
  claim. Counting those projects, and that the job goes by that tie-break, are only tested.
- *Rule 7.* If a student didn't work on a project, then who did, who else has claimed it, what it paid
  anyone and whether anyone won a reward make no difference to their replies or refusals. Its fee, the
  results of its handovers and reopenings, the rewards that were offered and withdrawn, the checks that
  were dropped, the number of claims and whether they judged it themselves may.
  That covers `GET /me`, a project, its handovers and
  shares, a claim, its withdrawal, a hand-in, and each row of `GET /projects`. Who is given work depends
  on the order of the claimants' earnings, and not on the amounts. These proofs, in src/privacy.stet,
  are of the functions that make those replies. They trust each handler to pass the real caller and add
  nothing, and say nothing of timing.

**Only tested:**

- Rule 7 for the whole server, including the order and paging of lists, and that students are kept
  from the mentors' routes. The server is run in two worlds that differ in one student's earnings,
  and another student has to be sent the same bytes by every route.
- That a window's end is acted on, that a valid withdrawal of a claim, hand-in, correction or
  cancellation is carried out, the other fields of replies, and the order of the lists in them.
- That only a qualified student can claim, only the worker can hand in, only an admin sets roles, and
  a history shows the right mentor. That a judge's claim gets 403 is tested too.
- Surviving crashes, retries and simultaneous requests.
- That earlier releases' data opens, with its shares, explanations and earnings as they were.

The tests include a plain model of turns, pay, rewards and drops, simulated faults, and the largest projects
on the built server. slow/most_handovers.sh takes those through all 200 handovers.
