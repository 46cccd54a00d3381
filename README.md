# Fair Pay for Unfinished Work

This HTTP service runs a coding school's pool of paid projects. A move or a lost connection can
interrupt any student, so a project may pass through several hands. The service records what each
student got working, divides the client's fee accordingly, and explains each share.

## How it works

1. A mentor posts a project with a fee, the skills that it needs and a list of **checks**. A check is
   something that the client wants to work, and it has a weight.
2. Students who have those skills **claim** the project. The first claim opens a window in which others
   may claim too. When it ends, the project goes to the claimant who has been paid least so far.
3. That student's time on the project is a **turn**. They may **hand in** the work to ask for a mentor.
   The turn ends with a **handover**, in which a mentor records which checks pass. If some still fail,
   the project is open to claims again, and otherwise it's **complete**.
4. The first student to make a check pass has **earned** it. It stays theirs if they leave, and even if
   someone else breaks it and repairs it.
5. A mentor **accepts** the project, which needn't be complete. The whole fee is divided by the weights
   of the checks that were earned, and each student's part is their **share**.

## Try it

You need Stet, curl and Python 3. Build the server, and start it with its first admin, who can do all
that a mentor can:

```sh
stet build
ADMIN_NAME=head ADMIN_PASSWORD='a long password' tmp/main
```

It listens on 127.0.0.1:8080 and keeps its data in data/. `HOST`, `PORT` and `DATA` change those. Run
this once in another shell. It takes a project from Amal to Bilal, and its last reply shows their
shares of 750 and 250.

```sh
# call TOKEN METHOD PATH [BODY] sends a request, and field NAME picks a field from its reply.
call() { curl -sS -X "$2" "127.0.0.1:8080$3" -H "Authorization: Bearer $1" --json "$4"; echo; }
field() { python3 -c "import json, sys; print(json.load(sys.stdin)['$1'])"; }

mentor=$(call "" POST /login '{"name": "head", "password": "a long password"}' | field token)
project=/projects/$(call $mentor POST /projects '{"title": "Shop", "fee": 1000, "skills": ["web"],
  "checks": [{"name": "Catalog", "weight": 3}, {"name": "Cart", "weight": 1}],
  "claim_window_seconds": 1}' | field id)

# A student joins, claims the project and is given it. The mentor then records which checks pass.
turn() {
  token=$(call "" POST /join '{"name": "'$1'", "password": "another password"}' | field token)
  id=$(call $token GET /me | field id)
  call $mentor PUT /members/$id/skills '{"skills": ["web"]}'
  call $token PUT $project/claim
  sleep 3
  call $mentor POST $project/handovers '{"student": "'$id'", "passing": '$2'}'
}

turn amal '[1]'
turn bilal '[1,2]'
call $mentor POST $project/acceptance '{"passing": [1, 2]}'
call $mentor GET $project/shares
```

## When things don't go to plan

A mentor can take these steps between turns. NOTES.md has their finer rules.

- **Correct a mistake.** The latest handover can be corrected until the next turn begins, or the project
  is reopened or ends. It's then **final**. A correction gives the turn's whole result, so **any check
  that it leaves out counts as having failed,** even one that was dropped after that handover.
- **Reopen a complete project** if the client finds checks failing. Those checks are **sent back**. They
  stay earned, and students may claim the project to repair them.
- **Offer a reward for a repair,** since a repair earns no part of the fee. The school pays it on top at
  acceptance. A student is **barred** from winning it if they've broken any check of the project, or had
  a turn before that check was sent back. **The service can't tell whether two students act together,**
  with one breaking a check and the other repairing it, so weigh that before offering.
- **Drop a check** that the client no longer wants. The project can then be complete without it. If the
  check was already earned, it still pays its earner.
- **Waive a check** at acceptance. Each earned check that now fails has to be waived, unless it was
  dropped, and it still pays its earner.
- **Cancel the project** if the client withdraws. That pays nobody.

Anyone who has recorded or corrected a handover, reopened the project, dropped a check, or offered or
withdrawn a reward has **judged** that project. They can never work on it, even as a student.

## Routes

Bodies are JSON, and `?` marks an optional field. Checks, handovers, reopenings and rewards are each
numbered from 1. An error has an `error` code and a `message`. A list takes `limit`, and `from`, which
is the previous page's `next`.

| Route | Who | What it does | Body |
|-|-|-|-|
| `POST /join`, `POST /login` | anyone | Returns a bearer `token` | `name`, `password` |
| `POST /logout` | members | Ends the session | |
| `POST /password` | members | Changes the password | `password`, `new_password` |
| `GET /me` | members | Shows your role, skills and earnings | |
| `GET /members` | mentors | Shows the same of everyone | |
| `PUT /members/:id/role` | admins | Makes a student, mentor or admin | `role` |
| `PUT /members/:id/skills` | mentors | Records skills | `skills` |
| `POST /projects` | mentors | Posts a project | `title`, `description?`, `fee`, `skills`, `checks`, `claim_window_seconds?` |
| `GET /projects` | members | Lists projects | |
| `GET /projects/:id` | members | Shows a project and its checks | |
| `PUT`, `DELETE /projects/:id/claim` | students | Claims it, or withdraws the claim | |
| `POST /projects/:id/hand-in` | its worker | Asks for the checks to be run | `note?` |
| `POST /projects/:id/handovers` | mentors | Ends the turn, handed in or not | `student`, `passing`, `number?`, `note?` |
| `PUT /projects/:id/handovers/:number` | mentors | Corrects a handover | `passing`, `note?` |
| `GET /projects/:id/handovers` | mentors, its workers | Shows the history | |
| `POST /projects/:id/reopening` | mentors | Reopens the project | `failing`, `number?`, `note?` |
| `POST /projects/:id/rewards` | mentors | Offers a reward | `check`, `amount`, `note?` |
| `DELETE /projects/:id/rewards/:number` | mentors | Withdraws a reward | |
| `DELETE /projects/:id/checks/:number` | mentors | Drops a check | |
| `POST /projects/:id/acceptance` | mentors | Accepts the project | `passing`, `waived?`, `note?` |
| `POST /projects/:id/cancellation` | mentors | Cancels the project | `note?` |
| `GET /projects/:id/shares` | mentors, its workers | Shows the statement of shares | |
| `GET /healthz` | anyone | Says whether the service is up | |

### Replies

- A project's `status` is open, in_progress, handed_in, complete, accepted or canceled, and the list of
  projects takes one as a filter. The claim window is a day, unless the project gives another.
- Each check says whether it's `passing`, `earned` and `dropped`. Its `reward` is the amount of its open
  reward, or null if there's none or you're a student who's barred from it. `on_offer` is their sum.
- An offer, a withdrawal of a reward and a drop reply with the whole project. The other steps reply with
  its summary, as in the list.
- The history says what each turn `gained`, left `broken` and `repaired`. Each of its `reopenings` and
  `rewards` has a `number`, `mentor`, `at`, `mentor_note` and `after`, the handover that it followed. A
  reopening also has `failing`, and a reward has `check`, `amount`, `status` (open, won or closed) and
  `winner`.
- The statement has each share's `amount`, its checks and an `explanation`. A share's `reward` is that
  student's total of rewards, which isn't part of `amount`. A member's earnings include both.

### Retries

A write to a project is safe to retry under the same `Idempotency-Key` header for 30 days, which is also
how long a token lasts. Send a new key with each new write.

A handover or a reopening also gives the `number` that it will have, so that a late copy is refused. It
may only be left out of a student's first handover on a project, and of a project's first reopening.

**A hand-in that arrives in the student's next turn can't be told from a new one,** unless it's a retry
under its key. It marks that turn as `handed_in`, and any note that it has becomes that turn's.

## What's proved

The numbers are those of the rules in NOTES.md, and `stet prove` checks the proofs. They take the
library's store, accounts and JSON on trust, and are about calls that don't panic. They go by what
mentors recorded, as last corrected. They cover what this release does, so a project that an earlier one
accepted keeps the shares that it was given.

### Of every route and job

These also cover code that's added later, and each change is checked before it's saved.

- **Rule 1: the shares add up.** An accepted project's stored shares are whole amounts that add up
  exactly to its fee.
- **Rule 2: a check pays its earner.** Each check that has ever passed counts once, for the student at
  whose handover it first passed. Each of those students has one share, which is their weight's exact
  part of the fee, rounded. The odd units go to the largest remainders, and on a tie to the student with
  the lowest-numbered paid check. A drop changes no handover, and later turns don't pass or break that
  check. Once the turns that ran it are final, nothing changes who earned it.
- **Rule 3: breaking earns nothing.** The shares are the same however checks were broken, repaired or
  left broken. That includes any number of extra turns, by anyone, that only break and repair. From the
  turn in which a student breaks a check, they win no reward on that project.
- **Rule 4: lower earners are served first.** Work only goes to a claimant who is a student, has every
  skill and hasn't judged the project. It's given out after the window, and never ahead of such a
  claimant who has earned less in stored shares and paid rewards. Nobody claims for someone else or moves
  a window's end. A qualified student's claim stands until they withdraw it, the work is given out, or the
  project is complete or has ended. Only mentors post projects and record skills.
- **Rule 5: handovers aren't rewritten.** A turn only ends with a handover in its student's name. That's
  never removed, keeps its student and their note, and isn't corrected once it's final. A turn starts with
  no note, only its student replaces the note, and never with an empty one. The handover has the note that
  the turn ended with. A project's terms never change, and nothing about it does once it has ended.
- **Rule 6: judges don't work.** Only a mentor who hasn't worked on a project judges, accepts or cancels
  it. Whoever judges it is remembered for good, nobody else is taken for a judge, and no judge is given a
  turn.
- **Rule 9: a won reward is paid.** Acceptance pays each won reward once, in full and to its winner, and
  pays no other. Once the winning handover is final, only a cancellation can take the reward away. A
  reward is only offered between turns, on an earned check that isn't passing. It's never removed or
  repriced, and is only withdrawn between turns, while it's open and nobody has a claim.
- **Rule 10: rewards move no share.** The shares follow from the fee, the weights and the handovers, and
  an offer or a withdrawal changes none of those.
- **Rules 11 and 12: a drop waits, and is for good.** No check is dropped while anyone has a claim or a
  turn, or once the project has ended. A dropped check stays dropped, at least one check is left, and no
  check's number, name or weight changes.

### Of the functions behind today's routes

- **Rule 2: earned work can be paid.** Between turns, a project with an earned check can be accepted even
  if nothing passes, and that check's earner then has a share, though a tiny one can round to 0. An
  acceptance is refused unless a check was earned, and every earned check passes, is waived or was
  dropped. Nothing else divides a fee, so a cancellation pays nobody.
- **Rule 4: ties.** The function that picks a worker breaks a tie by fewer projects in hand, and then by
  the earlier claim.
- **Rule 5: mistakes can be mended.** A correction is taken just when the handover isn't final and its
  turn ran every check that's named. The handover then has just those checks, and the project is complete
  just when each of the others has been dropped. A correction that follows a drop leaves the project as it
  would be if the correction had come first.
- **Rule 7: earnings are private.** The replies to a student who didn't work on a project are the same
  whoever did, whoever else has claimed it, whatever it paid anyone and whether or not anyone won a
  reward. They may show its terms, fee and status, which checks passed at a handover or at acceptance,
  were sent back or were dropped, what rewards were offered or withdrawn, how many have claimed it, and
  whether that student judged it. This covers `GET /me`, a project, its history and statement, a claim,
  its withdrawal, a hand-in, and each row of `GET /projects`. It doesn't cover how long a reply takes.
  Who is given work depends on who has earned less, and not on how much less.
- **Rule 8: a late copy is refused.** Once a handover is recorded, one with the same student and number
  is refused, whatever turns follow, and that includes one with no number. Once a reopening is taken, one
  with the same number is refused, and one with no number counts as number 1.
- **Valid steps are taken.** A valid claim, handover, reopening, offer, withdrawal of a reward, drop or
  acceptance isn't refused. The checks that are recorded, and a reward's amount, are those that the
  mentor sent. A drop completes the project if every other check passes or is dropped.
- **These invalid steps are refused.** A handover, reopening, offer or acceptance can't name a dropped
  check, and an offer can't name a check that has an open reward.
- **A project shows its checks truly.** A check's `reward` is its open reward's amount, and is null only
  if there's none or the caller is a barred student. A dropped check has none. On an accepted project, a
  check is `passing` just when the statement's `passing` lists it.
- **A history has every handover,** with just the checks that its turn gained, broke and repaired. A
  check that was already failing, or was sent back, isn't listed as `broken` by that turn.
- **A statement lists each worker once,** with their stored `amount`, `reward` and `weight`. The checks
  that they earned are in `paid_for` if they're stored as passing, waived or dropped, and otherwise in
  `lost`. `broke` and `repaired` have just what their own turns did. `earned` in `GET /me` is the sum of
  the caller's stored shares and paid rewards.

## What's only tested

- Each route lets the right callers through, saves its step and sends its function's answer. That
  includes letting only a qualified student claim, only the worker hand in and only an admin set roles.
- Refusals have the right codes and come in the right order, and the quotas have the right sizes.
- Work is given out when a window ends. Counting projects in hand, keeping claims in order and giving out
  the work by the tie-break are only tested too.
- A handover that passes every wanted check completes the project.
- A valid hand-in, cancellation or withdrawal of a claim is carried out, and a hand-in stores its note.
- A correction never leaves a check with two open rewards.
- Replies' other fields are right, and their lists are in order. That includes `on_offer`, a share's
  `explanation`, and a history's mentors, `reopenings` and `rewards`.
- Rule 7 holds for the whole server, including the order and paging of lists. The server is run in two
  worlds that differ in one student's earnings, and another student has to be sent the same bytes.
- The service survives crashes, retries and simultaneous requests.
- Earlier releases' data opens, with its shares, explanations and earnings as they were.

`stet test --scripts` runs the tests. They include a plain model of turns, pay, rewards and drops,
simulated faults, and the largest projects on the built server. slow/most_handovers.sh takes those
projects through all 200 handovers.
