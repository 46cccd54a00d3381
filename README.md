# Fair Pay for Unfinished Work

An HTTP service for a school's freelance job pool. A mentor posts a project with a fee and weighted
checks. Qualified students claim it, and when the claim window ends the lowest earner gets it. At
each handover a mentor records which checks pass, and the project is open to claims again. At
acceptance the fee is divided by weight, and **each passing check pays the first student who made it
pass**. NOTES.md has the open questions and the finer rules.

## Running it

    stet build
    ADMIN_NAME=head ADMIN_PASSWORD='a long password' tmp/main

It listens on 127.0.0.1:8080 and keeps its data in data/. `HOST`, `PORT` and `DATA` change those. In
another shell, this takes a project from Amal to Bilal, and prints their shares of 750 and 250:

```sh
call() { curl -sS -X "$2" "127.0.0.1:8080$3" ${1:+-H "Authorization: Bearer $1"} ${4:+--json "$4"}; echo; }
field() { python3 -c "import json, sys; print(json.load(sys.stdin)['$1'])"; }

mentor=$(call "" POST /login '{"name": "head", "password": "a long password"}' | field token)
project=/projects/$(call $mentor POST /projects '{"title": "Shop", "fee": 1000, "skills": ["web"],
  "checks": [{"name": "Catalog", "weight": 3}, {"name": "Cart", "weight": 1}],
  "claim_window_seconds": 1}' | field id)

turn() {
  token=$(call "" POST /join '{"name": "'$1'", "password": "another password"}' | field token)
  id=$(call $token GET /me | field id)
  call $mentor PUT /members/$id/skills '{"skills": ["web"]}'
  call $token PUT $project/claim
  sleep 3
  call $mentor POST $project/handovers '{"student": "'$id'", "passing": '$2'}'
}

turn amal '[1]'
turn bilal '[1,2]'
call $mentor POST $project/acceptance '{"passing": [1, 2]}'
call $mentor GET $project/shares
```

## Routes

Bodies are JSON, and `?` marks an optional field. Checks are numbered from 1. An error has an `error`
code and a `message`. A write to a project is safe to retry under the same `Idempotency-Key` header.
Lists take `limit`, and `from`, which is the previous page's `next`.

| Route | Who | Body, or what it does |
|-|-|-|
| `POST /join`, `POST /login` | anyone | `name`, `password`. Returns a bearer `token` |
| `POST /logout`, `POST /password` | members | The second takes `password`, `new_password` |
| `GET /me` | members | Your role, skills and earnings |
| `GET /members` | mentors | The same for everyone |
| `PUT /members/:id/role` | admins | `role`: student, mentor or admin |
| `PUT /members/:id/skills` | mentors | `skills` |
| `POST /projects` | mentors | `title`, `description?`, `fee`, `skills`, `checks`, `claim_window_seconds?` (a day by default, from the first claim) |
| `GET /projects`, `GET /projects/:id` | members | The list takes `status`: open, in_progress, handed_in, complete, accepted or canceled |
| `PUT`, `DELETE /projects/:id/claim` | students | Claims the project, or withdraws the claim |
| `POST /projects/:id/hand-in` | its worker | `note?`. Asks for a mentor to run the checks |
| `POST /projects/:id/handovers` | mentors | `student`, `passing`, `note?`. Ends the turn, with or without a hand-in |
| `PUT /projects/:id/handovers/:number` | mentors | `passing`, `note?`. Corrects the latest, until the next turn begins |
| `GET /projects/:id/handovers` | mentors, its workers | What each turn gained, broke and repaired |
| `POST /projects/:id/acceptance` | mentors | `passing`, `waived?`, `note?`. `waived` has to name each earned check that now fails |
| `POST /projects/:id/cancellation` | mentors | `note?` |
| `GET /projects/:id/shares` | mentors, its workers | Each share, with its checks and an explanation |
| `GET /healthz` | anyone | Whether the service is up |

## What's proved, and what isn't

**Proved,** for every route and job, taking the library's store on trust:

- An accepted project's stored shares are whole amounts that add up exactly to its fee.
- Each check that passes at acceptance counts once, for the student at whose handover it first
  passed, whatever happened later. Each of those students has one share, which is their weight's
  exact part of the fee, rounded up or down.
- With the same turns and the same checks accepted, the shares are the same however checks were
  broken and repaired along the way.
- A turn only ends with a handover in its student's name. A handover is never removed or given to
  someone else, and can't be edited once the next turn has begun.
- A project's terms never change, and nothing about it does once it's accepted or canceled.
- Only a mentor who hasn't worked on a project records, corrects, accepts or cancels it.

**Checked at run time, on every change:** work only goes to a qualified claimant, after the window,
and never ahead of a qualified claimant who has earned less. Only mentors post projects and record
skills.

**Only tested:** adding up a student's earnings and matching their skills, which that check relies
on; who wins a tie, for work or for an odd unit; that requests are carried out and replies show what's
stored, including the explanations; who may see what; and surviving crashes and retries. The tests
include a plain model of turns and pay, simulated faults, and the largest project on the built
server. slow/most_handovers.sh takes that project through all 200 handovers.
