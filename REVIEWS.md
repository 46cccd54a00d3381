# Reviews

## 2027-01-08, of 8e48a14

**No bug found.** All of this was tried on the built server:

- 1,000 random projects, 100 at a time, against a separate model written from NOTES.md. They took about
  9,500 handovers, with corrections, reopenings, rewards, withdrawals and drops. Statuses, refusals,
  histories, winners, shares and earnings all agreed.
- A stranger and a student who didn't work on the project, on each of a project's routes and the
  mentors' routes. Odd numbers, queries, JSON, and Arabic names.
- Simultaneous drops, handovers and endings. The same `Idempotency-Key` at once, on another project,
  after a restart and after a new password.
- A kill during 3,000 acceptances, which were then retried: none was lost or paid twice. A restart
  across claim windows. A second server on the same data and a data file cut short were both refused.
- 20,000 projects, 300 claimants on one, and slow/most_handovers.sh, whose slowest request took 98 ms.

### For the owner to decide

README.md or NOTES.md names each of these, so none counts as a bug, but each could hurt someone. Each
was seen on the server. The fee is 1000.

1. **A dropped check still pays if it was earned, though the ticket says that it "counts for nothing".**
   With weights 3, 1, 4, Amal passes [3], check 3 is dropped, and Bilal passes [1, 2]. Each gets 500,
   where the ticket gives Bilal 1000. This is NOTES.md's first open question.
2. **A drop makes a mistake permanent, without warning.** With the same weights, Amal is wrongly
   recorded as passing [1, 3], and check 3 is dropped. Correcting her handover to [] gets 200, but she
   keeps check 3, and takes 500 from Bilal, who passes the rest. This is the second open question.
3. **A mentor's mistake can't be mended once the next turn begins,** which a timer decides. With weights
   9, 1, Amal's pass of check 1 is left out, and Bilal is given the project. The correction gets 409
   `final`. He hands over [1, 2] and gets 1000, and she gets 0.
4. **Earned work can go unpaid.** A cancellation pays nobody, even if the project is complete or a
   reward was won. And if Amal's only check is dropped, or broken by the next student, acceptance gets
   409 `nothing_passes` until someone makes a check pass.
5. **A little work can take the whole fee.** With weights 1, 99, Amal passes [1], and accepting [1] pays
   her 1000. It needs no waiver, and can't be undone.
6. **Two students can earn by breaking and repairing.** Bilal breaks check 1, a mentor offers 500 on
   it, and Dana repairs it and wins. Bilal's share doesn't fall.
7. **One low earner can hold every project.** A new account with the skills claimed five at once and
   was given them all, ahead of a student who had earned 1333. A second account starts at 0 too, and
   "аmal", with a Cyrillic first letter, can join beside "amal".
8. **A correction can undo what a student claimed for.** Dana claims while 500 is on offer, a correction
   closes the reward, and she's given the turn with nothing on offer. A correction that completes the
   project by mistake drops her claim, and undoing it doesn't bring that back.
9. **A mentor who posted a project can work on it.** Mona sets its fee and weights, is made a student,
   claims it and is given it.
10. **An admin can't be demoted,** by another admin or by themselves (403 `outranked`), so one who
    leaves the school can still record and accept projects.

## 2027-01-08, a second review, of 9c1bc76

**No bug found.** This looked where the first review didn't, again on the built server:

- Upgrades. The three earlier releases were built and given random work, which was left at every stage.
  Their data was taken through each release in turn, and from the first and second straight to today's,
  whose first starts were killed. Over 640 projects, every old field of every reply stayed the same, old
  tokens worked, and 8,215 retries under old keys got their first replies. The projects that were then
  accepted paid what a separate model did. An older release refused the upgraded data.
- The data folder: copied while in use, reached through a link, replaced or removed while in use (503),
  unable to grow (507), and with a file missing or one of its bits flipped. The server either
  refused, or had every project that it had confirmed.
- Accounts: variants of a name, a role sent to `/join`, a logout across a kill, a new password, a demoted
  mentor's retry, and `ADMIN_NAME` set to a student's name. Wrong passwords were slowed to 30 s each.
- Ties: 90 windows that ended while the server was down gave three equal claimants 30 projects each.
- Paging, with projects that the caller can't see, and README.md's example.
- A page of 200 projects, each with 200 checks, 200 handovers and 100 open rewards. It took 173 ms for
  their worker, where the library allows a request 250 ms of CPU.

A change of the machine's clock wasn't tried.

### More for the owner to decide

An owner could have wanted each of these, so none counts as a bug. Each was seen on the server. The fee
is 1000, and the weights are 1, 1 unless they're given. No document mentions 11 or 15.

11. **An accepted project's checks can contradict its statement.** Amal hands over [1, 2], and it's
    accepted with [1] passing and [2] waived. `GET /projects/:id` shows check 2 as `passing` for good,
    while the statement's `passing` is [1]. A check that's reopened, and then accepted as passing, is
    shown as not passing. The pay is right in both.
12. **A correction that's used in place of a reopening takes away pay, without warning.** Amal completes
    the project, and the client finds check 2 failing. A mentor corrects her handover to [1], and Bilal
    hands over [1, 2]. Each gets 500, where a reopening would have left her 1000.
13. **A reopening that arrives again without its key is taken, and can't be undone.** Check 2 is
    reopened, Bilal repairs it, and the same request comes again. The finished project is open, his
    handover is final, and he's barred from a reward on check 2. A handover has `number` against this.
14. **A forgotten password wipes a student's record.** They have to join again, and once a mentor records
    their skills, they've earned 0 and are barred from nothing. Bilal broke check 1, repaired it from a
    second account, and won its reward of 500.
15. **A second hand-in erases the first one's note.** Amal hands in with "branch x", and then with `{}`.
    Her handover's `student_note` is empty. A hand-in that arrives late, without its key, also marks her
    next turn as `handed_in`.
16. **A student who vanishes holds a project until a mentor notices.** A turn has no time limit, others'
    claims get 409 `not_open`, and neither the project nor its history says when the turn began.
17. **A break of a check that nobody wants still bars its student.** With weights 1, 1, 1, Bilal breaks
    check 3, which is then dropped. Dana breaks check 1, and he's barred from the 50 that's offered on it.
