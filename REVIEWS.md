# Reviews

## 2027-01-08, of 8e48a14

**No bug found.** All of this was tried on the built server:

- 1,000 random projects, 100 at a time, against a separate model written from NOTES.md. They took about
  9,500 handovers, with corrections, reopenings, rewards, withdrawals and drops. Statuses, refusals,
  histories, winners, shares and earnings all agreed.
- A stranger and a student who didn't work on the project, on each of a project's routes and the
  mentors' routes. Odd numbers, queries, JSON, and Arabic names.
- Simultaneous drops, handovers and endings. The same `Idempotency-Key` at once, on another project,
  after a restart and after a new password.
- A kill during 3,000 acceptances, which were then retried: none was lost or paid twice. A restart
  across claim windows. A second server on the same data and a data file cut short were both refused.
- 20,000 projects, 300 claimants on one, and slow/most_handovers.sh, whose slowest request took 98 ms.

### For the owner to decide

README.md or NOTES.md names each of these, so none counts as a bug, but each could hurt someone. Each
was seen on the server. The fee is 1000.

1. **A dropped check still pays if it was earned, though the ticket says that it "counts for nothing".**
   With weights 3, 1, 4, Amal passes [3], check 3 is dropped, and Bilal passes [1, 2]. Each gets 500,
   where the ticket gives Bilal 1000. This is NOTES.md's first open question.
2. **A drop makes a mistake permanent, without warning.** With the same weights, Amal is wrongly
   recorded as passing [1, 3], and check 3 is dropped. Correcting her handover to [] gets 200, but she
   keeps check 3, and takes 500 from Bilal, who passes the rest. This is the second open question.
3. **A mentor's mistake can't be mended once the next turn begins,** which a timer decides. With weights
   9, 1, Amal's pass of check 1 is left out, and Bilal is given the project. The correction gets 409
   `final`. He hands over [1, 2] and gets 1000, and she gets 0.
4. **Earned work can go unpaid.** A cancellation pays nobody, even if the project is complete or a
   reward was won. And if Amal's only check is dropped, or broken by the next student, acceptance gets
   409 `nothing_passes` until someone makes a check pass.
5. **A little work can take the whole fee.** With weights 1, 99, Amal passes [1], and accepting [1] pays
   her 1000. It needs no waiver, and can't be undone.
6. **Two students can earn by breaking and repairing.** Bilal breaks check 1, a mentor offers 500 on
   it, and Dana repairs it and wins. Bilal's share doesn't fall.
7. **One low earner can hold every project.** A new account with the skills claimed five at once and
   was given them all, ahead of a student who had earned 1333. A second account starts at 0 too, and
   "аmal", with a Cyrillic first letter, can join beside "amal".
8. **A correction can undo what a student claimed for.** Dana claims while 500 is on offer, a correction
   closes the reward, and she's given the turn with nothing on offer. A correction that completes the
   project by mistake drops her claim, and undoing it doesn't bring that back.
9. **A mentor who posted a project can work on it.** Mona sets its fee and weights, is made a student,
   claims it and is given it.
10. **An admin can't be demoted,** by another admin or by themselves (403 `outranked`), so one who
    leaves the school can still record and accept projects.
