#!/usr/bin/env python3
"""Takes the largest projects through the built server, and kills the server before reading their pay.

Each class below is the story of one project. Each turn waits out a claim window of a second, so the
projects take their turns side by side, and there are three turns unless this is given a number.
"""
import sys

from harness import call, earnings, enroll, log_in, post_project, serving, timings, wait_for_window


def text(size):
    return "\x01" * size  # JSON takes six bytes for each of these.


TURNS = int(sys.argv[1]) if len(sys.argv) > 1 else 3
FEE, REWARD, CHECKS, MAX_HANDOVERS = 10**12, 10**12, 200, 200
EVERY_CHECK = list(range(1, CHECKS + 1))
NOTE = text(2000)
SKILLS = [f"{n:03}" + text(57) for n in range(100)]
TERMS = {
    "title": text(200),
    "description": text(10_000),
    "fee": FEE,
    "skills": SKILLS[-20:],
    "checks": [{"name": text(200), "weight": 10**6}] * CHECKS,
    "claim_window_seconds": 1,
}


class Project:
    """A story has `play` for each turn, `finish` to accept it, `check` for after the kill, and `pay`,
    which is what it owes the student who took that turn. Turns count from 1, and each has a new student.
    """

    def __init__(self, head, students):
        self.head, self.students = head, students
        self.path = post_project(head, TERMS)

    def call(self, method, path, body=None):
        return call(self.head, method, self.path + path, body)

    def end_turn(self, turn, passing):
        student = self.students[turn - 1]
        wait_for_window(student, self.path)
        call(student, "POST", self.path + "/hand-in", {"note": NOTE})
        call(student, "POST", self.path + "/hand-in", {})
        self.call("POST", "/handovers", {"student": student["id"], "number": turn, "passing": passing, "note": NOTE})

    def offer(self, check):
        self.call("POST", "/rewards", {"check": check, "amount": REWARD, "note": NOTE})

    def shares(self):
        return self.call("GET", "/shares")["shares"]

    def history(self):
        return self.call("GET", "/handovers")


class ManyEarners(Project):
    """Each student gains one check, breaks the one before it, and repairs the one before that."""

    def play(self, turn):
        self.end_turn(turn, [n for n in range(1, turn + 1) if n != turn - 1])

    def finish(self):
        if TURNS == MAX_HANDOVERS:
            assert call(self.students[0], "PUT", self.path + "/claim", status=409)["error"] == "too_many_handovers"
        self.call("POST", "/acceptance", {"passing": EVERY_CHECK[:TURNS]})

    def check(self):
        assert [share["amount"] for share in self.shares()] == [self.pay(turn) for turn in range(1, TURNS + 1)]
        assert len(self.history()["handovers"]) == TURNS

    def pay(self, turn):
        return FEE // TURNS + (1 if turn <= FEE % TURNS else 0)


class AlwaysSentBack(Project):
    """Each student finishes it, and it's corrected and sent back with a reward for the next."""

    def play(self, turn):
        self.end_turn(turn, EVERY_CHECK)
        self.call("PUT", f"/handovers/{turn}", {"passing": EVERY_CHECK, "note": NOTE})
        self.call("POST", "/reopening", {"number": turn, "failing": EVERY_CHECK, "note": NOTE})
        self.offer(turn)

    def finish(self):
        self.call("DELETE", f"/checks/{CHECKS}")  # This drop comes when the project is at its largest.
        self.call("POST", "/acceptance", {"passing": [1], "waived": EVERY_CHECK[1:-1]})

    def check(self):
        assert self.shares()[0]["paid_for"] == EVERY_CHECK
        assert len(self.history()["reopenings"]) == TURNS

    def pay(self, turn):
        return FEE if turn == 1 else REWARD


class DroppedEarly(Project):
    """After the first turn, every check but one is sent back, given a reward and dropped. The last turn is
    corrected to win a reward on the one that's left.
    """

    def play(self, turn):
        self.end_turn(turn, EVERY_CHECK if turn == 1 else [])
        if turn == 1:
            for check in EVERY_CHECK[1:]:
                self.call("POST", "/reopening", {"number": check - 1, "failing": [check], "note": NOTE})
                self.offer(check)
                assert self.call("DELETE", f"/checks/{check}")["status"] == "complete"
            self.call("POST", "/reopening", {"number": CHECKS, "failing": [1]})
            self.offer(1)
        else:
            self.call("PUT", f"/handovers/{turn}", {"passing": [1] if turn == TURNS else []})

    def finish(self):
        self.call("POST", "/acceptance", {"passing": [1]})

    def check(self):
        assert self.shares()[0]["paid_for"] == EVERY_CHECK
        assert len(self.history()["reopenings"]) == CHECKS

    def pay(self, turn):
        return {1: FEE, TURNS: REWARD}.get(turn, 0)


class CorrectedAfterDrops(Project):
    """Nothing passes. Every check but one is dropped, and then the last turn is found to have passed them all."""

    def play(self, turn):
        self.end_turn(turn, [])

    def finish(self):
        for check in EVERY_CHECK[1:]:
            self.call("DELETE", f"/checks/{check}")
        self.call("PUT", f"/handovers/{TURNS}", {"passing": EVERY_CHECK, "note": NOTE})
        self.call("POST", "/acceptance", {"passing": [], "waived": [1]})

    def check(self):
        assert self.shares()[-1]["paid_for"] == EVERY_CHECK
        assert self.history()["handovers"][-1]["student_note"] == NOTE
        assert not any(check["passing"] for check in self.call("GET", "")["checks"])

    def pay(self, turn):
        return FEE if turn == TURNS else 0


class ManyRewards(Project):
    """It takes all 200 offers at once, and half stay open until its last turn. Those are the slowest to follow."""

    FAILING, PASSING = EVERY_CHECK[:CHECKS // 2], EVERY_CHECK[CHECKS // 2:]
    ON_OFFER = len(FAILING) * REWARD

    def play(self, turn):
        self.end_turn(turn, EVERY_CHECK if turn in [1, TURNS] else self.PASSING)
        if turn == 1:
            self.call("POST", "/reopening", {"failing": self.FAILING})
            for check in self.FAILING:
                self.offer(check)
                self.call("DELETE", f"/rewards/{2 * check - 1}")
                self.offer(check)
        elif turn < TURNS:
            assert self.listed_for(self.students[turn - 1])["on_offer"] == self.ON_OFFER
            assert call(self.students[0], "GET", self.path)["on_offer"] == 0

    def finish(self):
        self.call("POST", "/acceptance", {"passing": EVERY_CHECK})

    def check(self):
        assert self.shares()[-1]["reward"] == self.ON_OFFER
        assert [reward["status"] for reward in self.history()["rewards"]] == ["closed", "won"] * len(self.FAILING)
        assert self.listed_for(self.head)["status"] == "accepted"

    def pay(self, turn):
        return {1: FEE, TURNS: self.ON_OFFER}.get(turn, 0)

    def listed_for(self, member):
        return call(member, "GET", "/projects")["projects"][0]  # This project is posted last, so it's listed first.


with serving(then_kill=True):
    head, students = log_in("head"), []
    stories = [ManyEarners, AlwaysSentBack, DroppedEarly, CorrectedAfterDrops, ManyRewards]
    projects = [story(head, students) for story in stories]
    for turn in range(1, TURNS + 1):
        students.append(enroll(head, f"student{turn}", SKILLS))
        for project in projects:
            call(students[-1], "PUT", project.path + "/claim")
        for project in projects:
            project.play(turn)
    for project in projects:
        project.finish()

with serving():
    for project in projects:
        project.check()
    owed = [sum(project.pay(turn) for project in projects) for turn in range(1, TURNS + 1)]
    assert earnings(*students) == owed
    assert call(head, "GET", "/members?limit=200")["members"][1]["earned"] == owed[0]

seconds, request = max(timings)
print(f"slowest request: {seconds * 1000:.0f} ms, {request}")
