#!/usr/bin/env python3
"""Takes the largest projects through the built server, and kills the server before reading their pay.

Each turn waits out a claim window of a second, so this takes three unless it's given a number.
"""
import json
import os
import subprocess
import sys
import time
import urllib.error
import urllib.request

TURNS = int(sys.argv[1]) if len(sys.argv) > 1 else 3
FEE, REWARD, CHECKS, MAX_HANDOVERS = 10**12, 10**12, 200, 200
PASSWORD = "a long password"
slowest = (0, "")


def start():
    env = dict(os.environ, ADMIN_NAME="head", ADMIN_PASSWORD=PASSWORD)
    server = subprocess.Popen([os.environ["PROGRAM"]], env=env, stdout=subprocess.PIPE)
    assert server.stdout.readline(), "the server didn't start"
    return server


def call(who, method, path, body=None):
    global slowest
    headers = {"content-type": "application/json"}
    if who:
        headers["authorization"] = "Bearer " + who["token"]
    data = None if body is None else json.dumps(body).encode()
    request = urllib.request.Request(os.environ["URL"].rstrip("/") + path, data, headers, method=method)
    began = time.monotonic()
    with urllib.request.urlopen(request, timeout=60) as reply:
        answer = json.load(reply)
    if who:
        slowest = max(slowest, (time.monotonic() - began, f"{method} {path}"))
    return answer


def text(size):
    return "\x01" * size  # JSON takes six bytes for each of these.


def end_turn(head, student, project, number, passing):
    deadline = time.monotonic() + 60
    while call(student, "GET", project)["status"] == "open":
        assert time.monotonic() < deadline, "the work wasn't given out"
        time.sleep(0.2)
    call(student, "POST", project + "/hand-in", {"note": text(2000)})
    call(student, "POST", project + "/hand-in", {})
    handover = {"student": student["id"], "number": number, "passing": passing, "note": text(2000)}
    call(head, "POST", project + "/handovers", handover)


def offer(head, project, check):
    return call(head, "POST", project + "/rewards", {"check": check, "amount": REWARD, "note": text(2000)})


server = start()
try:
    head = call(None, "POST", "/login", {"name": "head", "password": PASSWORD})
    skills = [f"{n:03}" + text(57) for n in range(100)]
    terms = {
        "title": text(200),
        "description": text(10_000),
        "fee": FEE,
        "skills": skills[-20:],
        "checks": [{"name": text(200), "weight": 10**6}] * CHECKS,
        "claim_window_seconds": 1,
    }
    corrected, trimmed, project, sent_back, funded = [
        "/projects/" + call(head, "POST", "/projects", terms)["id"] for _ in range(5)
    ]
    every_check = list(range(1, CHECKS + 1))
    failing, passing = every_check[:CHECKS // 2], every_check[CHECKS // 2:]

    students = []
    for turn in range(1, TURNS + 1):
        student = call(None, "POST", "/join", {"name": f"student{turn}", "password": PASSWORD})
        call(head, "PUT", f"/members/{student['id']}/skills", {"skills": skills})
        students.append(student)
        for each in [project, sent_back, funded, trimmed, corrected]:
            call(student, "PUT", each + "/claim")

        # Each student gains one check, breaks the one before it, and repairs the one before that.
        end_turn(head, student, project, turn, [n for n in range(1, turn + 1) if n != turn - 1])

        # Each also finishes the second project, which is corrected and sent back with a reward for the next.
        end_turn(head, student, sent_back, turn, every_check)
        call(head, "PUT", f"{sent_back}/handovers/{turn}", {"passing": every_check, "note": text(2000)})
        call(head, "POST", sent_back + "/reopening", {"number": turn, "failing": every_check, "note": text(2000)})
        offer(head, sent_back, turn)

        # The third takes all 200 offers at once, and half stay open until its last turn. Those are the
        # slowest to follow.
        end_turn(head, student, funded, turn, every_check if turn in [1, TURNS] else passing)
        if turn == 1:
            call(head, "POST", funded + "/reopening", {"failing": failing})
            for check in failing:
                offer(head, funded, check)
                call(head, "DELETE", f"{funded}/rewards/{2 * check - 1}")
                offer(head, funded, check)
        elif turn < TURNS:
            assert call(student, "GET", "/projects")["projects"][0]["on_offer"] == len(failing) * REWARD
            assert call(students[0], "GET", funded)["on_offer"] == 0

        # The fourth has every check but one sent back, given a reward and dropped after its first turn.
        end_turn(head, student, trimmed, turn, every_check if turn == 1 else [])
        if turn == 1:
            for check in every_check[1:]:
                call(head, "POST", trimmed + "/reopening", {"number": check - 1, "failing": [check], "note": text(2000)})
                offer(head, trimmed, check)
                assert call(head, "DELETE", f"{trimmed}/checks/{check}")["status"] == "complete"
            call(head, "POST", trimmed + "/reopening", {"number": CHECKS, "failing": [1]})
            offer(head, trimmed, 1)
        else:
            call(head, "PUT", f"{trimmed}/handovers/{turn}", {"passing": [1] if turn == TURNS else []})

        end_turn(head, student, corrected, turn, [])

    # The fifth has every check but one dropped, and then its last turn is found to have passed them all.
    for check in every_check[1:]:
        call(head, "DELETE", f"{corrected}/checks/{check}")
    call(head, "PUT", f"{corrected}/handovers/{TURNS}", {"passing": every_check, "note": text(2000)})

    # The last check of the second project is dropped when it's at its largest.
    call(head, "DELETE", f"{sent_back}/checks/{CHECKS}")

    if TURNS == MAX_HANDOVERS:
        try:
            call(students[0], "PUT", project + "/claim")
            sys.exit("a turn was allowed past the quota")
        except urllib.error.HTTPError as refusal:
            assert json.load(refusal)["error"] == "too_many_handovers"

    call(head, "POST", project + "/acceptance", {"passing": list(range(1, TURNS + 1))})
    call(head, "POST", sent_back + "/acceptance", {"passing": [1], "waived": every_check[1:-1]})
    call(head, "POST", trimmed + "/acceptance", {"passing": [1]})
    call(head, "POST", funded + "/acceptance", {"passing": every_check})
    call(head, "POST", corrected + "/acceptance", {"passing": [], "waived": [1]})
    server.kill()
    server.wait()
    server = start()

    expected = [FEE // TURNS + (turn < FEE % TURNS) for turn in range(TURNS)]
    assert [share["amount"] for share in call(head, "GET", project + "/shares")["shares"]] == expected
    assert call(head, "GET", sent_back + "/shares")["shares"][0]["paid_for"] == every_check
    assert len(call(head, "GET", sent_back + "/handovers")["reopenings"]) == TURNS
    assert call(head, "GET", funded + "/shares")["shares"][-1]["reward"] == len(failing) * REWARD
    statuses = [reward["status"] for reward in call(head, "GET", funded + "/handovers")["rewards"]]
    assert statuses == ["closed", "won"] * len(failing)
    assert call(head, "GET", trimmed + "/shares")["shares"][0]["paid_for"] == every_check
    assert len(call(head, "GET", trimmed + "/handovers")["reopenings"]) == CHECKS
    assert call(head, "GET", corrected + "/shares")["shares"][-1]["paid_for"] == every_check
    assert call(head, "GET", corrected + "/handovers")["handovers"][-1]["student_note"] == text(2000)
    assert not any(check["passing"] for check in call(head, "GET", corrected)["checks"])
    expected = [expected[0] + 3 * FEE] + [share + REWARD for share in expected[1:]]
    expected[-1] += (len(failing) + 1) * REWARD + FEE
    assert [call(student, "GET", "/me")["earned"] for student in students] == expected
    assert len(call(head, "GET", project + "/handovers")["handovers"]) == TURNS
    assert call(head, "GET", "/members?limit=200")["members"][1]["earned"] == expected[0]
    assert call(head, "GET", "/projects")["projects"][0]["status"] == "accepted"
    print(f"slowest request: {slowest[0] * 1000:.0f} ms, {slowest[1]}")
finally:
    server.kill()
    server.wait()
