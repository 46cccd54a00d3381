#!/usr/bin/env python3
"""Opens data that earlier releases wrote, which is in a folder for each, with the built server.

Given `--write` and a folder's name, and that release in PROGRAM, this makes the data, and saves the
replies that it gave.
"""
import json
import os
import pathlib
import shutil
import subprocess
import sys
import time
import urllib.error
import urllib.request

HERE = pathlib.Path(__file__).resolve().parent
PASSWORD = "a long password"


def start():
    env = dict(os.environ, ADMIN_NAME="head", ADMIN_PASSWORD=PASSWORD, DATA="data")
    server = subprocess.Popen([os.environ["PROGRAM"]], env=env, stdout=subprocess.PIPE)
    assert server.stdout.readline(), "the server didn't start"
    return server


def call(who, method, path, body=None, status=200):
    headers = {"content-type": "application/json"}
    if who:
        headers["authorization"] = "Bearer " + who["token"]
    data = None if body is None else json.dumps(body).encode()
    request = urllib.request.Request(os.environ["URL"].rstrip("/") + path, data, headers, method=method)
    try:
        reply = urllib.request.urlopen(request, timeout=60)
    except urllib.error.HTTPError as refusal:
        reply = refusal
    answer = json.load(reply)
    assert reply.status == status, (method, path, answer)
    return answer


def enter(path, name):
    return call(None, "POST", path, {"name": name, "password": PASSWORD})


def wait_for_window(head, project):
    deadline = time.monotonic() + 60
    while call(head, "GET", project)["claims"]:
        assert time.monotonic() < deadline, "the claim window didn't end"
        time.sleep(0.2)


def with_no_rewards(statement):
    return dict(statement, shares=[dict(share, reward=0) for share in statement["shares"]])


def with_no_drops(view):
    return dict(view, checks=[dict(check, dropped=False) for check in view["checks"]])


def with_passing(view, statement):
    return dict(view, checks=[dict(check, passing=check["number"] in statement["passing"]) for check in view["checks"]])


def with_numbers(history):
    return dict(history, reopenings=[dict(each, number=at) for at, each in enumerate(history["reopenings"], 1)])


def write_first(folder):
    head = enter("/login", "head")
    amal, bilal, mona = [enter("/join", name) for name in ["amal", "bilal", "mona"]]
    for member in [amal, bilal, mona]:
        call(head, "PUT", f"/members/{member['id']}/skills", {"skills": ["web"]})
    call(head, "PUT", f"/members/{mona['id']}/role", {"role": "mentor"})

    # In each project Amal passes check 1, and Bilal breaks it and passes the others. Mona records his turn.
    projects = {}
    for title in ["accepted", "open", "claimed"]:
        checks = [{"name": "a check", "weight": weight} for weight in [8, 1, 1]]
        terms = {"title": title, "fee": 1000, "skills": ["web"], "checks": checks, "claim_window_seconds": 2}
        project = projects[title] = "/projects/" + call(head, "POST", "/projects", terms, 201)["id"]
        for mentor, student, passing in [(head, amal, [1]), (mona, bilal, [2, 3])]:
            call(student, "PUT", project + "/claim")
            wait_for_window(head, project)
            call(mentor, "POST", project + "/handovers", {"student": student["id"], "passing": passing})

    call(head, "POST", projects["accepted"] + "/acceptance", {"passing": [2, 3], "waived": [1]})
    call(head, "PUT", f"/members/{mona['id']}/role", {"role": "student"})
    replies = {"projects": projects, "statement": call(head, "GET", projects["accepted"] + "/shares")}
    (folder / "replies.json").write_text(json.dumps(replies, indent=2) + "\n")
    call(mona, "PUT", projects["claimed"] + "/claim")  # The server stops before this window ends.


def check_first(folder):
    saved = json.loads((folder / "replies.json").read_text())
    projects = saved["projects"]
    head, amal, bilal, mona = [enter("/login", name) for name in ["head", "amal", "bilal", "mona"]]

    statement = call(amal, "GET", projects["accepted"] + "/shares")
    assert statement == with_no_rewards(saved["statement"]), statement
    assert [(share["amount"], share["lost"]) for share in statement["shares"]] == [(0, [1]), (1000, [])]
    assert [call(student, "GET", "/me")["earned"] for student in [amal, bilal]] == [0, 1000]

    # Mona's waiting claim is passed over, and she's still a judge once her record is corrected.
    wait_for_window(head, projects["claimed"])
    assert call(head, "GET", projects["claimed"])["status"] == "open"
    call(head, "PUT", projects["open"] + "/handovers/2", {"passing": [2, 3]})
    assert call(mona, "PUT", projects["open"] + "/claim", status=403)["error"] == "not_qualified"

    # The same work is paid by today's rule if it's accepted now.
    call(head, "POST", projects["open"] + "/acceptance", {"passing": [2, 3], "waived": [1]})
    assert [call(student, "GET", "/me")["earned"] for student in [amal, bilal]] == [800, 1200]


def write_second(folder):
    head = enter("/login", "head")
    students = [enter("/join", name) for name in ["amal", "bilal", "dana"]]
    checks = [{"name": "a check", "weight": weight} for weight in [8, 1, 1]]
    terms = {"title": "repaired", "fee": 1000, "skills": ["web"], "checks": checks, "claim_window_seconds": 1}
    project = "/projects/" + call(head, "POST", "/projects", terms, 201)["id"]

    # Bilal breaks Amal's check, and Dana repairs it.
    for student, passing in zip(students, [[1], [2, 3], [1, 2, 3]]):
        call(head, "PUT", f"/members/{student['id']}/skills", {"skills": ["web"]})
        call(student, "PUT", project + "/claim")
        wait_for_window(head, project)
        call(head, "POST", project + "/handovers", {"student": student["id"], "passing": passing})

    call(head, "POST", project + "/acceptance", {"passing": [1, 2, 3]})
    replies = {
        "project": project,
        "statement": call(head, "GET", project + "/shares"),
        "history": call(head, "GET", project + "/handovers"),
    }
    (folder / "replies.json").write_text(json.dumps(replies, indent=2) + "\n")


def check_second(folder):
    saved = json.loads((folder / "replies.json").read_text())
    amal, bilal, dana = [enter("/login", name) for name in ["amal", "bilal", "dana"]]

    statement = call(dana, "GET", saved["project"] + "/shares")
    assert statement == with_no_rewards(saved["statement"]), statement
    history = call(dana, "GET", saved["project"] + "/handovers")
    assert history == dict(saved["history"], rewards=[]), history
    assert [call(student, "GET", "/me")["earned"] for student in [amal, bilal, dana]] == [800, 200, 0]


def third_replies(projects):
    head, *students = [enter("/login", name) for name in ["head", "amal", "bilal"]]
    return {
        "projects": projects,
        "views": [call(head, "GET", project) for project in projects.values()],
        "histories": [call(head, "GET", project + "/handovers") for project in projects.values()],
        "statement": call(head, "GET", projects["accepted"] + "/shares"),
        "earned": [call(student, "GET", "/me")["earned"] for student in students],
    }


def write_third(folder):
    head = enter("/login", "head")
    amal, bilal = [enter("/join", name) for name in ["amal", "bilal"]]
    for student in [amal, bilal]:
        call(head, "PUT", f"/members/{student['id']}/skills", {"skills": ["web"]})

    def turn(project, student, passing):
        call(student, "PUT", project + "/claim")
        wait_for_window(head, project)
        call(student, "POST", project + "/hand-in", {"note": "Done"})
        call(head, "POST", project + "/handovers", {"student": student["id"], "passing": passing})

    # In each project Amal's work is corrected and sent back, with a reward. Bilal wins one of them.
    projects = {}
    for title in ["open", "accepted"]:
        checks = [{"name": "a check", "weight": weight} for weight in [3, 1, 4]]
        terms = {"title": title, "fee": 1000, "skills": ["web"], "checks": checks, "claim_window_seconds": 1}
        project = projects[title] = "/projects/" + call(head, "POST", "/projects", terms, 201)["id"]
        turn(project, amal, [1])
        call(head, "PUT", project + "/handovers/1", {"passing": [1, 2, 3], "note": "Misread"})
        call(head, "POST", project + "/reopening", {"failing": [3], "note": "Fails for the client"})
        call(head, "POST", project + "/rewards", {"check": 3, "amount": 50})

    turn(projects["accepted"], bilal, [1, 2, 3])
    call(head, "POST", projects["accepted"] + "/acceptance", {"passing": [1, 3], "waived": [2]})
    (folder / "replies.json").write_text(json.dumps(third_replies(projects), indent=2) + "\n")


def check_third(folder):
    saved = json.loads((folder / "replies.json").read_text())
    replies = third_replies(saved["projects"])
    still_open, accepted = [with_no_drops(view) for view in saved["views"]]
    views = [still_open, with_passing(accepted, saved["statement"])]
    histories = [with_numbers(history) for history in saved["histories"]]
    assert replies == dict(saved, views=views, histories=histories), replies
    assert replies["earned"] == [1000, 50]

    # Dropping the check that was sent back completes the project, and the old reopening is kept.
    head, project = enter("/login", "head"), saved["projects"]["open"]
    assert call(head, "DELETE", project + "/checks/3")["status"] == "complete"
    call(head, "POST", project + "/reopening", {"number": 2, "failing": [2]})
    assert [each["failing"] for each in call(head, "GET", project + "/handovers")["reopenings"]] == [[3], [2]]


def fourth_replies(projects):
    head = enter("/login", "head")
    return {
        "projects": projects,
        "views": {title: call(head, "GET", project) for title, project in projects.items()},
        "histories": {title: call(head, "GET", project + "/handovers") for title, project in projects.items()},
        "statement": call(head, "GET", projects["accepted"] + "/shares"),
    }


def write_fourth(folder):
    head = enter("/login", "head")
    amal, bilal = [enter("/join", name) for name in ["amal", "bilal"]]
    for student in [amal, bilal]:
        call(head, "PUT", f"/members/{student['id']}/skills", {"skills": ["web"]})

    projects = {}
    for title, weights in [("corrected", [8, 1, 1]), ("repaired", [1, 1]), ("accepted", [1, 1, 1])]:
        checks = [{"name": "a check", "weight": weight} for weight in weights]
        terms = {"title": title, "fee": 1000, "skills": ["web"], "checks": checks, "claim_window_seconds": 1}
        projects[title] = "/projects/" + call(head, "POST", "/projects", terms, 201)["id"]
    corrected, repaired, accepted = projects.values()

    def turn(project, student, passing):
        call(student, "PUT", project + "/claim")
        wait_for_window(head, project)
        call(head, "POST", project + "/handovers", {"student": student["id"], "passing": passing})

    # That release kept a dropped check's result through a correction.
    turn(corrected, amal, [1, 2])
    call(head, "DELETE", corrected + "/checks/1")
    call(head, "PUT", corrected + "/handovers/1", {"passing": [2]})

    turn(repaired, amal, [1, 2])
    call(head, "POST", repaired + "/reopening", {"failing": [2]})
    turn(repaired, bilal, [1, 2])

    turn(accepted, amal, [1, 2, 3])
    call(head, "DELETE", accepted + "/checks/3")
    call(head, "POST", accepted + "/reopening", {"failing": [1]})
    call(head, "POST", accepted + "/acceptance", {"passing": [1], "waived": [2]})
    (folder / "replies.json").write_text(json.dumps(fourth_replies(projects), indent=2) + "\n")


def check_fourth(folder):
    saved = json.loads((folder / "replies.json").read_text())
    replies = fourth_replies(saved["projects"])
    histories = {title: with_numbers(history) for title, history in saved["histories"].items()}
    views = dict(saved["views"], accepted=with_passing(saved["views"]["accepted"], saved["statement"]))
    assert replies == dict(saved, views=views, histories=histories), replies
    assert [check["passing"] for check in replies["views"]["accepted"]["checks"]] == [True, False, False]
    assert replies["histories"]["corrected"]["handovers"][0]["passing"] == [1, 2]
    assert call(enter("/login", "amal"), "GET", "/me")["earned"] == 1000

    # The correction that kept the dropped check takes it away if it's sent now.
    head, corrected = enter("/login", "head"), saved["projects"]["corrected"]
    call(head, "PUT", corrected + "/handovers/1", {"passing": [2]})
    assert call(head, "GET", corrected + "/handovers")["handovers"][0]["passing"] == [2]

    # The reopening that was stored with no number counts as the first.
    repaired = saved["projects"]["repaired"]
    for number, error in [({}, "number_needed"), ({"number": 1}, "wrong_number"), ({"number": 3}, "wrong_number")]:
        assert call(head, "POST", repaired + "/reopening", {"failing": [2], **number}, 409)["error"] == error
    assert call(head, "POST", repaired + "/reopening", {"failing": [2], "number": 2})["status"] == "open"


def serve(job, folder):
    server = start()
    try:
        job(folder)
    finally:
        server.terminate()
        server.wait()


RELEASES = {
    "first_release": (write_first, check_first),
    "second_release": (write_second, check_second),
    "third_release": (write_third, check_third),
    "fourth_release": (write_fourth, check_fourth),
}

if sys.argv[1:2] == ["--write"]:
    name = sys.argv[2]
    serve(RELEASES[name][0], HERE / name)
    # state.room only holds space on the disk.
    shutil.copytree("data", HERE / name / "data", ignore=shutil.ignore_patterns("state.room"))
else:
    for name, (_, check) in RELEASES.items():
        shutil.copytree(HERE / name / "data", "data")
        serve(check, HERE / name)
        shutil.rmtree("data")
