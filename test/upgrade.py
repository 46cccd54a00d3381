#!/usr/bin/env python3
"""Opens data that earlier releases wrote, with the built server.

Each release has a folder here, with the data that it wrote and some replies that it gave. Its `write_`
function made those, and its `check_` function tests them against today's server.

    Folder          Built from  It was the last program before
    first_release   b6d73aa     reopenings, pay for waived checks, and keeping judges from the work
    second_release  3065401     rewards
    third_release   52bdb10     drops
    fourth_release  ad3dc13     numbered reopenings, and corrections that cover dropped checks

To add a release, give it two functions and a line in RELEASES, and make its empty folder. Then run
`upgrade.py --write FOLDER` in an empty directory, with that release in PROGRAM and its address in URL.
"""
import json
import pathlib
import shutil
import sys

from harness import call, earnings, enroll, log_in, post_project, serving, wait_for_window

HERE = pathlib.Path(__file__).resolve().parent


def post(head, title, weights, window_seconds=1):
    checks = [{"name": "a check", "weight": weight} for weight in weights]
    terms = {"title": title, "fee": 1000, "skills": ["web"], "checks": checks, "claim_window_seconds": window_seconds}
    return post_project(head, terms)


def take_turn(mentor, project, student, passing, note=None):
    call(student, "PUT", project + "/claim")
    wait_for_window(mentor, project)
    if note:
        call(student, "POST", project + "/hand-in", {"note": note})
    call(mentor, "POST", project + "/handovers", {"student": student["id"], "passing": passing})


# The saved replies are never edited. Where a later ticket changed a reply on purpose, one of these
# makes just that change to the saved one, so that all the rest still has to match exactly.


def with_no_rewards(statement):
    """Since the third release, each share has a `reward`."""
    return dict(statement, shares=[dict(share, reward=0) for share in statement["shares"]])


def with_no_drops(view):
    """Since the fourth release, each check has `dropped`."""
    return dict(view, checks=[dict(check, dropped=False) for check in view["checks"]])


def with_passing(view, statement):
    """Up to the fourth release, an accepted project's `passing` went by its last handover, and not its statement."""
    return dict(view, checks=[dict(check, passing=check["number"] in statement["passing"]) for check in view["checks"]])


def with_numbers(history):
    """Up to the fourth release, a reopening had no `number`."""
    return dict(history, reopenings=[dict(each, number=at) for at, each in enumerate(history["reopenings"], 1)])


def write_first(head):
    amal, bilal, mona = [enroll(head, name) for name in ["amal", "bilal", "mona"]]
    call(head, "PUT", f"/members/{mona['id']}/role", {"role": "mentor"})

    # In each project Amal passes check 1, and Bilal breaks it and passes the others. Mona records his turn.
    projects = {title: post(head, title, [8, 1, 1], window_seconds=2) for title in ["accepted", "open", "claimed"]}
    for project in projects.values():
        take_turn(head, project, amal, [1])
        take_turn(mona, project, bilal, [2, 3])

    call(head, "POST", projects["accepted"] + "/acceptance", {"passing": [2, 3], "waived": [1]})
    call(head, "PUT", f"/members/{mona['id']}/role", {"role": "student"})
    call(mona, "PUT", projects["claimed"] + "/claim")  # The server stops before this window ends.
    return {"projects": projects, "statement": call(head, "GET", projects["accepted"] + "/shares")}


def check_first(head, saved):
    projects = saved["projects"]
    amal, bilal, mona = [log_in(name) for name in ["amal", "bilal", "mona"]]

    statement = call(amal, "GET", projects["accepted"] + "/shares")
    assert statement == with_no_rewards(saved["statement"]), statement
    assert [(share["amount"], share["lost"]) for share in statement["shares"]] == [(0, [1]), (1000, [])]
    assert earnings(amal, bilal) == [0, 1000]

    # Mona's waiting claim is passed over, and she's still a judge once her record is corrected.
    wait_for_window(head, projects["claimed"])
    assert call(head, "GET", projects["claimed"])["status"] == "open"
    call(head, "PUT", projects["open"] + "/handovers/2", {"passing": [2, 3]})
    assert call(mona, "PUT", projects["open"] + "/claim", status=403)["error"] == "not_qualified"

    # The same work is paid by today's rule if it's accepted now.
    call(head, "POST", projects["open"] + "/acceptance", {"passing": [2, 3], "waived": [1]})
    assert earnings(amal, bilal) == [800, 1200]


def write_second(head):
    amal, bilal, dana = [enroll(head, name) for name in ["amal", "bilal", "dana"]]

    # Bilal breaks Amal's check, and Dana repairs it.
    project = post(head, "repaired", [8, 1, 1])
    take_turn(head, project, amal, [1])
    take_turn(head, project, bilal, [2, 3])
    take_turn(head, project, dana, [1, 2, 3])

    call(head, "POST", project + "/acceptance", {"passing": [1, 2, 3]})
    return {
        "project": project,
        "statement": call(head, "GET", project + "/shares"),
        "history": call(head, "GET", project + "/handovers"),
    }


def check_second(_head, saved):
    amal, bilal, dana = [log_in(name) for name in ["amal", "bilal", "dana"]]

    statement = call(dana, "GET", saved["project"] + "/shares")
    assert statement == with_no_rewards(saved["statement"]), statement
    history = call(dana, "GET", saved["project"] + "/handovers")
    assert history == dict(saved["history"], rewards=[]), history
    assert earnings(amal, bilal, dana) == [800, 200, 0]


def third_replies(head, projects):
    return {
        "projects": projects,
        "views": [call(head, "GET", project) for project in projects.values()],
        "histories": [call(head, "GET", project + "/handovers") for project in projects.values()],
        "statement": call(head, "GET", projects["accepted"] + "/shares"),
        "earned": earnings(log_in("amal"), log_in("bilal")),
    }


def write_third(head):
    amal, bilal = [enroll(head, name) for name in ["amal", "bilal"]]

    # In each project Amal's work is corrected and sent back, with a reward. Bilal wins one of them.
    projects = {title: post(head, title, [3, 1, 4]) for title in ["open", "accepted"]}
    for project in projects.values():
        take_turn(head, project, amal, [1], note="Done")
        call(head, "PUT", project + "/handovers/1", {"passing": [1, 2, 3], "note": "Misread"})
        call(head, "POST", project + "/reopening", {"failing": [3], "note": "Fails for the client"})
        call(head, "POST", project + "/rewards", {"check": 3, "amount": 50})

    take_turn(head, projects["accepted"], bilal, [1, 2, 3], note="Done")
    call(head, "POST", projects["accepted"] + "/acceptance", {"passing": [1, 3], "waived": [2]})
    return third_replies(head, projects)


def check_third(head, saved):
    replies = third_replies(head, saved["projects"])
    still_open, accepted = [with_no_drops(view) for view in saved["views"]]
    views = [still_open, with_passing(accepted, saved["statement"])]
    histories = [with_numbers(history) for history in saved["histories"]]
    assert replies == dict(saved, views=views, histories=histories), replies
    assert replies["earned"] == [1000, 50]

    # Dropping the check that was sent back completes the project, and the old reopening is kept.
    project = saved["projects"]["open"]
    assert call(head, "DELETE", project + "/checks/3")["status"] == "complete"
    call(head, "POST", project + "/reopening", {"number": 2, "failing": [2]})
    assert [each["failing"] for each in call(head, "GET", project + "/handovers")["reopenings"]] == [[3], [2]]


def fourth_replies(head, projects):
    return {
        "projects": projects,
        "views": {title: call(head, "GET", project) for title, project in projects.items()},
        "histories": {title: call(head, "GET", project + "/handovers") for title, project in projects.items()},
        "statement": call(head, "GET", projects["accepted"] + "/shares"),
    }


def write_fourth(head):
    amal, bilal = [enroll(head, name) for name in ["amal", "bilal"]]

    # That release kept a dropped check's result through a correction.
    corrected = post(head, "corrected", [8, 1, 1])
    take_turn(head, corrected, amal, [1, 2])
    call(head, "DELETE", corrected + "/checks/1")
    call(head, "PUT", corrected + "/handovers/1", {"passing": [2]})

    repaired = post(head, "repaired", [1, 1])
    take_turn(head, repaired, amal, [1, 2])
    call(head, "POST", repaired + "/reopening", {"failing": [2]})
    take_turn(head, repaired, bilal, [1, 2])

    accepted = post(head, "accepted", [1, 1, 1])
    take_turn(head, accepted, amal, [1, 2, 3])
    call(head, "DELETE", accepted + "/checks/3")
    call(head, "POST", accepted + "/reopening", {"failing": [1]})
    call(head, "POST", accepted + "/acceptance", {"passing": [1], "waived": [2]})
    return fourth_replies(head, {"corrected": corrected, "repaired": repaired, "accepted": accepted})


def check_fourth(head, saved):
    replies = fourth_replies(head, saved["projects"])
    histories = {title: with_numbers(history) for title, history in saved["histories"].items()}
    views = dict(saved["views"], accepted=with_passing(saved["views"]["accepted"], saved["statement"]))
    assert replies == dict(saved, views=views, histories=histories), replies
    assert [check["passing"] for check in replies["views"]["accepted"]["checks"]] == [True, False, False]
    assert replies["histories"]["corrected"]["handovers"][0]["passing"] == [1, 2]
    assert earnings(log_in("amal")) == [1000]

    # The correction that kept the dropped check takes it away if it's sent now.
    corrected = saved["projects"]["corrected"]
    call(head, "PUT", corrected + "/handovers/1", {"passing": [2]})
    assert call(head, "GET", corrected + "/handovers")["handovers"][0]["passing"] == [2]

    # The reopening that was stored with no number counts as the first.
    repaired = saved["projects"]["repaired"]
    for number, error in [({}, "number_needed"), ({"number": 1}, "wrong_number"), ({"number": 3}, "wrong_number")]:
        assert call(head, "POST", repaired + "/reopening", {"failing": [2], **number}, 409)["error"] == error
    assert call(head, "POST", repaired + "/reopening", {"failing": [2], "number": 2})["status"] == "open"


RELEASES = {
    "first_release": (write_first, check_first),
    "second_release": (write_second, check_second),
    "third_release": (write_third, check_third),
    "fourth_release": (write_fourth, check_fourth),
}

if sys.argv[1:2] == ["--write"]:
    name = sys.argv[2]
    write, _ = RELEASES[name]
    with serving():
        replies = write(log_in("head"))
    (HERE / name / "replies.json").write_text(json.dumps(replies, indent=2) + "\n")
    # state.room only holds space on the disk.
    shutil.copytree("data", HERE / name / "data", ignore=shutil.ignore_patterns("state.room"))
else:
    for name, (_, check) in RELEASES.items():
        shutil.copytree(HERE / name / "data", "data")
        with serving():
            check(log_in("head"), json.loads((HERE / name / "replies.json").read_text()))
        shutil.rmtree("data")
