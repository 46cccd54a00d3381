"""What the Python scripts here share. They're given the built server in PROGRAM, and its address in URL."""
import contextlib
import json
import os
import subprocess
import time
import urllib.error
import urllib.request

PASSWORD = "a long password"

# The seconds that each signed-in request took, with its method and path.
timings = []


@contextlib.contextmanager
def serving(then_kill=False):
    """Runs the server on the folder data/, with an admin called head."""
    env = dict(os.environ, ADMIN_NAME="head", ADMIN_PASSWORD=PASSWORD, DATA="data")
    server = subprocess.Popen([os.environ["PROGRAM"]], env=env, stdout=subprocess.PIPE)
    try:
        assert server.stdout.readline(), "the server didn't start"
        yield
    finally:
        if then_kill:
            server.kill()
        else:
            server.terminate()
        server.wait()


def call(who, method, path, body=None, status=200):
    """Returns the reply's JSON, and fails unless it has that status."""
    headers = {"content-type": "application/json"}
    if who:
        headers["authorization"] = "Bearer " + who["token"]
    data = None if body is None else json.dumps(body).encode()
    request = urllib.request.Request(os.environ["URL"].rstrip("/") + path, data, headers, method=method)
    began = time.monotonic()
    try:
        reply = urllib.request.urlopen(request, timeout=60)
    except urllib.error.HTTPError as refusal:
        reply = refusal
    with reply:
        answer = json.load(reply)
    if who:
        timings.append((time.monotonic() - began, f"{method} {path}"))
    assert reply.status == status, (method, path, answer)
    return answer


def log_in(name):
    return call(None, "POST", "/login", {"name": name, "password": PASSWORD})


def enroll(head, name, skills=("web",)):
    student = call(None, "POST", "/join", {"name": name, "password": PASSWORD})
    call(head, "PUT", f"/members/{student['id']}/skills", {"skills": skills})
    return student


def post_project(head, terms):
    """Returns the new project's path."""
    return "/projects/" + call(head, "POST", "/projects", terms, 201)["id"]


def wait_for_window(who, project):
    deadline = time.monotonic() + 60
    while call(who, "GET", project)["claims"]:
        assert time.monotonic() < deadline, "the claim window didn't end"
        time.sleep(0.2)


def earnings(*students):
    return [call(student, "GET", "/me")["earned"] for student in students]
