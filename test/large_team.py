#!/usr/bin/env python3
"""Runs a very large team through the built server: five runners at each of the 31 sizes."""
import http.cookiejar
import json
import os
import re
import subprocess
import time
import urllib.request

URL = os.environ["URL"]
PASSWORD = "a-long-password"
SIZES = range(2, 33)  # in halves
RUNNERS_PER_SIZE = 5
STEP_MAIL = "There's a pair of spikes for you"


class Person:
    def __init__(self):
        cookies = urllib.request.HTTPCookieProcessor(http.cookiejar.CookieJar())
        self.opener = urllib.request.build_opener(urllib.request.ProxyHandler({}), cookies)

    def call(self, path, **arguments):
        headers = {"content-type": "application/json", "origin": URL}
        body = json.dumps(arguments).encode()
        request = urllib.request.Request(f"{URL}/_calls/{path}", body, headers)
        with self.opener.open(request, timeout=60) as reply:
            return json.loads(reply.read() or "null")


def eventually(find):
    deadline = time.monotonic() + 60
    while not (found := find()):
        assert time.monotonic() < deadline, "the server didn't get there in a minute"
        time.sleep(0.05)
    return found


def is_serving():
    try:
        return Person().opener.open(f"{URL}/healthz").status == 200
    except OSError:
        return False


def invitation_code(email):
    with open("server.log") as log:
        found = re.search(re.escape(email) + r".*?/reset#([\w-]+)", log.read(), re.S)
    return found and found[1]


def add_runners(coach):
    """Returns each runner by name. Those numbered 0 have waited longest."""
    wanted = {f"r{size}-{n}": size for n in range(RUNNERS_PER_SIZE) for size in SIZES}
    runners = {}
    for name, size in wanted.items():
        runner, email = Person(), f"{name}@example.com"
        coach.call("people/invite", name=name, email=email, role="runner")
        code = eventually(lambda: invitation_code(email))
        runner.call("reset/set_password", code=code, password=PASSWORD)
        runner.call("account/sign_in", email=email, password=PASSWORD)
        outgrown = {"size": size - 1, "model": "Old"} if size > SIZES[0] else None
        runner.call("requests/ask", wish={"needs": size, "outgrown": outgrown})
        runners[name] = runner
    return runners


def count_mail(subject):
    with open("server.log") as log:
        return log.read().count(f"{subject}.")


def replace_chain(runner, times):
    for edit in range(times):
        was = runner.call("requests/mine")["wish"]
        now = was | {"outgrown": was["outgrown"] | {"model": f"Edit {edit}"}}
        runner.call("requests/change", edited={"was": was, "now": now})


def play():
    eventually(is_serving)
    coach = Person()
    coach.call("account/sign_in", email="coach@example.com", password=PASSWORD)
    runners = add_runners(coach)

    started = time.monotonic()
    coach.call("offers/offer", shoes={"size": SIZES[-1], "model": "New"})
    print(f"found a chain among {len(runners)} runners in {time.monotonic() - started:.3f} s")

    eventually(lambda: count_mail(STEP_MAIL) == len(SIZES))
    replace_chain(runners[f"r{SIZES[-1]}-0"], times=20)

    [chain] = coach.call("coaching/open_chains")
    names = [step["runner"]["name"] for step in chain["steps"]]
    assert names == [f"r{size}-0" for size in reversed(SIZES)], names
    for name in names:
        runners[name].call("steps/agree", chain_id=chain["id"])
    coach.call("coaching/confirm_handover", chain_id=chain["id"])

    totals = coach.call("board/summary")["totals"]
    assert (totals["runners_moved"], totals["in_line"]) == (31, 124), totals
    assert count_mail(STEP_MAIL) == len(SIZES), "the edits sent more mail"


settings = {"ADMIN_EMAIL": "coach@example.com", "ADMIN_PASSWORD": PASSWORD, "SMTP": "log"}
with open("server.log", "w") as log:
    server = subprocess.Popen([os.environ["PROGRAM"]], env=os.environ | settings, stdout=log, stderr=log)
    try:
        play()
    finally:
        server.terminate()
        server.wait()
