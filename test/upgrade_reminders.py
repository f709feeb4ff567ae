#!/usr/bin/env python3
"""Starts the built server on data that was saved by the last release without reminders.

In it, Sam's pair has started a chain of Ann, Bo and Cy. They were emailed over an hour before it
was saved, and none has agreed.
"""
import pathlib
import tarfile
import time

from built_server import STEP_MAIL, count_mail, eventually, run, signed_in


def play():
    coach = signed_in("coach")
    [chain] = coach.call("coaching/open_chains")
    assert chain.get("reminded") is None
    assert [step["has_agreed"] for step in chain["steps"]] == [False] * 3
    time.sleep(1)
    assert count_mail(STEP_MAIL) == 0, "the update sent mail"

    coach.call("coaching/remind", chain_id=chain["id"])
    eventually(lambda: count_mail("Your coach is waiting for your answer") == 3)
    log = pathlib.Path("server.log").read_text()
    for name in ["ann", "bo", "cy"]:
        assert log.count(f'to "{name}@example.com": "{STEP_MAIL}"') == 1, name
    assert coach.call("coaching/open_chains")[0]["reminded"]


with tarfile.open(pathlib.Path(__file__).parent / "data/before_reminders.tar.gz") as saved:
    saved.extractall()
run(play)
