#!/usr/bin/env python3
"""Starts the built server on data that was saved by the last release without an outbox.

In it, Pat is a head coach who has invited A as a head coach, and B and C as runners, and then made B
a head coach. Another has invited D as a coach. None of the four has accepted.

Ann has replaced a planned chain, and the new one has been planned. She's been told of that. Of "off"
and then "a new time", the relay has deferred both to Bo, and only the first to Cy. It refused Sam's
first, which was given up, and deferred his second.
"""
import pathlib
import tarfile
import time

from built_server import eventually, handover_mail_to, run, signed_in

NEW_TIME, OFF = "Your handover has a new time", "Your handover is off"


def play():
    coach = signed_in("coach")
    [chain] = coach.call("coaching/open_chains")
    moved = chain["meeting"] | {"at": "2100-01-01T15:00:00Z"}
    coach.call("coaching/set_meeting", chain_id=chain["id"], meeting={"was": chain["meeting"], "now": moved})

    # The last for each of them is the one about that change.
    expected = {"ann": [NEW_TIME], "bo": [OFF, NEW_TIME, NEW_TIME], "cy": [NEW_TIME], "sam": [NEW_TIME] * 2}
    eventually(lambda: all(len(handover_mail_to(name)) >= len(mail) for name, mail in expected.items()))
    time.sleep(1)
    sent = {name: handover_mail_to(name) for name in expected}
    assert sent == expected, sent

    people = {person["name"]: person for person in coach.call("people/list")}
    assert sorted(name for name in people if people[name]["is_invited"]) == ["a", "b", "c", "d"]
    coach.call("people/set_disabled", id=people["pat"]["id"], is_disabled=True)
    assert [person["name"] for person in coach.call("people/list") if person["is_invited"]] == ["c"]


def play_after_restart():
    time.sleep(1)
    assert not any(handover_mail_to(name) for name in ["ann", "bo", "cy", "sam"]), "it was sent again"


with tarfile.open(pathlib.Path(__file__).parent / "data/before_outbox.tar.gz") as saved:
    saved.extractall()
run(play)
run(play_after_restart)
