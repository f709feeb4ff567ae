#!/usr/bin/env python3
"""Starts the built server on data that was saved by the last release without kinds.

In it, Ann (who needs a 10 and has a 9) and Bo (who needs a 9) are in an open chain, and Ann has
agreed. An 11 is on the shelf, and Cy is a runner who hasn't asked for anything.
"""
import pathlib
import tarfile
import time

from built_server import STEP_MAIL, count_mail, eventually, run, signed_in

ALL_KINDS = ["sprint", "distance", "jumps", "all_round"]


def play():
    coach, ann, bo, cy = map(signed_in, ["coach", "ann", "bo", "cy"])
    [chain] = coach.call("coaching/open_chains")
    [shelved] = coach.call("line/shelf")
    pairs = [step["takes"]["shoes"] for step in chain["steps"]] + [shelved["shoes"]]
    assert [(pair["size"], pair.get("kind")) for pair in pairs] == [(20, None), (18, None), (22, None)]
    assert [step["has_agreed"] for step in chain["steps"]] == [True, False]
    for runner in [ann, bo]:
        assert runner.call("requests/mine")["wish"]["ticks"] == ALL_KINDS

    time.sleep(1)
    assert count_mail(STEP_MAIL) == 0, "the update sent mail"

    bo.call("steps/agree", chain_id=chain["id"])
    coach.call("coaching/confirm_handover", chain_id=chain["id"])

    wish = {"needs": 22, "ticks": ["sprint"]}
    cy.call("requests/ask", wish=wish)
    assert coach.call("coaching/open_chains") == []
    cy.call("requests/change", edited={"was": wish, "now": wish | {"ticks": ALL_KINDS}})
    [step] = cy.call("requests/mine")["chain"]["steps"]
    assert step["takes"]["shoes"] == shelved["shoes"]
    eventually(lambda: count_mail(STEP_MAIL) == 1)


with tarfile.open(pathlib.Path(__file__).parent / "data/before_kinds.tar.gz") as saved:
    saved.extractall()
run(play)
