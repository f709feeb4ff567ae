#!/usr/bin/env python3
"""Runs a very large team through the built server: five runners at each of the 31 sizes."""
import re
import time

from built_server import PASSWORD, STEP_MAIL, Person, count_mail, eventually, handover_mail_to, run, signed_in

SIZES = range(2, 33)  # in halves
RUNNERS_PER_SIZE = 5


def invitation_code(email):
    with open("server.log") as log:
        found = re.search(re.escape(email) + r".*?/reset#([\w-]+)", log.read(), re.S)
    return found and found[1]


def add_runners(coach):
    """Returns each runner by name. Those numbered 0 have waited longest."""
    wanted = {f"r{size}-{n}": size for n in range(RUNNERS_PER_SIZE) for size in SIZES}
    runners = {}
    for name, size in wanted.items():
        runner, email = Person(), f"{name}@example.com"
        coach.call("people/invite", name=name, email=email, role="runner")
        code = eventually(lambda: invitation_code(email))
        runner.call("reset/set_password", code=code, password=PASSWORD)
        runner.call("account/sign_in", email=email, password=PASSWORD)
        outgrown = {"size": size - 1, "model": "Old", "kind": "jumps"} if size > SIZES[0] else None
        runner.call("requests/ask", wish={"needs": size, "ticks": ["sprint", "jumps"], "outgrown": outgrown})
        runners[name] = runner
    return runners


def replace_chain(runner, times):
    for edit in range(times):
        was = runner.call("requests/mine")["wish"]
        now = was | {"outgrown": was["outgrown"] | {"model": f"Edit {edit}"}}
        runner.call("requests/change", edited={"was": was, "now": now})


def replan(coach, chain_id, times):
    """Changes the time and then the place, turn about. Returns what each runner should be told."""
    was = None
    for turn in range(times):
        now = {"at": f"{2100 + turn // 2}-01-01T15:00:00Z", "place": f"Gate {turn}"}
        was = coach.call("coaching/set_meeting", chain_id=chain_id, meeting={"was": was, "now": now})
    return [f"Your handover has a new {['time', 'place'][turn % 2]}" for turn in range(times)]


def remove_head_coach(coach, invitations):
    coach.call("people/invite", name="pat", email="pat@example.com", role="head_coach")
    code = eventually(lambda: invitation_code("pat@example.com"))
    Person().call("reset/set_password", code=code, password=PASSWORD)
    for n in range(invitations):
        coach.call("people/invite", name=f"c{n}", email=f"c{n}@example.com", role="coach")
    [pat] = [person for person in coach.call("people/list") if person["name"] == "pat"]

    started = time.monotonic()
    coach.call("people/set_disabled", id=pat["id"], is_disabled=True)
    print(f"withdrew {invitations} invitations in {time.monotonic() - started:.3f} s")
    assert not any(person["is_invited"] for person in coach.call("people/list"))


def play():
    coach = signed_in("coach")
    runners = add_runners(coach)

    # A "Not sure" pair suits none of them, so there's one on the shelf for each runner.
    for size in list(SIZES) * RUNNERS_PER_SIZE:
        coach.call("offers/offer", shoes={"size": size, "model": "New"})
    largest = coach.call("line/shelf")[-1]["placement"]["pair_id"]

    started = time.monotonic()
    top_row = runners[f"r{SIZES[-1]}-0"].call("board/summary")["wanted"][0]
    print(f"forecast every size and kind in {time.monotonic() - started:.3f} s")
    assert top_row["reaches"] == [{"kind": kind, "runners": 31} for kind in ["sprint", "jumps"]], top_row

    started = time.monotonic()
    coach.call("line/set_kind", seen={"pair_id": largest}, kind="sprint")
    print(f"found a chain among {len(runners)} runners in {time.monotonic() - started:.3f} s")

    eventually(lambda: count_mail(STEP_MAIL) == len(SIZES))
    replace_chain(runners[f"r{SIZES[-1]}-0"], times=20)

    [chain] = coach.call("coaching/open_chains")
    names = [step["runner"]["name"] for step in chain["steps"]]
    assert names == [f"r{size}-0" for size in reversed(SIZES)], names

    # They were all emailed within the hour, so every one of these is held.
    started = time.monotonic()
    for _ in range(20):
        coach.call("coaching/remind", chain_id=chain["id"])
    print(f"reminded {len(names)} runners 20 times in {time.monotonic() - started:.3f} s")
    assert coach.call("coaching/open_chains")[0]["reminded"]
    time.sleep(1)

    started = time.monotonic()
    told = replan(coach, chain["id"], times=20)
    eventually(lambda: all(handover_mail_to(name) == told for name in names))
    print(f"told {len(names)} runners of 20 plans, in order, in {time.monotonic() - started:.3f} s")

    for name in names:
        runners[name].call("steps/agree", chain_id=chain["id"])
    coach.call("coaching/confirm_handover", chain_id=chain["id"])

    totals = coach.call("board/summary")["totals"]
    assert (totals["runners_moved"], totals["in_line"]) == (31, 124), totals
    assert count_mail(STEP_MAIL) == len(SIZES), "the edits or the reminders sent more mail"
    remove_head_coach(coach, invitations=100)


run(play)
