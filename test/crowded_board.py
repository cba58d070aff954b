#!/usr/bin/env python3
# One member crowds the built server with the costliest rows that it accepts. Each screen's query
# still has to answer within the two seconds after which an open page runs it again.
import datetime, sys, time
from built_server import expect, running, signed_in, snapshot

SLOW_TO_COMPARE = "\u1f82" * 75
LONGEST_NOTE = "\U0001f333" * 1000

# The station's day is UTC's. A report is only taken from its climb's day on, and a promise until
# then, so this doesn't start just before midnight.
while time.time() % 86400 > 86400 - 120:
    time.sleep(5)
TODAY = str(datetime.datetime.now(datetime.timezone.utc).date())


def timed(name, **arguments):
    start = time.monotonic()
    reply = call(name, **arguments)
    seconds = time.monotonic() - start
    print(f"{name}: {seconds:.2f} s")
    if seconds > 2:
        sys.exit(f"{name} took {seconds:.1f} s")
    return reply


def crowd_the_board():
    for number in range(600):
        species = f"{SLOW_TO_COMPARE}{number}"
        plan = {"day": TODAY, "spare_minutes": 30}
        climb = call("climbs/post", climb={"tag": f"'T-{number}", "species": species, "plan": plan})
        terms = {"sample": "Leaves", "trees": 5, "minutes_each": 10, "instructions": LONGEST_NOTE}
        call("wants/post", terms=terms | {"species": species})
        want = call("wants/post", terms=terms)
    for _ in range(2000):
        promise = call("promises/make", climb_id=climb, want_id=want, seen=terms)
        call("promises/report", id=promise, outcome="missed", note=LONGEST_NOTE)
    return climb, want


def check_each_screen(climb, want):
    lists = ["board/get", "climbs/mine", "wants/list", "trees/list", "trees/known"]
    details = {"climbs/get": climb, "wants/get": want, "sample_sheet/of_want": want, "trees/get": "T-599"}
    for name, arguments in [(it, {}) for it in lists] + [(it, {"id": id}) for it, id in details.items()]:
        timed(name, **arguments)


# Fills the largest want, receives it in one call, and then gives each sample the longest rejection.
def check_the_largest_want_in():
    terms = {"sample": "Bark", "trees": 500, "minutes_each": 1, "instructions": LONGEST_NOTE}
    want = call("wants/post", terms=terms)
    for listed in call("climbs/mine")[-500:]:
        promise = call("promises/make", climb_id=listed["climb"]["id"], want_id=want, seen=terms)
        call("promises/report", id=promise, outcome="collected", note=LONGEST_NOTE)

    def shown():
        return [snapshot(it) for it in timed("wants/get", id=want)["samples"]]

    expect([it["waiting"] for it in timed("board/get")["to_check_in"]], [500])
    timed("verdicts/receive_all", seen=shown())
    expect(call("wants/get", id=want)["want"]["stage"], "complete")
    for seen in shown():
        call("verdicts/undo", seen=seen)
    for seen in shown():
        call("verdicts/give", seen=seen, verdict="rejected", bench_note=LONGEST_NOTE)
    timed("verdicts/undo", seen=shown()[0])
    timed("sample_sheet/of_want", id=want)


# Posts a climb with a collected sample for each minute of a day.
def fill_a_climb():
    plan = {"day": TODAY, "spare_minutes": 1440}
    full_climb = call("climbs/post", climb={"tag": "F-1", "species": SLOW_TO_COMPARE, "plan": plan})
    terms = {"sample": "Moss", "trees": 1, "minutes_each": 1, "instructions": LONGEST_NOTE}
    for _ in range(1440):
        want = call("wants/post", terms=terms)
        promise = call("promises/make", climb_id=full_climb, want_id=want, seen=terms)
        call("promises/report", id=promise, outcome="collected", note=LONGEST_NOTE)
    return full_climb


def correct(climb, number):
    before = call("climbs/get", id=climb)
    tree = {"tag": f"{SLOW_TO_COMPARE[:29]}{number}", "species": SLOW_TO_COMPARE}
    timed("climbs/correct_tree", id=climb, edited={"was": before["climb"]["tree"], "now": tree})
    after = call("climbs/get", id=climb)
    expect(after["climb"]["tree"], tree)
    expect(after["promises"] == before["promises"], True)


with running():
    call = signed_in("admin")
    climb, want = crowd_the_board()
    check_each_screen(climb, want)
    correct(climb, 1)
    check_the_largest_want_in()
    correct(fill_a_climb(), 2)
