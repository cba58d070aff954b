#!/usr/bin/env python3
# One member crowds the built server with the costliest rows that it accepts. Each screen's query
# still has to answer within the two seconds after which an open page runs it again.
import datetime, sys, time
from built_server import running, signed_in

SLOW_TO_COMPARE = "\u1f82" * 75
LONGEST_NOTE = "\U0001f333" * 1000

# The station's day is UTC's. A report is only taken from its climb's day on, and a promise until
# then, so this doesn't start just before midnight.
while time.time() % 86400 > 86400 - 120:
    time.sleep(5)
TODAY = str(datetime.datetime.now(datetime.timezone.utc).date())


def crowd_the_board():
    for number in range(600):
        species = f"{SLOW_TO_COMPARE}{number}"
        plan = {"day": TODAY, "spare_minutes": 30}
        climb = call("climbs/post", climb={"tag": f"T-{number}", "species": species, "plan": plan})
        terms = {"sample": "Leaves", "trees": 5, "minutes_each": 10, "instructions": LONGEST_NOTE}
        call("wants/post", terms=terms | {"species": species})
        want = call("wants/post", terms=terms)
    for _ in range(2000):
        promise = call("promises/make", climb_id=climb, want_id=want, seen=terms)
        call("promises/report", id=promise, outcome="missed", note=LONGEST_NOTE)
    return climb, want


def check_each_screen(climb, want):
    lists = ["board/get", "climbs/mine", "wants/list", "trees/list", "trees/known"]
    details = {"climbs/get": climb, "wants/get": want, "sample_sheet/of_want": want, "trees/get": "T-599"}
    for name, arguments in [(it, {}) for it in lists] + [(it, {"id": id}) for it, id in details.items()]:
        start = time.monotonic()
        call(name, **arguments)
        seconds = time.monotonic() - start
        print(f"{name}: {seconds:.2f} s")
        if seconds > 2:
            sys.exit(f"{name} took {seconds:.1f} s")


with running():
    call = signed_in("admin")
    check_each_screen(*crowd_the_board())
