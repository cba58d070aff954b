#!/usr/bin/env python3
# One member crowds the built server with the costliest rows that it accepts. Each screen's query
# still has to answer within the two seconds after which an open page runs it again.
import datetime, http.client, json, os, subprocess, sys, time, uuid

ADMIN = {"ADMIN_EMAIL": "admin@example.com", "ADMIN_PASSWORD": "a-password"}
SLOW_TO_COMPARE = "\u1f82" * 75
LONGEST_NOTE = "\U0001f333" * 1000

# The station's day is UTC's. A report is only taken from its climb's day on, and a promise until
# then, so this doesn't start just before midnight.
while time.time() % 86400 > 86400 - 120:
    time.sleep(5)
TODAY = str(datetime.datetime.now(datetime.timezone.utc).date())

connection = http.client.HTTPConnection("127.0.0.1", int(os.environ["PORT"]), timeout=60)
headers = {"content-type": "application/json", "origin": os.environ["URL"]}


def call(name, **arguments):
    key = {"idempotency-key": uuid.uuid4().hex}
    connection.request("POST", f"/_calls/{name}", json.dumps(arguments), headers | key)
    reply = connection.getresponse()
    body = reply.read()
    if reply.status >= 300:
        sys.exit(f"{name} got {reply.status}: {body[:200]}")
    if cookie := reply.getheader("set-cookie"):
        headers["cookie"] = cookie.split(";")[0]
    return json.loads(body) if body else None


def sign_in():
    for _ in range(300):
        try:
            return call("account/sign_in", email=ADMIN["ADMIN_EMAIL"], password=ADMIN["ADMIN_PASSWORD"])
        except ConnectionRefusedError:
            connection.close()
            time.sleep(0.1)
    sys.exit("the server didn't start")


def crowd_the_board():
    for number in range(600):
        species = f"{SLOW_TO_COMPARE}{number}"
        plan = {"day": TODAY, "spare_minutes": 30}
        climb = call("climbs/post", climb={"tag": f"T-{number}", "species": species, "plan": plan})
        terms = {"sample": "Leaves", "trees": 5, "minutes_each": 10, "instructions": LONGEST_NOTE}
        call("wants/post", terms=terms | {"species": species})
        want = call("wants/post", terms=terms)
    for _ in range(2000):
        promise = call("promises/make", climb_id=climb, want_id=want, seen=terms)
        call("promises/report", id=promise, outcome="missed", note=LONGEST_NOTE)
    return climb, want


def check_each_screen(climb, want):
    lists = ["board/get", "climbs/mine", "wants/list", "trees/list", "trees/known"]
    details = {"climbs/get": climb, "wants/get": want, "sample_sheet/of_want": want, "trees/get": "T-599"}
    for name, arguments in [(it, {}) for it in lists] + [(it, {"id": id}) for it, id in details.items()]:
        start = time.monotonic()
        call(name, **arguments)
        seconds = time.monotonic() - start
        print(f"{name}: {seconds:.2f} s")
        if seconds > 2:
            sys.exit(f"{name} took {seconds:.1f} s")


server = subprocess.Popen([os.environ["PROGRAM"]], env=os.environ | ADMIN, stderr=subprocess.DEVNULL)
try:
    sign_in()
    check_each_screen(*crowd_the_board())
finally:
    server.terminate()
    server.wait()
