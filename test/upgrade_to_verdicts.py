#!/usr/bin/env python3
# Starts the built server on data that the last release without verdicts saved. Under that release,
# the admin wanted leaves from two trees, and collected T-1 in "Bag 14" and T-2 in "Bag 15". So the
# want was complete.
from built_server import expect, restore, running, signed_in, snapshot


def check_want(admin, stage, verdict):
    [want] = admin("wants/list")
    expect((want["stage"], want["to_find"]), (stage, 0))
    samples = admin("wants/get", id=want["id"])["samples"]
    expect(
        [(it["tag"], it["status"], it["note"], it.get("verdict")) for it in samples],
        [("T-1", "collected", "Bag 14", verdict), ("T-2", "collected", "Bag 15", verdict)],
    )
    return samples


restore("before_verdicts.tar.gz")
with running():
    admin = signed_in("admin")
    samples = check_want(admin, "to_check_in", None)
    expect([it["waiting"] for it in admin("board/get")["to_check_in"]], [2])
    admin("verdicts/receive_all", seen=[snapshot(it) for it in samples])
    check_want(admin, "complete", "received")

with running():
    check_want(signed_in("admin"), "complete", "received")
