#!/usr/bin/env python3
# Starts the built server on data that the last release without invitations saved. Under that
# release, on 2027-01-08, with each climb on that day:
# - Ann, Bo, Cy, Di and Rae joined by themselves.
# - Rae wanted Leaves, with the instructions "Two leaves", and Cy wanted Bark, with none.
# - Ann promised both from T-1, Bo planned T-2, and Di promised the leaves from T-3.
# - Rae rewrote her instructions as "Three leaves", and the admin disabled Cy and Di.
from built_server import expect, restore, running, signed_in


def check_accounts_still_work():
    expect([it["climb"]["tree"]["tag"] for it in signed_in("bo")("climbs/mine")], ["T-2"])


# Gives the warnings of each promise, by its sample and its tree.
def warnings(call):
    details = [call("wants/get", id=want["id"]) for want in call("wants/list")]
    return {
        (detail["want"]["terms"]["sample"], sample["tag"]): sample["warnings"]
        for detail in details
        for sample in detail["samples"]
    }


def open_wants(call):
    return [want["terms"]["sample"] for want in call("board/get")["open_wants"]]


NO_WARNINGS = {("Leaves", "T-1"): [], ("Leaves", "T-3"): [], ("Bark", "T-1"): []}
REWRITTEN = ["The researcher has changed the instructions since this was promised."]


def check_who_had_left():
    admin = signed_in("admin")
    expect(open_wants(admin), ["Leaves"])
    expect(warnings(admin), NO_WARNINGS | {
        ("Leaves", "T-3"): ["The climber has left the station."],
        ("Bark", "T-1"): ["The researcher has left the station."],
    })

    for person in admin("people/list"):
        if person["is_disabled"]:
            admin("people/set_disabled", id=person["id"], is_disabled=False)
    expect(open_wants(admin), ["Leaves", "Bark"])
    expect(warnings(admin), NO_WARNINGS)


def check_instructions():
    rae = signed_in("rae")
    [leaves] = [want["id"] for want in rae("wants/list") if want["is_mine"]]
    for text in ["Thirty sun leaves", "Two leaves", "Three leaves", ""]:
        terms = rae("wants/get", id=leaves)["want"]["terms"]
        rae("wants/change", id=leaves, edited={"was": terms, "now": terms | {"instructions": text}})
        due = [] if text == "Three leaves" else REWRITTEN
        expect(warnings(rae), NO_WARNINGS | {("Leaves", "T-1"): due, ("Leaves", "T-3"): due})


restore("before_invitations.tar.gz")
with running():
    check_accounts_still_work()
    check_who_had_left()
    check_instructions()

# A restart isn't another upgrade, so the last rewrite still differs from what was promised.
with running():
    expect(warnings(signed_in("rae"))["Leaves", "T-1"], REWRITTEN)
