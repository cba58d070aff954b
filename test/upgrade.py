#!/usr/bin/env python3
# Starts the built server on data that the last release without invitations saved. Under that
# release, on 2027-01-08, with each climb on that day:
# - Ann, Bo, Cy, Di and Rae joined by themselves.
# - Rae wanted Leaves, with the instructions "Two leaves", and Cy wanted Bark, with none.
# - Ann promised both from T-1, Bo planned T-2, and Di promised the leaves from T-3.
# - Rae rewrote her instructions as "Three leaves", and the admin disabled Cy and Di.
import pathlib, subprocess
from built_server import running, signed_in


def expect(found, expected):
    if found != expected:
        raise AssertionError(f"found {found}, but expected {expected}")


def check_accounts_still_work():
    expect([it["climb"]["tree"]["tag"] for it in signed_in("bo")("climbs/mine")], ["T-2"])


pathlib.Path("data").mkdir()
saved = pathlib.Path(__file__).with_name("before_invitations.tar.gz")
subprocess.run(["tar", "-xzf", saved, "-C", "data", "--no-same-owner"], check=True)
with running():
    check_accounts_still_work()
