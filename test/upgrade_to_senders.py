#!/usr/bin/env python3
# Starts the built server on data from the last release that didn't keep an invitation's sender, and
# that took invisible text. It was built with invitations that last a century. Under that release:
# - Dee, another admin, invited Eve as an admin.
# - The admin collected two samples from T-1. One was for Leaves, and was rejected with an invisible
#   note. The other's want had an invisible name.
# - The admin posted a climb of T-2, with an invisible species.
import csv, datetime
from built_server import PASSWORD, expect, restore, running, signed_in, snapshot

INVISIBLE = "\u200b"
EVES_CODE = "e576f3c89a9751de5b98d18fdba8eaan"


def check_everything_opens(admin):
    admin("board/get")
    last_cells = {}
    for want in admin("wants/list"):
        [sample] = admin("wants/get", id=want["id"])["samples"]
        [_, row] = csv.reader(admin("sample_sheet/of_want", id=want["id"]).splitlines())
        last_cells[want["terms"]["sample"]] = (sample["bench_note"], row[-1])
    expect(last_cells, {"Leaves": (INVISIBLE, INVISIBLE), INVISIBLE: ("", "")})
    expect([it["species"] for it in admin("trees/list")], ["Ficus insipida", INVISIBLE])
    expect(admin("trees/get", id="T-2")["tree"]["species"], INVISIBLE)


def check_nothing_is_stuck(admin):
    wants = {want["terms"]["sample"]: want for want in admin("wants/list")}
    terms = wants[INVISIBLE]["terms"]
    admin("wants/change", id=wants[INVISIBLE]["id"], edited={"was": terms, "now": terms | {"trees": 3}})
    admin("verdicts/undo", seen=snapshot(admin("wants/get", id=wants["Leaves"]["id"])["samples"][0]))

    plan = {"day": str(datetime.date.today() + datetime.timedelta(days=2)), "spare_minutes": 30}
    admin("climbs/post", climb={"tag": "T-2", "species": INVISIBLE, "plan": plan})
    admin("trees/correct", id="T-2", edited={"was": INVISIBLE, "now": "Ficus insipida"})
    expect(admin("trees/get", id="T-2")["tree"]["species"], "Ficus insipida")


def check_the_invitation_stays(admin):
    [dee] = [it["id"] for it in admin("people/list") if it["name"] == "Dee"]
    admin("people/set_disabled", id=dee, is_disabled=True)
    admin("reset/set_password", code=EVES_CODE, password=PASSWORD)
    expect(signed_in("eve")("account/my_name"), "Eve")


restore("before_senders.tar.gz")
with running():
    admin = signed_in("admin")
    check_everything_opens(admin)
    check_nothing_is_stuck(admin)
    check_the_invitation_stays(admin)
