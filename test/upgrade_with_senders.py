#!/usr/bin/env python3
# Starts the built server on data from the first release that kept an invitation's sender, in a table
# that it called `inviters`. Under that release, Dee, another admin, invited Eve, and the admin
# invited Flo.
from built_server import expect, restore, running, signed_in

restore("with_senders.tar.gz")
with running():
    admin = signed_in("admin")
    ids = {it["name"]: it["id"] for it in admin("people/list")}
    expect(list(ids), ["Admin", "Dee", "Eve", "Flo"])
    admin("people/set_disabled", id=ids["Dee"], is_disabled=True)
    expect([it["name"] for it in admin("people/list")], ["Admin", "Dee", "Flo"])
