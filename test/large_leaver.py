#!/usr/bin/env python3
"""Checks that someone can be shut out, however much they've saved."""
from built_server import Browser, assign, disable, donors_of, invite, join, serve, status_of

cora = Browser()


def fill(name, volunteer_id):
    """A volunteer can do this with their own notes in three minutes, but importing is quicker."""
    for n in range(40):
        cora.import_sheet(
            "Donor,Date,Amount,Purpose\n" + f"{name} {n},2026-01-01,5,{'x' * 1000}\n" * 1800
        )
        assign(cora, [cora.call("donors/list")[-1]["id"]], "", volunteer_id)


def check_donors_too_large_for_one_change():
    ann_id, code = invite(cora, "ann")
    ann = join("ann", code)
    fill("ann", ann_id)
    ids = donors_of(cora, ann_id)

    def enable():
        cora.call("people/set_disabled", id=ann_id, is_disabled=False)

    enable()  # An old screen may do this, and it mustn't cost her any donors.
    assert donors_of(cora, ann_id) == ids
    disable(cora, ann_id)
    assert status_of(lambda: ann.call("donors/list")) == 401

    # She can't come back until her donors fit in one change, and then they're taken from her.
    assert status_of(enable) == 413
    assign(cora, ids[:20], ann_id, "")
    enable()
    assert donors_of(cora, "") == ids


def check_full_memory():
    ann_id, code = invite(cora, "ann")
    ann = join("ann", code)
    cora.import_sheet("Donor,Date,Amount\n" + "".join(f"{n},2026-01-01,5\n" for n in range(1000)))
    ids = donors_of(cora, "")
    assign(cora, ids, "", ann_id)
    contact = {"channel": "call", "day": "2026-01-01", "note": "🌻" * 1000}

    def write_notes():
        for donor_id in ids * 20:
            ann.call(
                "contacts/log", donor_id=donor_id, gifts_seen=1, reason="thanks", contact=contact
            )

    assert status_of(write_notes) == 507
    disable(cora, ann_id)
    assert status_of(lambda: ann.call("account/me")) == 401


def check_more_memory_helps():
    donors = cora.call("donors/list")
    assert len(donors) == 1000
    cora.call("gifts/record", donor_id=donors[0]["id"], amount="5", day="2026-01-02", note="")


with open("server.log", "w") as log, serve(cora, log):
    check_donors_too_large_for_one_change()
with open("server.log", "w") as log, serve(cora, log, DATA="small", STET_MEMORY="48M"):
    check_full_memory()
with open("server.log", "w") as log, serve(cora, log, DATA="small", STET_MEMORY="256M"):
    check_more_memory_helps()
