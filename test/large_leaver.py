#!/usr/bin/env python3
"""Checks that someone can be shut out, however much they've saved."""
import re
import time
import urllib.error

from built_server import PASSWORD, Browser, serve

cora = Browser()


def mailed_codes():
    with open("server.log") as log:
        return re.findall(r"/reset#([\w.-]+)", log.read())


def invite(name):
    """Returns their id, and the code in their link."""
    earlier = len(mailed_codes())
    cora.call("people/invite", name=name, email=f"{name}@example.com", role="volunteer")
    for _ in range(300):
        if len(mailed_codes()) > earlier:
            break
        time.sleep(0.1)
    return cora.call("people/list")[-1]["id"], mailed_codes()[earlier]


def join(name, code):
    browser = Browser()
    browser.call("reset/set_password", code=code, password=PASSWORD)
    browser.call("account/sign_in", email=f"{name}@example.com", password=PASSWORD)
    return browser


def donors_of(volunteer_id):
    return [it["id"] for it in cora.call("donors/list") if it["volunteer_id"] == volunteer_id]


def assign(ids, was, now):
    seen = [{"donor_id": it, "volunteer_id": was} for it in ids]
    cora.call("donors/assign", seen=seen, volunteer_id=now)


def fill(name, volunteer_id):
    """A volunteer can do this with their own notes in three minutes, but importing is quicker."""
    for n in range(40):
        cora.import_sheet(
            "Donor,Date,Amount,Purpose\n" + f"{name} {n},2026-01-01,5,{'x' * 1000}\n" * 1800
        )
        assign([cora.call("donors/list")[-1]["id"]], "", volunteer_id)


def status_of(attempt):
    try:
        attempt()
    except urllib.error.HTTPError as refusal:
        return refusal.code
    return 200


def disable(person_id):
    """Makes the calls that the Team screen does."""
    try:
        cora.call("people/set_disabled", id=person_id, is_disabled=True)
    except urllib.error.HTTPError:
        cora.call("people/shut_out", id=person_id)


def check_donors_too_large_for_one_change():
    ann_id, code = invite("ann")
    ann = join("ann", code)
    fill("ann", ann_id)
    ids = donors_of(ann_id)

    def enable():
        cora.call("people/set_disabled", id=ann_id, is_disabled=False)

    enable()  # An old screen may do this, and it mustn't cost her any donors.
    assert donors_of(ann_id) == ids
    disable(ann_id)
    assert status_of(lambda: ann.call("donors/list")) == 401

    # She can't come back until her donors fit in one change, and then they're taken from her.
    assert status_of(enable) == 413
    assign(ids[:20], ann_id, "")
    enable()
    assert donors_of("") == ids


def check_full_memory():
    ann_id, code = invite("ann")
    ann = join("ann", code)
    cora.import_sheet("Donor,Date,Amount\n" + "".join(f"{n},2026-01-01,5\n" for n in range(1000)))
    ids = donors_of("")
    assign(ids, "", ann_id)
    contact = {"channel": "call", "day": "2026-01-01", "note": "🌻" * 1000}

    def write_notes():
        for donor_id in ids * 20:
            ann.call(
                "contacts/log", donor_id=donor_id, gifts_seen=1, reason="thanks", contact=contact
            )

    assert status_of(write_notes) == 507
    disable(ann_id)
    assert status_of(lambda: ann.call("account/me")) == 401


with open("server.log", "w") as log, serve(cora, log):
    check_donors_too_large_for_one_change()
with open("server.log", "w") as log, serve(cora, log, DATA="small", STET_MEMORY="48M"):
    check_full_memory()
