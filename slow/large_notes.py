#!/usr/bin/env python3
"""One volunteer logs 256 MB of notes, which is as much as a request may hold.

This takes about a minute and needs 2 GB of disk, so the gate doesn't run it. Run `stet build` first.
"""
import concurrent.futures
import contextlib
import datetime
import os
import pathlib
import sys
import tempfile

project = pathlib.Path(__file__).resolve().parent.parent
sys.path.append(str(project / "test"))
os.environ.setdefault("PROGRAM", str(project / "tmp" / "main"))
os.environ["URL"] = "http://127.0.0.1:" + os.environ.setdefault("PORT", "8090")

from built_server import Browser, assign, disable, donors_of, invite, join, serve, status_of

DONORS, NOTES_EACH = 1000, 64
cora = Browser()
call = cora.call


def write_notes(ann, ids, today):
    contact = {"channel": "call", "day": today, "note": "🌻" * 1000}

    def write_to(donor_id):
        for _ in range(NOTES_EACH):
            ann.call(
                "contacts/log", donor_id=donor_id, gifts_seen=1, reason="thanks", contact=contact
            )

    with concurrent.futures.ThreadPoolExecutor(8) as pool:
        list(pool.map(write_to, ids))


def check_screens(ann_id, last_year):
    """Makes the queries of Team, Next steps, Donors, Gifts and What we owe."""
    assert call("people/donor_counts")[ann_id] == DONORS
    assert [it["step"] for it in call("donors/list")].count("update") == DONORS
    assert float(call("gifts/ledger", chosen_year=last_year)["total"]) == 10_000
    assert float(call("giving/overview", period="last_year")["split"]["owed_update"]) == 10_000


def check_errands(last_year):
    call("donors/add", details={"name": "Sam"}, volunteer_id="")
    sheet = f"Donor,Date,Amount\nDonor 0,{last_year}-07-01,5\n"
    assert call("gift_import/preview", sheet=sheet)["gift_count"] == 1
    assert len(call("gifts/sheet", year=last_year).splitlines()) == 1 + DONORS
    mailing_id = call("mailings/draw_up", title="News", reason="update", medium="letter")
    assert len(call("mailing_lists/detail", id=mailing_id)["recipients"]) == DONORS


with tempfile.TemporaryDirectory() as data, contextlib.chdir(data), open("server.log", "w") as log:
    with serve(cora, log):
        today = call("charity/current")["today"]
        last_year = datetime.date.fromisoformat(today).year - 1
        ann_id, code = invite(cora, "ann")
        ann = join("ann", code)
        rows = [f"Donor {n},{last_year}-06-01,10\n" for n in range(DONORS)]
        cora.import_sheet("Donor,Date,Amount\n" + "".join(rows))
        ids = donors_of(cora, "")
        assign(cora, ids, "", ann_id)
        write_notes(ann, ids, today)

        disable(cora, ann_id)
        assert status_of(lambda: ann.call("account/me")) == 401
        check_screens(ann_id, last_year)
        check_errands(last_year)

    with serve(cora, log):
        check_screens(ann_id, last_year)

        # README.md's remedy for donors who are too large to unassign at once.
        for first in range(0, DONORS, 200):
            assign(cora, ids[first : first + 200], ann_id, "")
        assert donors_of(cora, ann_id) == []
