#!/usr/bin/env python3
"""Takes mailings to 5,000 donors through the built server, with every text at its longest."""
import datetime

from built_server import Browser, serve

DONORS = 5000
cora = Browser()
call = cora.call


def owed():
    split = call("giving/overview", period="last_year")["split"]
    return float(split["owed_thanks"]), float(split["owed_update"])


def import_donors(day):
    """A sheet has to fit in one request."""
    for first in range(0, DONORS, 1000):
        cora.import_sheet(
            "Donor,Date,Amount,Purpose,Email,Address\n"
            + "".join(
                f'{n:n>100},{day},10,{"p" * 1000},{"e" * 254},"{"a" * 248}\nLeeds"\n'
                for n in range(first, first + 1000)
            )
        )


def draw_up(reason):
    mailing_id = call("mailings/draw_up", title="t" * 100, reason=reason, medium="letter")
    recipients = call("mailing_lists/detail", id=mailing_id)["recipients"]
    assert len(recipients) == DONORS and recipients[0]["address"].endswith("a\nLeeds")
    return mailing_id, [it["id"] for it in recipients]


def log(reason, day):
    mailing_id, _ = draw_up(reason)
    assert call("mailing_entries/forecast", id=mailing_id, day=day)["entered_count"] == DONORS
    tally = call("mailing_entries/log", id=mailing_id, day=day, note="n" * 1000)
    assert tally == {"entered_count": DONORS, "skipped_count": 0}
    return mailing_id


with serve(cora):
    today = datetime.date.fromisoformat(call("charity/current")["today"])
    import_donors(f"{today.year - 1}-06-01")
    assert owed() == (50_000, 0)

    draft_id, donor_ids = draw_up("thanks")
    assert len(call("mailing_entries/forecast", id=draft_id, day="2000-01-01")["skipped"]) == DONORS
    call("mailings/take_off", id=draft_id, donor_ids=donor_ids[1:])
    assert call("mailing_lists/all")[0]["listed_count"] == 1
    call("mailings/discard", id=draft_id)
    call("mailings/discard", id=draw_up("thanks")[0])

    log("thanks", str(today))
    assert owed() == (0, 50_000)
    update_id = log("update", str(today))
    assert owed() == (0, 0)
    welcome = str(today + datetime.timedelta(14))
    assert [it["welcome_day"] for it in call("donors/list")] == [welcome] * DONORS

    call("mailing_entries/strike_one", id=update_id, donor_id=donor_ids[0])
    assert owed() == (0, 10)
    call("mailing_entries/strike", id=update_id)
    assert owed() == (0, 50_000)
