#!/usr/bin/env python3
"""Imports sheets of 50,000 gifts into the built server, and reads them back.

Each is close to the largest request that the server takes. The server stops a call after 10 s of
work, so one whose work grows with the square of the book fails here.
"""
import datetime
import itertools

from built_server import Browser, serve

DONORS, GIFTS_EACH = 5000, 10
GIFTS = DONORS * GIFTS_EACH
cora = Browser()
call, import_sheet = cora.call, cora.import_sheet


def check_large_book():
    last_year = datetime.date.fromisoformat(call("charity/current")["today"]).year - 1
    sheet = "Donor,Date,Amount\n" + "".join(
        f"Donor number {donor},{last_year}-{month:02}-15,12.50\n"
        for month in range(1, GIFTS_EACH + 1)
        for donor in range(DONORS)
    )
    import_sheet(sheet)

    assert len(call("donors/list")) == DONORS
    split = call("giving/overview", period="last_year")["split"]
    assert float(split["owed_thanks"]) == DONORS * GIFTS_EACH * 12.5, split
    assert call("gift_import/preview", sheet=sheet)["gift_count"] == 0
    assert call("gift_import/preview", sheet=sheet.upper().replace(" ", "\t"))["gift_count"] == 0

    for donor in call("donors/list")[::500]:
        was = call("timeline/profile", id=donor["id"])["details"]
        renamed = was | {"name": f"{was['name']} (Leeds)"}
        call("donors/change", id=donor["id"], typed={"was": was, "now": renamed})
    assert call("gift_import/preview", sheet=sheet)["gift_count"] == 0
    check_filling_in(last_year)


def check_filling_in(last_year):
    """Every row's gift is skipped, and each sheet is close to the largest request."""
    for column, length, months in [("Phone", 1, 9), ("Email", 20, 6), ("Address", 254, 1)]:
        preview = import_sheet(
            f"Donor,Date,Amount,{column}\n"
            + "".join(
                f"Donor number {donor},{last_year}-{month:02}-15,12.50,{month:x>{length}}\n"
                for month in range(1, months + 1)
                for donor in range(DONORS)
            )
        )
        assert (preview["gift_count"], preview["filled_count"]) == (0, DONORS), preview

    donors = call("donors/list")
    assert {(it["phone"], it["email"]) for it in donors} == {("1", "x" * 19 + "1")}
    assert {it["gifts_recorded"] for it in donors} == {GIFTS_EACH}
    assert call("timeline/profile", id=donors[-1]["id"])["details"]["address"] == "x" * 253 + "1"


def check_long_history(name, day_count, amount_count):
    """Many charities enter all of their unnamed gifts under one donor."""
    days = [datetime.date(2000, 1, 1) + datetime.timedelta(n) for n in range(day_count)]

    def rows(cents):
        return [
            f"{name},{days[n % day_count]},{1 + n % amount_count}.{cents}\n" for n in range(GIFTS)
        ]

    for gifts, new_count in [(rows("25"), GIFTS), (rows("25")[::-1], 0), (rows("75"), GIFTS)]:
        assert import_sheet("Donor,Date,Amount\n" + "".join(gifts))["gift_count"] == new_count

    old_row = f"{name},{days[0]},1.25,1 Elm St\n"
    assert import_sheet("Donor,Date,Amount,Address\n" + old_row)["filled_count"] == 1

    donor_id = next(donor["id"] for donor in call("donors/list") if donor["name"] == name)
    check_each_call(donor_id, 2 * GIFTS)


def check_each_call(donor_id, gift_count):
    """Takes a donor from their thank-you to their answer, and reads each screen that shows them."""
    me, today = call("people/list")[0]["id"], call("charity/current")["today"]
    call("donors/assign", seen=[{"donor_id": donor_id, "volunteer_id": ""}], volunteer_id=me)
    assert call("contacts/unthanked", donor_id=donor_id)["more_count"] == gift_count - 5
    donor = {"donor_id": donor_id, "gifts_seen": gift_count}
    contact = {"channel": "call", "day": "2025-01-01", "note": "It mended the roof."}
    for reason in ["update", "thanks", "update"]:
        call("contacts/log", **donor, reason=reason, contact=contact)
    call("requests/open", **donor, request={"amount": None, "note": ""})
    call("requests/close", donor_id=donor_id, asked=today, outcome="declined", note="")

    lines = call("timeline/profile", id=donor_id)["lines"]
    assert len(lines) == gift_count + 5
    assert [line["position"] for line in lines if line["is_out_of_turn"]] == [gift_count]
    call("timeline/strike", donor_id=donor_id, seen=lines[0])


def check_first_year():
    gifts = call("gifts/ledger", chosen_year=2000)["gifts"]
    assert len(gifts) > 4 * GIFTS
    assert len(call("gifts/sheet", year=2000).splitlines()) == 1 + len(gifts)


with serve(cora):
    check_large_book()
    for day_count, amount_count in itertools.product([1, 9000], [1, GIFTS]):
        check_long_history(f"A {day_count} {amount_count}", day_count, amount_count)
    check_first_year()
