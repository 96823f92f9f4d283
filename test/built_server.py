"""Starts the built server for a script, and calls it as the page would."""
import contextlib
import json
import os
import re
import subprocess
import time
import urllib.error
import urllib.request

URL, PASSWORD = os.environ["URL"], "only-for-this-test"


class Browser:
    def __init__(self):
        self.opener = urllib.request.build_opener(
            urllib.request.HTTPCookieProcessor(), urllib.request.ProxyHandler({})
        )

    def call(self, export, /, **arguments):
        request = urllib.request.Request(
            f"{URL}/_calls/{export}",
            json.dumps(arguments).encode(),
            {"content-type": "application/json", "origin": URL},
        )
        began = time.monotonic()
        with self.opener.open(request, timeout=60) as reply:
            body = reply.read()
        took = time.monotonic() - began
        if took > 0.05:
            print(f"{export} took {took:.2f} s")
        return json.loads(body or "null")

    def import_sheet(self, sheet):
        preview = self.call("gift_import/preview", sheet=sheet)
        self.call("gift_import/save", sheet=sheet, seen=preview)
        return preview


@contextlib.contextmanager
def serve(coordinator, log=None, **settings):
    """Signs `coordinator` in to a new server, which prints its mail to `log`."""
    email = "cora@example.com"
    settings |= {"ADMIN_EMAIL": email, "ADMIN_PASSWORD": PASSWORD, "SMTP": "log"}
    with subprocess.Popen(
        [os.environ["PROGRAM"]], env=os.environ | settings, stdout=log, stderr=log
    ) as server:
        try:
            for _ in range(300):
                try:
                    coordinator.opener.open(f"{URL}/healthz", timeout=5).close()
                    break
                except OSError:
                    time.sleep(0.1)
            coordinator.call("account/sign_in", email=email, password=PASSWORD)
            yield
        finally:
            server.terminate()


def mailed_codes():
    with open("server.log") as log:
        return re.findall(r"/reset#([\w.-]+)", log.read())


def invite(cora, name):
    """Returns their id, and the code in their link."""
    earlier = len(mailed_codes())
    cora.call("people/invite", name=name, email=f"{name}@example.com", role="volunteer")
    for _ in range(300):
        if len(mailed_codes()) > earlier:
            break
        time.sleep(0.1)
    return cora.call("people/list")[-1]["id"], mailed_codes()[earlier]


def join(name, code):
    browser = Browser()
    browser.call("reset/set_password", code=code, password=PASSWORD)
    browser.call("account/sign_in", email=f"{name}@example.com", password=PASSWORD)
    return browser


def donors_of(cora, volunteer_id):
    return [it["id"] for it in cora.call("donors/list") if it["volunteer_id"] == volunteer_id]


def assign(cora, ids, was, now):
    seen = [{"donor_id": it, "volunteer_id": was} for it in ids]
    cora.call("donors/assign", seen=seen, volunteer_id=now)


def status_of(attempt):
    try:
        attempt()
    except urllib.error.HTTPError as refusal:
        return refusal.code
    return 200


def disable(cora, person_id):
    """Makes the calls that the Team screen does, from opening it to disabling someone."""
    for query in ["account/me", "charity/current", "people/list", "people/donor_counts"]:
        cora.call(query)
    try:
        cora.call("people/set_disabled", id=person_id, is_disabled=True)
    except urllib.error.HTTPError:
        cora.call("people/shut_out", id=person_id)
