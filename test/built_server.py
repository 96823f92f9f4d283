"""Starts the built server for a script, and calls it as the page would."""
import contextlib
import json
import os
import subprocess
import time
import urllib.request

URL, PASSWORD = os.environ["URL"], "only-for-this-test"


class Browser:
    def __init__(self):
        self.opener = urllib.request.build_opener(
            urllib.request.HTTPCookieProcessor(), urllib.request.ProxyHandler({})
        )

    def call(self, export, /, **arguments):
        request = urllib.request.Request(
            f"{URL}/_calls/{export}",
            json.dumps(arguments).encode(),
            {"content-type": "application/json", "origin": URL},
        )
        began = time.monotonic()
        with self.opener.open(request, timeout=60) as reply:
            body = reply.read()
        took = time.monotonic() - began
        if took > 0.05:
            print(f"{export} took {took:.2f} s")
        return json.loads(body or "null")

    def import_sheet(self, sheet):
        preview = self.call("gift_import/preview", sheet=sheet)
        self.call("gift_import/save", sheet=sheet, seen=preview)
        return preview


@contextlib.contextmanager
def serve(coordinator, log=None, **settings):
    """Signs `coordinator` in to a new server, which prints its mail to `log`."""
    email = "cora@example.com"
    settings |= {"ADMIN_EMAIL": email, "ADMIN_PASSWORD": PASSWORD, "SMTP": "log"}
    with subprocess.Popen(
        [os.environ["PROGRAM"]], env=os.environ | settings, stdout=log, stderr=log
    ) as server:
        try:
            for _ in range(300):
                try:
                    coordinator.opener.open(f"{URL}/healthz", timeout=5).close()
                    break
                except OSError:
                    time.sleep(0.1)
            coordinator.call("account/sign_in", email=email, password=PASSWORD)
            yield
        finally:
            server.terminate()
