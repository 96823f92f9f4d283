#!/usr/bin/env python3
"""Fails if a volunteer can call an export on the book that src/privacy.stet leaves out."""
import pathlib
import re

src = pathlib.Path(__file__).resolve().parent.parent / "src"
proofs = (src / "privacy.stet").read_text()

# These use only the accounts.
NEVER_READ_DONORS = {
    "account.change_password",
    "account.sign_in",
    "reset.send_link",
    "reset.set_password",
}

for_volunteers = {
    f"{path.stem}.{name}"
    for path in src.rglob("*.stet")
    for name, parameters in re.findall(r"^export \w+ (\w+)\(([^)]*)", path.read_text(), re.M)
    if not re.search(r": Staff\b", parameters)
}
assert "requests.open" in for_volunteers

missing = [it for it in sorted(for_volunteers - NEVER_READ_DONORS) if f"{it}(" not in proofs]
assert not missing, f"Add a proof to src/privacy.stet for each of {missing}."
