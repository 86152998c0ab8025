#!/usr/bin/env python3
"""Checks that the page can be read on paper and in high contrast, which both drop backgrounds."""
import json
import pathlib
import sys

sys.dont_write_bytecode = True
from chromium import open_tab

CHECKS = pathlib.Path(__file__).with_name("colors.js").read_text()
MODES = {
    "on paper": {"media": "print"},
    "in high contrast": {"forced": "active"},
    "in dark high contrast": {"forced": "active", "scheme": "dark"},
}

# Between them, these draw every kind of spending, and have each sort of control chosen.
ADDRESSES = [
    "/?payer=discovery",
    "/?kind=unused-prepaid&adopt=Forgotten+disks:search",
    "/?period=week-22&payer=unassigned&kind=unassigned&service=compute-plan&outlet=kubernetes",
]


def faults(tab, scope):
    tab.run(CHECKS)
    for name, mode in MODES.items():
        tab.emulate(scheme=mode.get("scheme", "light"))
        shapes = tab.run(f"noteShapes({json.dumps(scope)})")
        assert shapes > 0, "there's nothing to check"
        tab.emulate(**mode)
        for fault in tab.run(f"[...lostShapes(), ...faintWords({json.dumps(scope)})]"):
            yield f"{name}, {fault}"


with open_tab() as tab:
    found = []
    for address in ADDRESSES:
        tab.visit(address, width=720)
        found += faults(tab, "body")

    # A trace, with a day picked on which some of the plan was unassigned.
    tab.visit("/", width=720)
    for selector in ['[aria-label="Trace Reserved compute"]', ".day:nth-child(11)"]:
        tab.wait_for(selector)
        tab.run(f"document.querySelector({json.dumps(selector)}).click()")
    tab.wait_for(".hours")
    found += faults(tab, "dialog")

sys.exit("\n".join(dict.fromkeys(found)) or None)
