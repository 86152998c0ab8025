#!/usr/bin/env python3
"""Checks that the page can be read on paper and in high contrast, which both drop backgrounds."""
import json
import pathlib
import sys

sys.dont_write_bytecode = True
from chromium import open_tab

CHECKS = pathlib.Path(__file__).with_name("colors.js").read_text()
MODES = {
    "on paper": {"media": "print"},
    "in high contrast": {"forced": "active"},
    "in dark high contrast": {"forced": "active", "scheme": "dark"},
}


def faults(tab, scope):
    tab.run(CHECKS)
    for name, mode in MODES.items():
        tab.emulate(scheme=mode.get("scheme", "light"))
        shapes = tab.run(f"noteShapes({json.dumps(scope)})")
        assert shapes > 0, "there's nothing to check"
        tab.emulate(**mode)
        for fault in tab.run(f"[...new Set([...lostShapes(), ...faintWords({json.dumps(scope)})])]"):
            yield f"{name}, {fault}"


with open_tab() as tab:
    tab.visit("/?payer=discovery", width=720)
    found = list(faults(tab, ".weeks, .by-payer, .legend"))

sys.exit("\n".join(found) or None)
