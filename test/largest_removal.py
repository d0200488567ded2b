#!/usr/bin/env python3
"""Removes 10,000 classes by name from the largest font, and previews that in 1,000 steps.

It needs what largest.py does. The removal takes seconds, or else minutes, if Postgres reads all of
the font's records for each glyph.
"""
import sys, time

sys.dont_write_bytecode = True
from largest import GLYPHS, RECORDS, call, kern, names, new_font, rng, running_server

with running_server():
    font = new_font("Full", [
        {"name": name, "components": names[max(at - 16, 0):at]} for at, name in enumerate(names)
    ])
    classes = [{"side": ["left", "right"][at % 2], "name": name} for at, name in enumerate(names)]
    for at in range(0, len(classes), 1000):
        steps = [{"create": {**each, "glyphs": [each["name"]]}} for each in classes[at:at + 1000]]
        call("POST", f"{font}/plans", {"steps": steps})
    pairs = [divmod(number, GLYPHS) for number in rng.sample(range(GLYPHS * GLYPHS), RECORDS)]
    assert kern(font, {(names[left], names[right]): 5 for left, right in pairs})["records"] == RECORDS

    # Each glyph is built from those before it, so they can only go from the last.
    assert call("POST", f"{font}/removals", {"classes": classes[:-1]}, 409)["code"] == "glyph_in_use"
    steps = [{"remove": {"classes": classes[at:at + 10]}} for at in reversed(range(0, len(classes), 10))]
    for path in ["previews", "plans"]:
        refused = call("POST", f"{font}/{path}", {"steps": steps[:998] + steps[999:]}, 409)
        assert (refused["code"], refused["step"]) == ("glyph_in_use", 999)

    preview = call("POST", f"{font}/previews", {"steps": steps})
    assert (len(preview["classes"]), preview["discarded"], preview["records"]) == (len(classes), RECORDS, 0)

    began = time.monotonic()
    reply = call("POST", f"{font}/removals", {"classes": classes})
    assert time.monotonic() - began < 60
    assert reply == {"written": 0, "discarded": RECORDS, "records": 0}
    assert call("GET", f"{font}/glyphs")["items"] == call("GET", f"{font}/classes")["items"] == []
