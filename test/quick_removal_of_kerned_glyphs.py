#!/usr/bin/env python3
"""Removes all of the largest font, whose records are all between glyphs, by naming 10,000 classes.

It also previews that in 1,000 steps. The removal takes seconds, or else minutes, if Postgres reads
all of the font's records for each glyph.
"""
import sys

sys.dont_write_bytecode = True
from harness import (
    RECORDS, SIDES, add_lone_classes, call, kern, long_names, new_font, running_server, scattered_records,
    within,
)

with running_server():
    font = new_font("Full", long_names, components=16)
    classes = [{"side": SIDES[at % 2], "name": name} for at, name in enumerate(long_names)]
    add_lone_classes(font, classes)
    assert kern(font, scattered_records(long_names))["records"] == RECORDS

    # Each glyph is built from those before it, so they can only go from the last.
    assert call("POST", f"{font}/removals", {"classes": classes[:-1]}, 409)["code"] == "glyph_in_use"
    steps = [{"remove": {"classes": classes[at:at + 10]}} for at in reversed(range(0, len(classes), 10))]
    for path in ["previews", "plans"]:
        refused = call("POST", f"{font}/{path}", {"steps": steps[:998] + steps[999:]}, 409)
        assert (refused["code"], refused["step"]) == ("glyph_in_use", 999)

    preview = call("POST", f"{font}/previews", {"steps": steps})
    assert (len(preview["classes"]), preview["discarded"], preview["records"]) == (len(classes), RECORDS, 0)

    with within(60):
        reply = call("POST", f"{font}/removals", {"classes": classes})
    assert reply == {"written": 0, "discarded": RECORDS, "records": 0}
    assert call("GET", f"{font}/glyphs")["items"] == call("GET", f"{font}/classes")["items"] == []
