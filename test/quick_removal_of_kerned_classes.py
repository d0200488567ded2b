#!/usr/bin/env python3
"""Has one removal empty 10,000 classes, in a font whose records are all between classes.

That takes a second or two, or else minutes, if Postgres reads all of the font's records for each
class.
"""
import sys

sys.dont_write_bytecode = True
from harness import (
    RECORDS, add_lone_classes, call, kern, long_names, new_font, on_both_sides, rng, running_server, within,
)

with running_server():
    glyphs = long_names[:5000]
    font = new_font("Many", glyphs)
    classes = on_both_sides(glyphs)
    add_lone_classes(font, classes)
    records = kern(font, {(f"@{rng.choice(glyphs)}", f"@{rng.choice(glyphs)}"): 5 for _ in range(RECORDS)})["records"]

    with within(40):
        reply = call("POST", f"{font}/plans", {"steps": [{"remove": {"glyphs": glyphs}}]})
    assert (len(reply["classes"]), reply["discarded"], reply["records"]) == (len(classes), records, 0)
