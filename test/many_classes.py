#!/usr/bin/env python3
"""Has one plan delete 10,000 classes and their records.

It needs what largest.py does. That takes a second or two, or else minutes, if Postgres reads all of
the font's records for each class.
"""
import sys, time

sys.dont_write_bytecode = True
from largest import RECORDS, call, kern, names, new_font, rng, running_server

with running_server():
    glyphs = names[:5000]
    font = new_font("Many", [{"name": name} for name in glyphs])
    steps = [{"create": {"side": side, "name": name, "glyphs": [name]}} for side in ["left", "right"] for name in glyphs]
    for at in range(0, len(steps), 1000):
        call("POST", f"{font}/plans", {"steps": steps[at:at + 1000]})
    records = kern(font, {(f"@{rng.choice(glyphs)}", f"@{rng.choice(glyphs)}"): 5 for _ in range(RECORDS)})["records"]

    began = time.monotonic()
    reply = call("POST", f"{font}/plans", {"steps": [{"remove": {"glyphs": glyphs}}]})
    assert time.monotonic() - began < 40
    assert (len(reply["classes"]), reply["discarded"], reply["records"]) == (len(steps), records, 0)
