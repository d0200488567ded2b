#!/usr/bin/env python3
"""Adds the first large font to a database that has no statistics, or only those of a tiny font.

It needs what largest.py does.
"""
import sys

sys.dont_write_bytecode = True
from largest import GLYPHS, RECORDS, TABLES, add_alder, all_items, call, kern, new_font, psql, rng, running_server, within

glyphs = [f"g{number}" for number in range(GLYPHS)]

with running_server():
    font = new_font("Classed", [{"name": name} for name in glyphs[:5000]])
    steps = [{"create": {"side": side, "name": name, "glyphs": [name]}} for side in ["left", "right"] for name in glyphs[:5000]]
    for at in range(0, len(steps), 1000):
        call("POST", f"{font}/plans", {"steps": steps[at:at + 1000]})
    pairs = [divmod(number, 5000) for number in rng.sample(range(5000 * 5000), RECORDS)]
    with within(35):
        assert kern(font, {(f"@g{left}", f"@g{right}"): 5 for left, right in pairs})["records"] == RECORDS

with running_server("analyzed"):
    add_alder()
    psql(f"analyze {TABLES}")
    font = new_font("Built", [{"name": name, "components": glyphs[max(at - 16, 0):at]} for at, name in enumerate(glyphs)])
    with within(10):
        assert len(all_items(f"{font}/glyphs")) == GLYPHS
