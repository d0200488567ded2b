#!/usr/bin/env python3
"""Puts 10,000 glyphs in classes, with and without statistics that were taken of a tiny font.

It compares what Postgres reads, since a busy machine could hide a plan that takes twice as long.
"""
import sys

sys.dont_write_bytecode = True
from harness import GLYPHS, SIDES, TABLES, add_alder, call, new_font, psql, running_server, short_names, work_done

work = {}
for history in ["unanalyzed", "analyzed"]:
    with running_server(history):
        add_alder()
        if history == "analyzed":
            psql(f"analyze {TABLES}")
        font = new_font("Plain", short_names)
        for side in SIDES:
            classes = [{"side": side, "name": f"c{at}", "glyphs": short_names[at:at + 10]} for at in range(0, GLYPHS, 10)]
            call("POST", f"{font}/plans", {"steps": [{"create": each} for each in classes]})
    work[history] = work_done()

print(work)
assert max(work.values()) < 2 * min(work.values())
