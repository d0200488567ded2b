#!/usr/bin/env python3
"""Deletes a font's classes, once Postgres has noted that they left it hardly any records.

The plan takes seconds, or else minutes, if it's run by plans that were made for the small moves
before it.
"""
import sys

sys.dont_write_bytecode = True
from harness import (
    TABLES, call, check_spacing, kern, new_font, on_both_sides, psql, running_server, short_names, within,
)

glyphs = short_names[:400]
classes = on_both_sides([f"c{digit}" for digit in range(10)])

for moves in [10, 40]:
    with running_server(f"moves_{moves}"):
        font = new_font("Even", glyphs)
        kern(font, {(f"g{i}", f"g{j}"): -40 for i in range(400) for j in range(400) if (i + j) % 2 == 0})
        steps = [{"create": {**each, "glyphs": glyphs[int(each["name"][1])::10]}} for each in classes]
        assert call("POST", f"{font}/plans", {"steps": steps})["records"] == 50

        psql(f"vacuum analyze {TABLES}")  # as Postgres would by itself in a minute or two
        for to in ["c2", "c0"] * (moves // 2):
            call("POST", f"{font}/moves", {"side": "left", "glyphs": ["g0"], "to": to})

        with within(30):
            reply = call("POST", f"{font}/plans", {"steps": [{"delete": each} for each in classes]})
        counts = [reply[name] for name in ["revision", "written", "discarded", "records"]]
        assert counts == [moves + 4, 80_000, 50, 80_000]
        check_spacing(font, {("g0", "g2"): -40, ("g0", "g1"): 0})
