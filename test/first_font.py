#!/usr/bin/env python3
"""Adds the first large font to a database that has no statistics, or only those of a tiny font."""
import sys

sys.dont_write_bytecode = True
from harness import (
    GLYPHS, RECORDS, TABLES, add_alder, add_lone_classes, all_items, kern, new_font, on_both_sides, psql,
    running_server, scattered_records, short_names, within,
)

with running_server():
    glyphs = short_names[:5000]
    font = new_font("Classed", glyphs)
    add_lone_classes(font, on_both_sides(glyphs))
    values = scattered_records([f"@{name}" for name in glyphs])
    with within(35):
        assert kern(font, values)["records"] == RECORDS

with running_server("analyzed"):
    add_alder()
    psql(f"analyze {TABLES}")
    font = new_font("Built", short_names, components=16)
    with within(10):
        assert len(all_items(f"{font}/glyphs")) == GLYPHS
