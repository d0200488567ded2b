#!/usr/bin/env python3
"""Imports 200,000 records between classes, in a new database that has no statistics.

That takes seconds, or else a minute, if Postgres checks each record's keys by reading the whole font.
"""
import sys

sys.dont_write_bytecode = True
from harness import (
    RECORDS, add_lone_classes, kern, new_font, on_both_sides, running_server, scattered_records, short_names,
    within,
)

with running_server():
    glyphs = short_names[:5000]
    font = new_font("Classed", glyphs)
    add_lone_classes(font, on_both_sides(glyphs))
    values = scattered_records([f"@{name}" for name in glyphs])
    with within(35):
        assert kern(font, values)["records"] == RECORDS
