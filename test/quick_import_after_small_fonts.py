#!/usr/bin/env python3
"""Imports a large font into a database whose statistics were taken when it had one tiny font.

Each request takes a few seconds at most, or else minutes, if it's run by plans that were made for the
tiny tables.
"""
import sys

sys.dont_write_bytecode = True
from harness import GLYPHS, add_class, call, kern, new_font, psql, running_server, short_names, within


def import_font(title, size):
    """Adds rows to every table, and then deletes some from each."""
    glyphs = short_names[:size]
    with within(60):
        font = new_font(title, glyphs, components=16)
    with within(60):
        assert kern(font, {(left, right): 1 for left in glyphs for right in glyphs[:4]})["records"] == size * 4
    with within(60):
        add_class(font, "left", "Last", glyphs[-1:])
    with within(60):
        assert call("POST", f"{font}/removals", {"glyphs": glyphs[-1:]})["records"] == (size - 1) * 4


# With few connections, the small fonts leave their plans on all of them.
with running_server(SQL_POOL="4"):
    import_font("Trial", 5)
    psql("vacuum analyze")
    for number in range(8):
        import_font(f"Small {number}", 5)
    import_font("Large", GLYPHS)
