#!/usr/bin/env python3
"""Lists 10,000 glyphs and their components, when Postgres only has the statistics of a tiny font.

That takes under a second, or else a minute, if Postgres reads the whole font for each glyph.
"""
import sys

sys.dont_write_bytecode = True
from harness import GLYPHS, TABLES, add_alder, all_items, new_font, psql, running_server, short_names, within

with running_server():
    add_alder()
    psql(f"analyze {TABLES}")
    font = new_font("Built", short_names, components=16)
    with within(10):
        assert len(all_items(f"{font}/glyphs")) == GLYPHS
