#!/usr/bin/env python3
"""Sends the same requests, of every kind, to databases that have had different pasts.

Postgres has to read about as much for them in each. That doesn't depend on the machine, but misses
work that reads nothing, so each request's time is compared too.
"""
import random, sys, time

sys.dont_write_bytecode = True
from harness import (
    TABLES, add_lone_classes, all_items, call, kern, new_font, on_both_sides, psql, running_server,
    short_names, work_done,
)

SIZE = 1000


def fill(title, size, timed=lambda name, send: send()):
    """Adds a font with rows in every table, and records of all four kinds."""
    glyphs, rng = short_names[:size], random.Random(1)
    font = timed("add glyphs", lambda: new_font(title, glyphs, components=4))
    classes = on_both_sides(glyphs[::2])
    timed("create classes", lambda: add_lone_classes(font, classes))
    parties = glyphs + [f"@{name}" for name in glyphs[::2]]
    values = {(rng.choice(parties), rng.choice(parties)): 5 for _ in range(size * 15)}
    timed("add records", lambda: kern(font, values))
    return font, glyphs, classes, values


def use_font(title, size):
    """Fills a font, reads it, changes it and empties it. Returns each request's time."""
    times = {}

    def timed(name, send):
        began = time.monotonic()
        reply = send()
        times[name] = time.monotonic() - began
        return reply

    font, glyphs, classes, values = fill(title, size, timed)
    for name in ["glyphs", "classes", "records"]:
        timed(f"list {name}", lambda: all_items(f"{font}/{name}"))
    timed("look up", lambda: [call("GET", f"{font}/spacing?left={name}&right=g0") for name in glyphs[::10]])
    timed("delete records", lambda: [
        call("DELETE", f"{font}/records/{left}/{right}", status=204) for left, right in list(values)[:size // 20 + 1]
    ])
    deletions = {"steps": [{"delete": each} for each in classes[2::2]]}
    for method, path, body, status in [
        ("PUT", "glyphs/g3/components", {"components": ["g0"]}, 204),
        ("POST", "classes", {"side": "left", "name": "g1", "glyphs": ["g1"]}, 201),
        ("POST", "merges", {"side": "left", "classes": ["g0", "g1"], "into": "g0"}, 200),
        ("POST", "splits", {"side": "left", "class": "g0", "glyphs": ["g1"], "into": "g1"}, 200),
        ("POST", "moves", {"side": "left", "glyphs": ["g3"], "to": "g1"}, 200),
        ("DELETE", "classes/left/g1", None, 200),
        ("POST", "previews", deletions, 200),
        ("POST", "plans", deletions, 200),
        ("POST", "removals", {"glyphs": glyphs, "classes": classes[:1]}, 200),
    ]:
        timed(f"{method} {path}", lambda: call(method, f"{font}/{path}", body, status))
    return times


def tiny_font():
    fill("Tiny", 4)


def emptied():
    use_font("Emptied", SIZE)


def nearly_emptied():
    """The tiny font's rows come last, so a vacuum can't give back the pages before them."""
    font, glyphs, _, _ = fill("Emptied", SIZE)
    tiny_font()
    call("POST", f"{font}/removals", {"glyphs": glyphs})


def large_fonts():
    for number in range(4):
        fill(f"Large {number}", SIZE)


def tiny_fonts():
    for number in range(200):
        fill(f"Tiny {number}", 2)


def nothing():
    pass


work, times = {}, {}
for at, (past, upkeep) in enumerate([
    (nothing, None),
    (nothing, "vacuum analyze"),
    (tiny_font, "analyze"),
    (tiny_fonts, "vacuum analyze"),
    (emptied, "analyze"),
    (nearly_emptied, "vacuum analyze"),
    (large_fonts, None),
    (large_fonts, "vacuum analyze"),
]):
    history = f"{past.__name__}, then {upkeep}"
    with running_server(f"history_{at}"):
        psql(";".join(f"alter table {table} set (autovacuum_enabled = off)" for table in TABLES.split(",")))
        past()
    if upkeep:
        psql(f"{upkeep} {TABLES}")

    # With few connections, the small fonts leave their plans on all of them.
    before = work_done()
    with running_server(f"history_{at}", SQL_POOL="4"):
        for number in range(8):
            use_font(f"Small {number}", 4)
        times[history] = use_font("Measured", SIZE)
    work[history] = work_done() - before
    print(f"{work[history]:12,} read in {sum(times[history].values()):5.1f} s after {history}", flush=True)

assert max(work.values()) < 2 * min(work.values())
for history, each in times.items():
    for request, took in each.items():
        assert took < 3 + 5 * min(other[request] for other in times.values()), (history, request, took)
