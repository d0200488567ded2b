#!/usr/bin/env python3
"""Sends the built server the largest requests that its limits allow, and checks the spacing.

Its argument is how many glyphs go in the largest class. All 10,000 take over a minute, so
slow/largest_class.sh does that.
"""
import sys

sys.dont_write_bytecode = True
from harness import (
    RECORDS, TABLES, add_class, all_items, call, check_spacing, kern, long_names, new_font, packed_records,
    psql, rng, running_server, short_names,
)


def fullest_font():
    """As many glyphs, components and records as a font can have."""
    font = new_font("Full", long_names, components=16)
    assert call("POST", f"{font}/glyphs", {"glyphs": [{"name": "x"}]}, 409)["code"] == "too_many_glyphs"
    cycle = call("PUT", f"{font}/glyphs/{long_names[0]}/components", {"components": long_names[-16:]}, 409)
    assert cycle["code"] == "built_from_itself"

    values = packed_records(long_names)
    assert kern(font, values)["records"] == RECORDS
    assert kern(font, {(long_names[-1], long_names[-1]): 1}, 409)["code"] == "too_many_records"
    sample = dict(rng.sample(list(values.items()), 50))
    for path in ["glyphs", "records"]:
        assert len(call("GET", f"{font}/{path}")["items"]) == 1000

    add_class(font, "left", "First", long_names[:200])
    add_class(font, "left", "Second", long_names[200:400])
    add_class(font, "right", "All", long_names[:500])
    merged = call("POST", f"{font}/merges", {"side": "left", "classes": ["First", "Second"], "into": "All"})
    assert merged["records"] == 1 + sum(value == 10 for value in values.values())
    check_spacing(font, sample)

    assert call("POST", f"{font}/removals", {"glyphs": long_names[:-1]}, 409)["code"] == "glyph_in_use"
    assert call("POST", f"{font}/removals", {"glyphs": long_names})["records"] == 0


def widest_font(size):
    """Classes that hold every glyph, so that one change reworks every pair."""
    glyphs, most = long_names[:size], size * 3 // 5
    font = new_font("Wide", glyphs)
    add_class(font, "left", "Most", glyphs[:most])
    add_class(font, "right", "All", glyphs)
    call("POST", f"{font}/splits", {"side": "left", "class": "Most", "glyphs": glyphs[:10], "into": "Rest"})
    call("POST", f"{font}/moves", {"side": "left", "glyphs": glyphs[most:], "to": "Rest"})
    rest = set(glyphs[:10] + glyphs[most:])

    exceptions = {(rng.choice(glyphs), rng.choice(glyphs)): 7 for _ in range(size * 10)}
    kern(font, {("@Most", "@All"): -40, ("@Rest", "@All"): -10, **exceptions})
    merged = call("POST", f"{font}/merges", {"side": "left", "classes": ["Most", "Rest"], "into": "All"})
    assert merged["records"] == 1 + len(rest) + len(exceptions)
    assert len(call("GET", f"{font}/classes")["items"]) == 2

    # Without the right class, each glyph of Rest would need a record for every glyph.
    assert call("DELETE", f"{font}/classes/right/All", status=409)["code"] == "too_many_records"
    sample = [(rng.choice(glyphs), rng.choice(glyphs)) for _ in range(50)] + list(exceptions)[:10]
    check_spacing(font, {pair: exceptions.get(pair, -10 if pair[0] in rest else -40) for pair in sample})


def every_spacing(font):
    """The spacing of each pair that has one, worked out from what the server lists."""
    members = {(each["side"], "@" + each["name"]): each["glyphs"] for each in all_items(f"{font}/classes")}
    spacing = {}
    weakest_first = lambda record: (record["left"][0] != "@", record["right"][0] != "@")
    for record in sorted(all_items(f"{font}/records"), key=weakest_first):
        for left in members.get(("left", record["left"]), [record["left"]]):
            for right in members.get(("right", record["right"]), [record["right"]]):
                spacing[left, right] = record["value"]
    return {pair: value for pair, value in spacing.items() if value != 0}


def ordinary_font():
    """More glyphs and records than fit on a page. Every pair is compared after each kind of change."""
    glyphs = short_names[:1200]
    font = new_font("Ordinary", glyphs)
    classes = [f"@C{number}" for number in range(12)]
    for at, name in enumerate(classes):
        add_class(font, "left", name[1:], glyphs[at * 25:at * 25 + 25])
        add_class(font, "right", name[1:], glyphs[at:300:12])

    pick = lambda: rng.choice(rng.choice([classes, glyphs[:300], glyphs]))
    kern(font, {(pick(), pick()): rng.choice([-40, -10, 0, 15]) for _ in range(4000)})
    expected = every_spacing(font)
    for method, path, body in [
        ("POST", "merges", {"side": "left", "classes": ["C0", "C1", "C2"], "into": "Merged"}),
        ("POST", "merges", {"side": "right", "classes": ["C3", "C4"], "into": "C4"}),
        ("POST", "splits", {"side": "left", "class": "Merged", "glyphs": glyphs[10:40], "into": "Split"}),
        ("POST", "moves", {"side": "right", "glyphs": glyphs[290:320], "to": "C5"}),
        ("DELETE", "classes/right/C6", None),
        ("POST", "removals", {"glyphs": glyphs[::7]}),
    ]:
        call(method, f"{font}/{path}", body)
        if path == "removals":
            removed = set(body["glyphs"])
            expected = {pair: value for pair, value in expected.items() if removed.isdisjoint(pair)}
        assert every_spacing(font) == expected, path

    check_spacing(font, dict(rng.sample(list(expected.items()), 50)))


def take_statistics():
    """A font that's imported after this used to look empty, and took minutes to list."""
    new_font("Earlier", long_names[:1000], components=1)
    psql(f"analyze {TABLES}")


with running_server():
    ordinary_font()
    widest_font(int(sys.argv[1]) if len(sys.argv) > 1 else 2000)
    take_statistics()
    fullest_font()
