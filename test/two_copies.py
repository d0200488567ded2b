#!/usr/bin/env python3
"""Copies a font from two servers that share a database, while every kind of change is made to it.
Then has plans that name one revision race on both.

It uses the port after PORT too.
"""
import random, sys
from concurrent.futures import ThreadPoolExecutor

sys.dont_write_bytecode = True
from harness import PORT, call, running_server, send, within

PORTS = [PORT, PORT + 1]
DESIGNERS, REVIEWERS, ROUNDS = 2, 3, 15


def ask(method, path, body=None, port=None):
    """Asks either copy about font 1. Returns none if the font isn't at the revision that's named."""
    with within(60):
        status, reply = send(method, f"/fonts/1/{path}", body, port=port or random.choice(PORTS))
    if "?revision=" in path and status == 409 and reply["code"] == "font_changed":
        return None
    assert status // 100 == 2, (method, path, status, reply)
    return reply


def changes(designer):
    """One of each kind. They use only this designer's names, and leave none of them behind."""
    a, b, c = (f"{letter}{designer}" for letter in "abc")
    return [
        ("POST", "glyphs", {"glyphs": [{"name": name} for name in (a, b, c)]}),
        ("PUT", f"glyphs/{c}/components", {"components": [a]}),
        ("POST", "records", {"records": [{"left": left, "right": c, "value": -40} for left in (a, b, c)]}),
        ("DELETE", f"records/{c}/{c}", None),
        ("POST", "classes", {"side": "left", "name": a, "glyphs": [a, b]}),
        ("POST", "splits", {"side": "left", "class": a, "glyphs": [b], "into": b}),
        ("POST", "moves", {"side": "left", "glyphs": [c], "to": b}),
        ("POST", "merges", {"side": "left", "classes": [a, b], "into": c}),
        ("POST", "plans", {"steps": [
            {"split": {"side": "left", "class": c, "glyphs": [a], "into": a}},
            {"move": {"side": "left", "glyphs": [b], "to": None}},
            {"delete": {"side": "left", "name": a}},
        ]}),
        ("DELETE", f"classes/left/{c}", None),
        ("POST", "removals", {"glyphs": [a, b, c]}),
    ]


def design(designer):
    for method, path, body in changes(designer) * ROUNDS:
        ask(method, path, body)


def review(designers, seen):
    """Takes copies as README.md says. `seen` has what each list showed at each revision."""
    while not all(designer.done() for designer in designers):
        query = ""
        for name in random.sample(["glyphs", "classes", "records"], 3):
            if (page := ask("GET", name + query)) is None:
                break
            assert query in ("", f"?revision={page['revision']}")
            query = f"?revision={page['revision']}"
            assert seen.setdefault((name, page["revision"]), page) == page, (name, page)


def race_plans(revision):
    """Eight designers preview a plan each, and send it at that revision. Only one can be made."""
    ask("POST", "glyphs", {"glyphs": [{"name": "a"}]})
    plans = [{"steps": [{"create": {"side": "left", "name": f"C{n}", "glyphs": ["a"]}}]} for n in range(8)]
    previews = [ask("POST", f"previews?revision={revision + 1}", plan) for plan in plans]
    assert all(previews)

    def make(number):
        reply = ask("POST", f"plans?revision={revision + 1}", plans[number], PORTS[number % 2])
        assert reply in (None, {**previews[number], "revision": revision + 2})
        return reply is not None

    with ThreadPoolExecutor(len(plans)) as pool:
        assert sum(pool.map(make, range(len(plans)))) == 1
    assert ask("POST", f"removals?revision={revision + 2}", {"glyphs": ["a"]})


with running_server(ports=PORTS):
    call("POST", "/fonts", {"name": "Alder"}, 201)
    seen = {}
    with ThreadPoolExecutor(DESIGNERS + REVIEWERS) as pool:
        designers = [pool.submit(design, number) for number in range(DESIGNERS)]
        reviewers = [pool.submit(review, designers, seen) for _ in range(REVIEWERS)]
        for task in designers + reviewers:
            task.result()

    made = DESIGNERS * ROUNDS * len(changes(0))
    for port in PORTS:
        assert ask("GET", "glyphs", port=port) == {"items": [], "revision": made}
    print(f"{made} changes, and pages of {len({revision for _, revision in seen})} revisions")
    for race in range(ROUNDS):
        race_plans(made + race * 3)
