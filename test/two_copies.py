#!/usr/bin/env python3
"""Copies a font from two servers that share a database, while every kind of change is made to it.
Then has plans that name one revision race on both.

It needs PROGRAM, PORT and an empty database in DATABASE_URL, and uses the next port too.
"""
import json, os, random, subprocess, time, urllib.error, urllib.request
from concurrent.futures import ThreadPoolExecutor

TOKEN = "a token for this script alone"
PORTS = [int(os.environ["PORT"]), int(os.environ["PORT"]) + 1]
DESIGNERS, REVIEWERS, ROUNDS = 2, 3, 15


def call(method, path, body=None, port=None):
    request = urllib.request.Request(
        f"http://127.0.0.1:{port or random.choice(PORTS)}{path}",
        method=method,
        data=None if body is None else json.dumps(body).encode(),
        headers={"authorization": f"Bearer {TOKEN}", "content-type": "application/json"},
    )
    return json.loads(urllib.request.urlopen(request, timeout=60).read() or "null")


def changes(designer):
    """One of each kind. They use only this designer's names, and leave none of them behind."""
    a, b, c = (f"{letter}{designer}" for letter in "abc")
    return [
        ("POST", "glyphs", {"glyphs": [{"name": name} for name in (a, b, c)]}),
        ("PUT", f"glyphs/{c}/components", {"components": [a]}),
        ("POST", "records", {"records": [{"left": left, "right": c, "value": -40} for left in (a, b, c)]}),
        ("DELETE", f"records/{c}/{c}", None),
        ("POST", "classes", {"side": "left", "name": a, "glyphs": [a, b]}),
        ("POST", "splits", {"side": "left", "class": a, "glyphs": [b], "into": b}),
        ("POST", "moves", {"side": "left", "glyphs": [c], "to": b}),
        ("POST", "merges", {"side": "left", "classes": [a, b], "into": c}),
        ("POST", "plans", {"steps": [
            {"split": {"side": "left", "class": c, "glyphs": [a], "into": a}},
            {"move": {"side": "left", "glyphs": [b], "to": None}},
            {"delete": {"side": "left", "name": a}},
        ]}),
        ("DELETE", f"classes/left/{c}", None),
        ("POST", "removals", {"glyphs": [a, b, c]}),
    ]


def design(designer):
    for method, path, body in changes(designer) * ROUNDS:
        call(method, f"/fonts/1/{path}", body)


def review(designers, seen):
    """Takes copies as README.md says. `seen` has what each list showed at each revision."""
    while not all(designer.done() for designer in designers):
        query = ""
        for name in random.sample(["glyphs", "classes", "records"], 3):
            try:
                page = call("GET", f"/fonts/1/{name}{query}")
            except urllib.error.HTTPError as refusal:
                assert query and (refusal.status, json.load(refusal)["code"]) == (409, "font_changed")
                break
            assert query in ("", f"?revision={page['revision']}")
            query = f"?revision={page['revision']}"
            assert seen.setdefault((name, page["revision"]), page) == page, (name, page)


def race_plans(revision):
    """Eight designers preview a plan each, and send it at that revision. Only one can be made."""
    call("POST", "/fonts/1/glyphs", {"glyphs": [{"name": "a"}]})
    plans = [{"steps": [{"create": {"side": "left", "name": f"C{n}", "glyphs": ["a"]}}]} for n in range(8)]
    previews = [call("POST", f"/fonts/1/previews?revision={revision + 1}", plan) for plan in plans]

    def send(number):
        try:
            reply = call("POST", f"/fonts/1/plans?revision={revision + 1}", plans[number], PORTS[number % 2])
        except urllib.error.HTTPError as refusal:
            assert (refusal.status, json.load(refusal)["code"]) == (409, "font_changed")
            return False
        assert reply == {**previews[number], "revision": revision + 2}
        return True

    with ThreadPoolExecutor(len(plans)) as pool:
        assert sum(pool.map(send, range(len(plans)))) == 1
    call("POST", f"/fonts/1/removals?revision={revision + 2}", {"glyphs": ["a"]})


servers = [
    subprocess.Popen([os.environ["PROGRAM"]], env={**os.environ, "ADMIN_TOKEN": TOKEN, "PORT": str(port)})
    for port in PORTS
]
try:
    for port in PORTS:
        for _ in range(300):
            try:
                urllib.request.urlopen(f"http://127.0.0.1:{port}/healthz")
                break
            except OSError:
                time.sleep(0.1)
    call("POST", "/fonts", {"name": "Alder"})
    seen = {}
    with ThreadPoolExecutor(DESIGNERS + REVIEWERS) as pool:
        designers = [pool.submit(design, number) for number in range(DESIGNERS)]
        reviewers = [pool.submit(review, designers, seen) for _ in range(REVIEWERS)]
        for task in designers + reviewers:
            task.result()

    made = DESIGNERS * ROUNDS * len(changes(0))
    for port in PORTS:
        assert call("GET", "/fonts/1/glyphs", port=port) == {"items": [], "revision": made}
    print(f"{made} changes, and pages of {len({revision for _, revision in seen})} revisions")
    for race in range(ROUNDS):
        race_plans(made + race * 3)
finally:
    for server in servers:
        server.terminate()
        server.wait()
