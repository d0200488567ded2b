#!/usr/bin/env python3
"""Sends the built server the largest requests that its limits allow, and checks the spacing.

It needs PROGRAM, PORT, URL, psql and an empty database in DATABASE_URL. Its argument is how many
glyphs go in the largest class. All 10,000 take over a minute, so slow/largest_class.sh does that.
"""
import contextlib, json, os, random, subprocess, sys, time, urllib.error, urllib.parse, urllib.request

GLYPHS, RECORDS = 10_000, 200_000
TOKEN = "a token for this script alone"
TABLES = "glyph, component, kerning_class, class_member, kerning_record"
rng = random.Random(1)
names = [f"g{number}".ljust(63, "_") for number in range(GLYPHS)]


def call(method, path, body=None, status=200, headers={}):
    request = urllib.request.Request(
        os.environ["URL"] + path,
        method=method,
        data=None if body is None else json.dumps(body).encode(),
        headers={"authorization": f"Bearer {TOKEN}", "content-type": "application/json", **headers},
    )
    began = time.monotonic()
    try:
        reply = urllib.request.urlopen(request, timeout=200)
    except urllib.error.HTTPError as refusal:
        reply = refusal
    text = reply.read().decode()
    if (took := time.monotonic() - began) > 0.2:
        print(f"{took:5.1f} s  {method} {path[:40]}  {text[:70]}", flush=True)
    assert reply.status == status, (method, path, reply.status, text)
    return json.loads(text) if text else None


def new_font(name, glyphs):
    font = f"/fonts/{call('POST', '/fonts', {'name': name}, 201)['id']}"
    call("POST", f"{font}/glyphs", {"glyphs": glyphs}, 201)
    return font


def add_class(font, side, name, glyphs):
    call("POST", f"{font}/classes", {"side": side, "name": name, "glyphs": glyphs}, 201)


def kern(font, values, status=200):
    records = [{"left": left, "right": right, "value": value} for (left, right), value in values.items()]
    return call("POST", f"{font}/records", {"records": records}, status)


def add_alder():
    """README.md's font before the merge."""
    font = new_font("Alder", [{"name": name} for name in "VWYo"])
    add_class(font, "left", "V", ["V", "W"])
    add_class(font, "left", "Y", ["Y"])
    kern(font, {("@V", "o"): -40, ("@Y", "o"): -90})
    return font


def check(font, values):
    for (left, right), value in values.items():
        assert call("GET", f"{font}/spacing?left={left}&right={right}")["spacing"] == value


def fullest_font():
    """As many glyphs, components and records as a font can have."""
    font = new_font("Full", [
        {"name": name, "components": names[max(at - 16, 0):at]} for at, name in enumerate(names)
    ])
    assert call("POST", f"{font}/glyphs", {"glyphs": [{"name": "x"}]}, 409)["code"] == "too_many_glyphs"
    cycle = call("PUT", f"{font}/glyphs/{names[0]}/components", {"components": names[-16:]}, 409)
    assert cycle["code"] == "built_from_itself"

    values = {(left, right): rng.choice([-40, -40, -40, 10]) for left in names[:400] for right in names[:500]}
    assert kern(font, values)["records"] == RECORDS
    assert kern(font, {(names[-1], names[-1]): 1}, 409)["code"] == "too_many_records"
    sample = dict(rng.sample(list(values.items()), 50))
    for path in ["glyphs", "records"]:
        assert len(call("GET", f"{font}/{path}")["items"]) == 1000

    add_class(font, "left", "First", names[:200])
    add_class(font, "left", "Second", names[200:400])
    add_class(font, "right", "All", names[:500])
    merged = call("POST", f"{font}/merges", {"side": "left", "classes": ["First", "Second"], "into": "All"})
    assert merged["records"] == 1 + sum(value == 10 for value in values.values())
    check(font, sample)

    assert call("POST", f"{font}/removals", {"glyphs": names[:-1]}, 409)["code"] == "glyph_in_use"
    assert call("POST", f"{font}/removals", {"glyphs": names})["records"] == 0


def widest_font(size):
    """Classes that hold every glyph, so that one change reworks every pair."""
    glyphs, most = names[:size], size * 3 // 5
    font = new_font("Wide", [{"name": name} for name in glyphs])
    add_class(font, "left", "Most", glyphs[:most])
    add_class(font, "right", "All", glyphs)
    call("POST", f"{font}/splits", {"side": "left", "class": "Most", "glyphs": glyphs[:10], "into": "Rest"})
    call("POST", f"{font}/moves", {"side": "left", "glyphs": glyphs[most:], "to": "Rest"})
    rest = set(glyphs[:10] + glyphs[most:])

    exceptions = {(rng.choice(glyphs), rng.choice(glyphs)): 7 for _ in range(size * 10)}
    kern(font, {("@Most", "@All"): -40, ("@Rest", "@All"): -10, **exceptions})
    merged = call("POST", f"{font}/merges", {"side": "left", "classes": ["Most", "Rest"], "into": "All"})
    assert merged["records"] == 1 + len(rest) + len(exceptions)
    assert len(call("GET", f"{font}/classes")["items"]) == 2

    # Without the right class, each glyph of Rest would need a record for every glyph.
    assert call("DELETE", f"{font}/classes/right/All", status=409)["code"] == "too_many_records"
    sample = [(rng.choice(glyphs), rng.choice(glyphs)) for _ in range(50)] + list(exceptions)[:10]
    check(font, {pair: exceptions.get(pair, -10 if pair[0] in rest else -40) for pair in sample})


def all_items(path):
    page = call("GET", path)
    items = page["items"]
    while page.get("next"):
        page = call("GET", f"{path}?revision={page['revision']}&after={urllib.parse.quote(page['next'])}")
        items += page["items"]
    return items


def every_spacing(font):
    """The spacing of each pair that has one, worked out from what the server lists."""
    members = {(each["side"], "@" + each["name"]): each["glyphs"] for each in all_items(f"{font}/classes")}
    spacing = {}
    weakest_first = lambda record: (record["left"][0] != "@", record["right"][0] != "@")
    for record in sorted(all_items(f"{font}/records"), key=weakest_first):
        for left in members.get(("left", record["left"]), [record["left"]]):
            for right in members.get(("right", record["right"]), [record["right"]]):
                spacing[left, right] = record["value"]
    return {pair: value for pair, value in spacing.items() if value != 0}


def ordinary_font():
    """More glyphs and records than fit on a page. Every pair is compared after each kind of change."""
    glyphs = [f"g{number}" for number in range(1200)]
    font = new_font("Ordinary", [{"name": name} for name in glyphs])
    classes = [f"@C{number}" for number in range(12)]
    for at, name in enumerate(classes):
        add_class(font, "left", name[1:], glyphs[at * 25:at * 25 + 25])
        add_class(font, "right", name[1:], glyphs[at:300:12])

    pick = lambda: rng.choice(rng.choice([classes, glyphs[:300], glyphs]))
    kern(font, {(pick(), pick()): rng.choice([-40, -10, 0, 15]) for _ in range(4000)})
    expected = every_spacing(font)
    for method, path, body in [
        ("POST", "merges", {"side": "left", "classes": ["C0", "C1", "C2"], "into": "Merged"}),
        ("POST", "merges", {"side": "right", "classes": ["C3", "C4"], "into": "C4"}),
        ("POST", "splits", {"side": "left", "class": "Merged", "glyphs": glyphs[10:40], "into": "Split"}),
        ("POST", "moves", {"side": "right", "glyphs": glyphs[290:320], "to": "C5"}),
        ("DELETE", "classes/right/C6", None),
        ("POST", "removals", {"glyphs": glyphs[::7]}),
    ]:
        call(method, f"{font}/{path}", body)
        if path == "removals":
            removed = set(body["glyphs"])
            expected = {pair: value for pair, value in expected.items() if removed.isdisjoint(pair)}
        assert every_spacing(font) == expected, path

    check(font, dict(rng.sample(list(expected.items()), 50)))


def psql(statement):
    command = ["psql", os.environ["DATABASE_URL"], "-qAtc", statement]
    return subprocess.run(command, check=True, stdout=subprocess.PIPE, text=True).stdout


def work_done():
    """How many rows and index pages Postgres has read in all. The server has to have stopped, since
    a connection may only report those as it closes."""
    while psql("select 1 from pg_stat_activity where datname = current_database() and pid <> pg_backend_pid() and backend_type = 'client backend'"):
        time.sleep(0.05)
    return int(psql("""
        select sum(seq_tup_read + idx_tup_fetch + idx_blks_hit + idx_blks_read)
        from pg_stat_user_tables tables join pg_statio_user_tables using (relid)
        where tables.schemaname = current_schema()"""))


def take_statistics():
    """A font that's imported after this used to look empty, and took minutes to list."""
    new_font("Earlier", [{"name": name, "components": names[:at][-1:]} for at, name in enumerate(names[:1000])])
    psql(f"analyze {TABLES}")


@contextlib.contextmanager
def running_server(schema="public", **settings):
    """Another schema is as good as another empty database. `psql` uses the last server's."""
    os.environ["PGOPTIONS"] = f"-c search_path={schema} -c client_min_messages=warning"
    psql(f"create schema if not exists {schema}")
    url = os.environ["DATABASE_URL"]
    settings["DATABASE_URL"] = f"{url}{'&' if '?' in url else '?'}schema={schema}"
    server = subprocess.Popen([os.environ["PROGRAM"]], env={**os.environ, "ADMIN_TOKEN": TOKEN, **settings})
    try:
        for _ in range(300):
            try:
                urllib.request.urlopen(os.environ["URL"] + "/healthz")
                break
            except OSError:
                time.sleep(0.1)
        yield
    finally:
        server.terminate()
        server.wait()


@contextlib.contextmanager
def within(seconds):
    began = time.monotonic()
    yield
    assert (took := time.monotonic() - began) < seconds, f"it took {took:.1f} s"


if __name__ == "__main__":
    with running_server():
        ordinary_font()
        widest_font(int(sys.argv[1]) if len(sys.argv) > 1 else 2000)
        take_statistics()
        fullest_font()
