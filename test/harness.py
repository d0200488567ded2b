"""What the scripts in test/ share: starting the built server, calling it, and making large fonts.

`stet test --scripts` gives each script what this needs, which is PROGRAM, PORT and an empty database
in DATABASE_URL. It also needs psql.
"""
import contextlib, json, os, random, subprocess, time, urllib.error, urllib.parse, urllib.request

GLYPHS, RECORDS = 10_000, 200_000
PORT = int(os.environ["PORT"])
TOKEN = "a token for this script alone"
TABLES = "glyph, component, kerning_class, class_member, kerning_record"
SIDES = ["left", "right"]
rng = random.Random(1)
short_names = [f"g{number}" for number in range(GLYPHS)]
long_names = [name.ljust(63, "_") for name in short_names]


# The server and its database

@contextlib.contextmanager
def running_server(schema="public", ports=[PORT], **settings):
    """Starts a copy on each port, all at once.

    Another schema is as good as another empty database. `psql` uses the last server's.
    """
    os.environ["PGOPTIONS"] = f"-c search_path={schema} -c client_min_messages=warning"
    psql(f"create schema if not exists {schema}")
    url = os.environ["DATABASE_URL"]
    settings["DATABASE_URL"] = f"{url}{'&' if '?' in url else '?'}schema={schema}"
    environment = {**os.environ, "ADMIN_TOKEN": TOKEN, **settings}
    servers = [subprocess.Popen([os.environ["PROGRAM"]], env={**environment, "PORT": str(port)}) for port in ports]
    try:
        for port in ports:
            wait_until_up(port)
        yield
    finally:
        for server in servers:
            server.terminate()
            server.wait()


def wait_until_up(port):
    for _ in range(300):
        try:
            return urllib.request.urlopen(f"http://127.0.0.1:{port}/healthz")
        except OSError:
            time.sleep(0.1)


def psql(statement):
    command = ["psql", os.environ["DATABASE_URL"], "-qAtc", statement]
    return subprocess.run(command, check=True, stdout=subprocess.PIPE, text=True).stdout


# Measuring

@contextlib.contextmanager
def within(seconds):
    began = time.monotonic()
    yield
    assert (took := time.monotonic() - began) < seconds, f"it took {took:.1f} s"


def work_done():
    """How many rows and index pages Postgres has read in all. The server has to have stopped, since
    a connection may only report those as it closes."""
    while psql("select 1 from pg_stat_activity where datname = current_database() and pid <> pg_backend_pid() and backend_type = 'client backend'"):
        time.sleep(0.05)
    return int(psql("""
        select sum(seq_tup_read + idx_tup_fetch + idx_blks_hit + idx_blks_read)
        from pg_stat_user_tables tables join pg_statio_user_tables using (relid)
        where tables.schemaname = current_schema()"""))


# Requests

def send(method, path, body=None, headers={}, port=PORT):
    """Returns the reply's status and JSON. A body of bytes is sent as it is."""
    request = urllib.request.Request(
        f"http://127.0.0.1:{port}{path}",
        method=method,
        data=body if body is None or isinstance(body, bytes) else json.dumps(body).encode(),
        headers={"authorization": f"Bearer {TOKEN}", "content-type": "application/json", **headers},
    )
    began = time.monotonic()
    try:
        reply = urllib.request.urlopen(request, timeout=200)
    except urllib.error.HTTPError as refusal:
        reply = refusal
    text = reply.read().decode()
    if (took := time.monotonic() - began) > 0.2:
        print(f"{took:5.1f} s  {method} {path[:40]}  {text[:70]}", flush=True)
    return reply.status, json.loads(text or "null")


def call(method, path, body=None, status=200, **options):
    """Returns the reply's JSON, which has to come with that status."""
    answered, reply = send(method, path, body, **options)
    assert answered == status, (method, path, answered, reply)
    return reply


def all_items(path):
    page = call("GET", path)
    items = page["items"]
    while page.get("next"):
        page = call("GET", f"{path}?revision={page['revision']}&after={urllib.parse.quote(page['next'])}")
        items += page["items"]
    return items


def check_spacing(font, values):
    for (left, right), value in values.items():
        assert call("GET", f"{font}/spacing?left={left}&right={right}")["spacing"] == value


# Fonts

def new_font(title, names, components=0):
    """Returns the font's path. Each glyph is built from that many of those just before it."""
    font = f"/fonts/{call('POST', '/fonts', {'name': title}, 201)['id']}"
    glyphs = [{"name": name, "components": names[max(at - components, 0):at]} for at, name in enumerate(names)]
    assert call("POST", f"{font}/glyphs", {"glyphs": glyphs}, 201)["glyphs"] == len(names)
    return font


def add_class(font, side, name, glyphs):
    call("POST", f"{font}/classes", {"side": side, "name": name, "glyphs": glyphs}, 201)


def add_lone_classes(font, classes):
    """Each class has a side and a name, and gets just the glyph of that name."""
    steps = [{"create": {**each, "glyphs": [each["name"]]}} for each in classes]
    for at in range(0, len(steps), 1000):
        call("POST", f"{font}/plans", {"steps": steps[at:at + 1000]})


def on_both_sides(names):
    return [{"side": side, "name": name} for side in SIDES for name in names]


def kern(font, values, status=200):
    records = [{"left": left, "right": right, "value": value} for (left, right), value in values.items()]
    return call("POST", f"{font}/records", {"records": records}, status)


def scattered_records(parties):
    """As many records as a font can have, between random pairs of these."""
    pairs = [divmod(number, len(parties)) for number in rng.sample(range(len(parties) ** 2), RECORDS)]
    return {(parties[left], parties[right]): 5 for left, right in pairs}


def packed_records(glyphs):
    """As many records as a font can have, between its first few hundred glyphs. Most are -40."""
    return {(left, right): rng.choice([-40, -40, -40, 10]) for left in glyphs[:400] for right in glyphs[:500]}


def add_alder():
    """README.md's font before the merge."""
    font = new_font("Alder", list("VWYo"))
    add_class(font, "left", "V", ["V", "W"])
    add_class(font, "left", "Y", ["Y"])
    kern(font, {("@V", "o"): -40, ("@Y", "o"): -90})
    return font
