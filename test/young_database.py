#!/usr/bin/env python3
"""Imports a large font into a database whose statistics were taken when it had one tiny font.

It needs PROGRAM, PORT, URL, psql and an empty database in DATABASE_URL. Each request takes a few
seconds at most, or else minutes, if it's run by plans that were made for the tiny tables.
"""
import json, os, subprocess, time, urllib.request

TOKEN = "a token for this script alone"


def post(path, body):
    headers = {"authorization": f"Bearer {TOKEN}", "content-type": "application/json"}
    request = urllib.request.Request(os.environ["URL"] + path, json.dumps(body).encode(), headers)
    return json.load(urllib.request.urlopen(request, timeout=60))


def import_font(title, size):
    """Adds rows to every table, and then deletes some from each."""
    font = f"/fonts/{post('/fonts', {'name': title})['id']}"
    names = [f"g{number}" for number in range(size)]
    glyphs = [{"name": name, "components": names[max(at - 16, 0):at]} for at, name in enumerate(names)]
    assert post(f"{font}/glyphs", {"glyphs": glyphs})["glyphs"] == size

    records = [{"left": left, "right": right, "value": 1} for left in names for right in names[:4]]
    assert post(f"{font}/records", {"records": records})["records"] == size * 4
    post(f"{font}/classes", {"side": "left", "name": "Last", "glyphs": names[-1:]})
    assert post(f"{font}/removals", {"glyphs": names[-1:]})["records"] == (size - 1) * 4


# With few connections, the small fonts leave their plans on all of them.
server = subprocess.Popen([os.environ["PROGRAM"]], env={**os.environ, "ADMIN_TOKEN": TOKEN, "SQL_POOL": "4"})
try:
    for _ in range(300):
        try:
            urllib.request.urlopen(os.environ["URL"] + "/healthz")
            break
        except OSError:
            time.sleep(0.1)
    import_font("Trial", 5)
    subprocess.run(["psql", os.environ["DATABASE_URL"], "-qc", "vacuum analyze"], check=True)
    for number in range(8):
        import_font(f"Small {number}", 5)
    import_font("Large", 10_000)
finally:
    server.terminate()
    server.wait()
