#!/usr/bin/env python3
"""Keeps looking up a pair in one font, while five others each take three large imports at once.

It needs what largest.py does.
"""
import json, os, sys, time, urllib.request
from concurrent.futures import ThreadPoolExecutor

sys.dont_write_bytecode = True
from largest import TOKEN, add_alder, call, check, new_font, running_server

glyphs = [f"g{number}" for number in range(440)]
body = json.dumps({"records": [{"left": left, "right": right, "value": -40} for left in glyphs for right in glyphs]}).encode()


def import_all(font):
    request = urllib.request.Request(f"{os.environ['URL']}{font}/records", body, {"authorization": f"Bearer {TOKEN}"})
    return json.load(urllib.request.urlopen(request, timeout=200))["records"]


with running_server():
    alder = add_alder()
    fonts = [new_font(f"Busy {number}", [{"name": name} for name in glyphs]) for number in range(5)]
    began, slowest = time.monotonic(), 0
    with ThreadPoolExecutor(15) as pool:
        imports = [pool.submit(import_all, font) for font in fonts * 3]
        while not all(each.done() for each in imports):
            asked = time.monotonic()
            check(alder, {("V", "o"): -40})
            slowest = max(slowest, time.monotonic() - asked)
            time.sleep(0.05)

    # One that waits for an import takes about a third of the whole time, however busy the machine is.
    took = time.monotonic() - began
    print(f"The imports took {took:.1f} s, and the slowest lookup {slowest:.2f} s")
    assert slowest < took / 5
    assert [each.result() for each in imports] == [193_600] * 15
    assert [call("GET", f"{font}/glyphs")["revision"] for font in fonts] == [4] * 5
