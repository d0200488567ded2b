#!/usr/bin/env python3
"""Keeps looking up a pair in one font, while five others each take three large imports at once."""
import json, sys, time
from concurrent.futures import ThreadPoolExecutor

sys.dont_write_bytecode = True
from harness import add_alder, call, check_spacing, new_font, running_server, short_names

glyphs = short_names[:440]

# It's encoded once, so that the lookups don't wait for this script.
body = json.dumps({"records": [{"left": left, "right": right, "value": -40} for left in glyphs for right in glyphs]}).encode()

with running_server():
    alder = add_alder()
    fonts = [new_font(f"Busy {number}", glyphs) for number in range(5)]
    began, slowest = time.monotonic(), 0
    with ThreadPoolExecutor(15) as pool:
        imports = [pool.submit(call, "POST", f"{font}/records", body) for font in fonts * 3]
        while not all(each.done() for each in imports):
            asked = time.monotonic()
            check_spacing(alder, {("V", "o"): -40})
            slowest = max(slowest, time.monotonic() - asked)
            time.sleep(0.05)

    # One that waits for an import takes about a third of the whole time, however busy the machine is.
    took = time.monotonic() - began
    print(f"The imports took {took:.1f} s, and the slowest lookup {slowest:.2f} s")
    assert slowest < took / 5
    assert [each.result()["records"] for each in imports] == [193_600] * 15
    assert [call("GET", f"{font}/glyphs")["revision"] for font in fonts] == [4] * 5
