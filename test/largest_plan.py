#!/usr/bin/env python3
"""Previews and makes a plan of 1,000 steps in the largest font, and repeats a reply of over 1 MiB."""
import json, sys, time
from concurrent.futures import ThreadPoolExecutor

sys.dont_write_bytecode = True
from harness import (
    RECORDS, SIDES, call, check_spacing, kern, long_names, new_font, packed_records, rng, running_server,
)

with running_server():
    font = new_font("Full", long_names, components=1)
    values = packed_records(long_names)
    assert kern(font, values)["records"] == RECORDS

    # Every glyph joins a class on each side, so every pair is reworked.
    classes = [
        {"side": side, "name": f"C{number:03}", "glyphs": sorted(long_names[number * 20:number * 20 + 20])}
        for side in SIDES for number in range(500)
    ]
    plan = {"steps": [{"create": each} for each in classes]}

    # Four previews would hold every core, if they worked on one. Changes go on meanwhile.
    other = new_font("Other", ["a"])
    with ThreadPoolExecutor(4) as pool:
        previews = [pool.submit(call, "POST", f"{font}/previews", {"steps": plan["steps"][:200]}) for _ in range(4)]
        time.sleep(0.3)
        for value in range(3):
            kern(other, {("a", "a"): value})
        assert not any(preview.done() for preview in previews)
        assert all(preview.result() == previews[0].result() for preview in previews)

    preview = call("POST", f"{font}/previews?revision=2", plan)
    once = {"idempotency-key": "once"}
    reply = call("POST", f"{font}/plans?revision=2", plan, headers=once)
    assert reply == {**preview, "revision": 3} and reply["classes"] == classes
    assert len(reply["changes"]) == 1000 and reply["more"] == reply["written"] + reply["discarded"] - 1000
    assert len(json.dumps(reply, separators=(",", ":"))) > 1 << 20
    assert call("POST", f"{font}/plans?revision=2", plan, headers=once) == reply
    check_spacing(font, dict(rng.sample(list(values.items()), 200)))

    # Each glyph is built from the one before it, so they can only go from the last.
    steps = [{"remove": {"glyphs": long_names[at:at + 10]}} for at in reversed(range(0, len(long_names), 10))]
    refused = call("POST", f"{font}/plans", {"steps": steps[:998] + steps[999:]}, 409)
    assert (refused["code"], refused["step"]) == ("glyph_in_use", 999)
    assert call("POST", f"{font}/plans", {"steps": steps})["records"] == 0
