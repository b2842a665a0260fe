#!/usr/bin/env python3
"""Runs the built server at a real orchestra's size, and checks it against sums worked out here.

All the sections save their entries at the same time. A crew then follows a long program's
changeovers, with only what the packing list put on the truck.
"""
import json
import os
import random
import subprocess
import time
import urllib.request
from collections import Counter
from concurrent.futures import ThreadPoolExecutor

REPERTOIRE_SIZE, PROGRAM_SIZE = 300, 30
LOGIN = {"email": "admin@example.com", "password": "a-long-password"}
SEAT_NAMES = {"chair": "Chairs", "stool": "High stools", "bench": "Benches"}

browser = urllib.request.build_opener(
    urllib.request.HTTPCookieProcessor(), urllib.request.ProxyHandler({})
)
dice = random.Random(1)


def call(route, **arguments):
    request = urllib.request.Request(
        f"{os.environ['URL'].rstrip('/')}/_calls/{route}",
        json.dumps(arguments).encode(),
        {"content-type": "application/json"},
    )
    with browser.open(request, timeout=30) as reply:
        return json.loads(reply.read() or "null")


def lead_every_section():
    call("account/sign_in", **LOGIN)
    call("standard_orchestra/set_up")
    my_id = call("people/list")[0]["id"]
    sections = call("sections/list")
    for section in sections:
        was = section["details"]
        change = {"was": was, "now": {**was, "leader_ids": [my_id]}}
        call("sections/update", id=section["id"], change=change)
    return sections


def draw_entry(seating, instruments):
    """Returns a section's needs, and what they should put on stage."""
    players = dice.choice([0, 1, 2, 3, 7, 12, 15])
    picked = [(it, dice.randint(1, 4)) for it in dice.sample(instruments, min(players, 2))]
    items = Counter({it["name"]: count for it, count in picked})
    items["Stands"] = players if seating["stands"] == "own" else players - players // 2
    if "seat" in seating:
        items[SEAT_NAMES[seating["seat"]]] = players
    listed = [{"instrument_id": it["id"], "count": count} for it, count in picked]
    return {"players": players, "instruments": listed, "note": ""}, items


def fill_repertoire(sections):
    """Returns each piece's setup, by its id."""
    instruments, setups, saves = call("instruments/list"), {}, []
    for number in range(REPERTOIRE_SIZE):
        piece_id = call("pieces/add", details={"title": f"Dance {number}", "composer": "Haydn"})
        setups[piece_id] = Counter()
        for section in sections:
            needs, items = draw_entry(section["details"]["seating"], instruments)
            setups[piece_id] += items
            saves.append(dict(piece_id=piece_id, section_id=section["id"], change={"now": needs}))
    with ThreadPoolExecutor(len(sections)) as leaders:
        list(leaders.map(lambda save: call("entries/save", **save), saves))
    return setups


def counted(loads):
    return Counter({load["name"]: load["count"] for load in loads})


def check_concert(setups):
    program_id = call("programs/add", details={"title": "Marathon", "venue": ""})
    order = dice.choices(list(setups), k=PROGRAM_SIZE)
    for piece_id in order:
        call("running_order/add_piece", program_id=program_id, piece_id=piece_id)

    began = time.monotonic()
    lines = call("packing/of_program", program_id=program_id)["lines"]
    sheet = call("cue_sheet/of_program", program_id=program_id)
    print(f"The packing list and changeovers took {time.monotonic() - began:.3f} s.")

    truck = counted(line["load"] for line in lines)
    items = {item for piece_id in order for item in setups[piece_id]}
    assert truck == {item: max(setups[piece_id][item] for piece_id in order) for item in items}

    stage = Counter()
    assert len(sheet["cues"]) == len(order)
    for piece_id, cue in zip(order, sheet["cues"]):
        off, on = counted(cue["change"]["carry_off"]), counted(cue["change"]["carry_on"])
        assert not off - stage, "something is carried off that isn't there"
        stage = stage - off + on
        assert stage == setups[piece_id] and not stage - truck
    assert counted(sheet["strike"]["carry_off"]) == stage


settings = {"ADMIN_EMAIL": LOGIN["email"], "ADMIN_PASSWORD": LOGIN["password"], "DATA": "data"}
server = subprocess.Popen(os.environ["PROGRAM"], env=os.environ | settings, stdout=subprocess.PIPE)
try:
    assert server.stdout.readline().startswith(b"ready")
    check_concert(fill_repertoire(lead_every_section()))
finally:
    server.terminate()
    server.wait()
