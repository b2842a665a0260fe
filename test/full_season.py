#!/usr/bin/env python3
"""Runs the built server at a real orchestra's size, and checks it against sums worked out here.

All the sections save their entries at the same time, and leave a few blank. A crew follows a long
program's changeovers, with only what the packing list put on the truck. The truck is ticked off,
the leaders correct their entries and fill in the blanks, and the crew goes through it all again.
A saved tour plays a different hall each night. Last, a soloist joins and is marked tacet throughout.
"""
import json
import os
import random
import subprocess
import time
import urllib.request
from collections import Counter
from concurrent.futures import ThreadPoolExecutor

REPERTOIRE_SIZE, PROGRAM_SIZE, BOOKED_DATES = 300, 30, 200
LOGIN = {"email": "admin@example.com", "password": "a-long-password"}
SEAT_NAMES = {"chair": "Chairs", "stool": "High stools", "bench": "Benches"}

browser = urllib.request.build_opener(
    urllib.request.HTTPCookieProcessor(), urllib.request.ProxyHandler({})
)
dice = random.Random(1)

# What has been saved, and the items that it puts on stage, by piece and section.
entries = {}


def call(route, **arguments):
    request = urllib.request.Request(
        f"{os.environ['URL'].rstrip('/')}/_calls/{route}",
        json.dumps(arguments).encode(),
        {"content-type": "application/json"},
    )
    with browser.open(request, timeout=30) as reply:
        return json.loads(reply.read() or "null")


def lead_every_section():
    call("account/sign_in", **LOGIN)
    call("standard_orchestra/set_up")
    my_id = call("people/list")[0]["id"]
    sections = call("sections/list")
    for section in sections:
        was = section["details"]
        change = {"was": was, "now": {**was, "leader_ids": [my_id]}}
        call("sections/update", id=section["id"], change=change)
    return sections


def draw_entry(seating, instruments):
    """Returns a section's needs, and what they should put on stage."""
    players = dice.choice([0, 1, 2, 3, 7, 12, 15])
    picked = [(it, dice.randint(1, 4)) for it in dice.sample(instruments, min(players, 2))]
    items = Counter({it["name"]: count for it, count in picked})
    items["Stands"] = players if seating["stands"] == "own" else players - players // 2
    if "seat" in seating:
        items[SEAT_NAMES[seating["seat"]]] = players
    listed = [{"instrument_id": it["id"], "count": count} for it, count in picked]
    needs = {"players": players, "instruments": listed, "note": ""}
    if players and dice.random() < 0.2:
        needs["seats"] = items[SEAT_NAMES[seating.get("seat", "chair")]] = dice.randint(0, 20)
    if players and dice.random() < 0.2:
        needs["stands"] = items["Stands"] = dice.randint(0, 20)
    return needs, items


def save_entries(sections, places):
    """Fills in or corrects the entry for each piece and section, with every leader at work."""
    instruments, saves = call("instruments/list"), []
    for piece_id, section in places:
        needs, items = draw_entry(section["details"]["seating"], instruments)
        change = {"now": needs}
        if (piece_id, section["id"]) in entries:
            change["was"] = entries[piece_id, section["id"]][0]
        entries[piece_id, section["id"]] = needs, items
        saves.append(dict(piece_id=piece_id, section_id=section["id"], change=change))
    with ThreadPoolExecutor(len(sections)) as leaders:
        list(leaders.map(lambda save: call("entries/save", **save), saves))


def setup_of(sections, piece_id):
    """Returns what's on stage for a piece, or nothing for None."""
    keys = [(piece_id, section["id"]) for section in sections]
    return sum((entries[key][1] for key in keys if key in entries), Counter())


def blank_in(sections, piece_ids):
    return [
        section["details"]["name"]
        for section in sections
        if any((piece_id, section["id"]) not in entries for piece_id in piece_ids)
    ]


def counted(loads):
    return Counter({load["name"]: load["count"] for load in loads})


def add_program(piece_ids):
    """Returns its id and its running order. An intermission comes before every seventh piece."""
    program_id = call("programs/add", details={"title": "Marathon", "venue": ""})
    order = dice.choices(piece_ids, k=PROGRAM_SIZE - 1)
    order.append(order[0])
    for position, piece_id in enumerate(order):
        if position % 7 == 6:
            call("running_order/add_intermission", program_id=program_id)
        call("running_order/add_piece", program_id=program_id, piece_id=piece_id)
    return program_id, order


def check_truck(sections, packing, piece_ids):
    truck = counted(line["bring"] for line in packing["lines"])
    most = Counter()
    for piece_id in piece_ids:
        most |= setup_of(sections, piece_id)
    assert +truck == most
    assert packing["waiting_for"] == blank_in(sections, piece_ids)
    return truck


def check_concert(sections, program_id, order):
    """Returns the packing list."""
    began = time.monotonic()
    packing = call("packing/of_program", program_id=program_id)
    sheet = call("cue_sheet/of_program", program_id=program_id)
    print(f"The packing list and changeovers took {time.monotonic() - began:.3f} s.")
    truck = check_truck(sections, packing, order)

    cues, stage = sheet["cues"], Counter()
    assert [cue["piece"]["id"] for cue in cues] == order
    assert [cue["follows_intermission"] for cue in cues] == [i % 7 == 6 for i in range(len(order))]
    changes = [cue["change"] for cue in cues] + [sheet["strike"]]
    for before, after, change in zip([None] + order, order + [None], changes):
        off, on = counted(change["carry_off"]), counted(change["carry_on"])
        assert not off - stage, "something is carried off that isn't there"
        assert not off & on, "something is carried both ways"
        stage = stage - off + on
        assert stage == setup_of(sections, after) and not stage - truck
        assert change["waiting_for"] == blank_in(sections, [it for it in (before, after) if it])
    return packing


def check_blank_counts(sections, piece_ids):
    blanks = {piece_id: len(blank_in(sections, [piece_id])) for piece_id in piece_ids}
    assert {piece["id"]: piece["blank_count"] for piece in call("pieces/list")} == blanks
    assert call("duties/blank_count") == sum(blanks.values())


def check_booked_dates(sections, program_ids, piece_ids):
    """Adds concerts with no pieces to a finished tour, which reopens it but changes no count."""
    titles = [f"Date {number}" for number in range(BOOKED_DATES)]
    booked = [call("programs/add", details={"title": title, "venue": ""}) for title in titles]
    began = time.monotonic()
    tour = call("packing/of_tour", program_ids=program_ids + booked)
    print(f"The tour took {time.monotonic() - began:.3f} s.")
    check_truck(sections, tour, piece_ids)
    assert not tour["is_finished"]
    assert [concert["title"] for concert in tour["without_pieces"]] == titles
    finished = [source["is_finished"] for source in tour["sources"]]
    assert finished == [True] * len(program_ids) + [False] * len(booked)


def draw_hall(number, instruments):
    """Returns a hall with the longest name, and how many it lends of each item."""
    lent = Counter({it["name"]: dice.choice([0, 3, 999]) for it in instruments})
    lent.update({name: dice.choice([10, 50, 999]) for name in [*SEAT_NAMES.values(), "Stands"]})
    details = {
        "name": f"{number} ".ljust(120, "é"),
        "chairs": lent["Chairs"],
        "stools": lent["High stools"],
        "benches": lent["Benches"],
        "stands": lent["Stands"],
        "instruments": [{"instrument_id": it["id"], "count": lent[it["name"]]} for it in instruments],
    }
    return details, lent


def check_saved_tour(sections, program_id, order):
    """Repeats a program in many halls, with one item marked each night."""
    packing = call("packing/of_program", program_id=program_id)
    need, instruments = check_truck(sections, packing, order), call("instruments/list")
    nights, columns, truck = [], [], Counter()
    for number in range(BOOKED_DATES):
        hall, lent = draw_hall(number, instruments)
        details = {"title": "Again", "venue": "", "hall_id": call("halls/add", details=hall)}
        nights.append(call("programs/add", details=details, same_as=program_id))
        own = dice.choice(packing["lines"][1:])["bring"]
        call("halls/set_marked", program_id=nights[-1], item=own["item"], is_marked=True)
        del lent[own["name"]]
        columns.append(need - lent)
        truck |= columns[-1]

    tour_id = call("tours/add", program_ids=nights, name="é" * 120)
    began = time.monotonic()
    lines = call("packing/of_saved_tour", tour_id=tour_id)["lines"]
    print(f"The saved tour took {time.monotonic() - began:.3f} s.")
    assert {line["bring"]["name"]: line["need"] for line in lines} == +need
    assert +counted(line["bring"] for line in lines) == truck and truck["Chairs"] < need["Chairs"]
    for i, column in enumerate(columns):
        assert +Counter({line["bring"]["name"]: line["by_source"][i] for line in lines}) == column


def check_new_soloist(sections, piece_ids, program_id):
    """Adds a section to a finished season, and marks it tacet in the whole repertoire."""
    finished = call("packing/of_program", program_id=program_id)
    details = {**call("sections/list")[0]["details"], "name": "Guest soloist"}
    section_id = call("sections/add", details=details)
    assert call("packing/of_program", program_id=program_id)["waiting_for"] == ["Guest soloist"]
    blanks = {it["section_id"]: it["piece_ids"] for it in call("duties/blanks")}
    assert sorted(blanks[section_id]) == sorted(piece_ids)
    began = time.monotonic()
    call("entries/mark_rest_tacet", section_id=section_id, piece_ids=blanks[section_id])
    print(f"Marking the rest tacet took {time.monotonic() - began:.3f} s.")
    assert call("packing/of_program", program_id=program_id) == finished
    check_blank_counts(sections, piece_ids)


def play_season(sections):
    piece_ids = [
        call("pieces/add", details={"title": f"Dance {number}", "composer": "Haydn"})
        for number in range(REPERTOIRE_SIZE)
    ]
    places = [(piece_id, section) for piece_id in piece_ids for section in sections]
    save_entries(sections, [place for place in places if dice.random() < 0.98])
    check_blank_counts(sections, piece_ids)
    program_id, order = add_program(piece_ids)
    ticked = check_concert(sections, program_id, order)
    assert 0 < len(ticked["waiting_for"]) < len(sections)
    for load in (line["bring"] for line in ticked["lines"]):
        call("packing/set_loaded", program_id=program_id, item=load["item"], count=load["count"])

    revisited = [
        (piece_id, section)
        for piece_id, section in places
        if (piece_id, section["id"]) not in entries or dice.random() < 0.3
    ]
    save_entries(sections, revisited)
    check_blank_counts(sections, piece_ids)
    lines = check_concert(sections, program_id, order)["lines"]
    on_truck = Counter({line["bring"]["name"]: line["loaded"] for line in lines})
    assert +on_truck == counted(line["bring"] for line in ticked["lines"])
    assert any(line["loaded"] < line["bring"]["count"] for line in lines)

    other_id, other_order = add_program(piece_ids)
    tour = call("packing/of_tour", program_ids=[program_id, other_id])
    check_truck(sections, tour, order + other_order)
    assert tour["is_finished"]
    check_booked_dates(sections, [program_id, other_id], order + other_order)
    check_saved_tour(sections, program_id, order)
    check_new_soloist(sections, piece_ids, program_id)


settings = {"ADMIN_EMAIL": LOGIN["email"], "ADMIN_PASSWORD": LOGIN["password"], "DATA": "data"}
server = subprocess.Popen(os.environ["PROGRAM"], env=os.environ | settings, stdout=subprocess.PIPE)
try:
    assert server.stdout.readline().startswith(b"ready")
    play_season(lead_every_section())
finally:
    server.terminate()
    server.wait()
