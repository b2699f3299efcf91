#!/usr/bin/env python3
"""Fills the built server with the largest kitchen and years of entries, corrects every part, reads
each screen, marks everything recut, and then resizes and changes every cabinet's fronts."""
import time

from support.server import LOGIN, become_sawyer, call, mark_for, serving, spoil

CABINETS, DESIGNED, EXTRAS, RELEASED = 60, 21, 20, 1_000
PARTS_EACH, FRONTS_EACH = DESIGNED + EXTRAS, 3 + EXTRAS


def timed(export, **arguments):
    start = time.monotonic()
    result = call(export, **arguments)
    print(f"{export}: {(time.monotonic() - start) * 1000:.0f} ms")
    return result


def walnut(side):
    return {"length": side, "width": side, "material": "walnut", "thickness": 19}


def fill_shop():
    finish = {"fronts": "walnut", "grain": "across", "carcass": "birch_ply"}
    kitchen = call("setup/add_kitchen", name="Hotel", finish=finish)
    plan = {"design": "three_drawers", "width": 600, "height": 720, "depth": 560}
    cabinets = [
        call("setup/add_cabinet", kitchen_id=kitchen, code=f"B{n}", plan=plan) for n in range(CABINETS)
    ]
    for id in cabinets:
        for n in range(EXTRAS):
            name = f"{n:02}".rjust(40, "W")
            call("extras/add", cabinet_id=id, name=name, entered=walnut(3_000), is_sprayed=True)

    parts = [{"cabinet_id": id, "number": n + 1} for id in cabinets for n in range(PARTS_EACH)]
    singles = [part for part in parts if 3 < part["number"] <= DESIGNED]
    call("grain_sets/add", part_ids=[part for part in parts if part not in singles])

    for part in singles[:RELEASED]:
        call("reports/withdraw", number=spoil(part)["number"], position=0)
    for part in parts:
        spoil(part)
        call("corrections/add", id=part, times_corrected=0, entered=walnut(10))
    timed("corrections/add", id=parts[0], times_corrected=1, entered=walnut(11))
    return cabinets


def check_screens(cabinets):
    owed_entries = CABINETS * (PARTS_EACH - FRONTS_EACH) + 1
    assert timed("saw/tally") == {"parts": CABINETS * PARTS_EACH, "fronts": CABINETS * FRONTS_EACH}
    summary = timed("saw/recut_summary")
    assert sum(len(group["entries"]) for group in summary["groups"]) == owed_entries
    assert all(part["corrected_from"] for entry in summary["groups"][0]["entries"] for part in entry["parts"])
    assert [cabinet["part_count"] for cabinet in summary["waiting"]] == [PARTS_EACH] * CABINETS
    assert len(timed("booth/spray_list")["holds"]) == 1
    assert len(timed("kitchens/floor")["in_progress"][0]["cabinets"]) == CABINETS
    assert timed("kitchens/cabinet", id=cabinets[0])["cabinet"]["owed_count"] == PARTS_EACH
    assert timed("log/page", query={})["total"] == RELEASED + owed_entries
    assert timed("log/page", query={"search": "hotel chipped"})["total"] == RELEASED + owed_entries


def mark_everything():
    entries = [entry for group in call("saw/recut_summary")["groups"] for entry in group["entries"]]
    timed("saw/mark_recut", marks=[mark_for(entry) for entry in entries])
    assert call("saw/tally") == {"parts": 0, "fronts": 0}


def resize_the_recut_fronts():
    [entry] = timed("booth/spray_list")["cleared"]
    for part in entry["parts"][1:]:
        call("corrections/add", id=part["id"], times_corrected=1, entered=walnut(12))
    booth = timed("booth/spray_list")
    assert [len(check["fronts"]) for check in booth["to_check"]] == [CABINETS * FRONTS_EACH - 1]
    assert [len(entry["parts"]) for entry in booth["cleared"]] == [1]


def change_all_fronts(cabinets):
    """The one set crosses every cabinet, so it's undone, and each cabinet gets an owed one of its own."""
    call("grain_sets/remove", id=call("kitchens/cabinet", id=cabinets[0])["kitchen"]["sets"][0]["id"])
    for id in cabinets:
        plate = call("kitchens/cabinet", id=id)
        fronts = [front["id"] for front in plate["cabinet"]["fronts"]]
        call("grain_sets/add", part_ids=fronts)
        spoil(fronts[0], times_recut=1)
        send = timed if id == cabinets[-1] else call
        seen = len(plate["corrections"])
        assert send("fronts/change", cabinet_id=id, corrections_seen=seen, chosen={"material": "cherry"})

    assert len(timed("kitchens/cabinet", id=id)["corrections"]) == seen + FRONTS_EACH
    [group] = timed("saw/recut_summary")["groups"]
    assert group["stock"] == {"material": "cherry", "thickness": 19}
    assert [len(entry["parts"]) for entry in group["entries"]] == [FRONTS_EACH] * CABINETS


with serving() as log:
    cabinets = fill_shop()
    check_screens(cabinets)
    become_sawyer(log)
    mark_everything()
    call("account/sign_in", **LOGIN)
    resize_the_recut_fronts()
    change_all_fronts(cabinets)
