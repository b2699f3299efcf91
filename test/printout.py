#!/usr/bin/env python3
"""Prints the saw's summary from the built server, and reads each page as if the others were lost."""
import random
import re

from support.chromium import open_tab
from support.pdf import pages_of
from support.server import call, serving, spoil

A4, LETTER = (8.27, 11.69), (8.5, 11)
MATERIALS = {
    "white_oak": "White oak veneer",
    "walnut": "Walnut veneer",
    "cherry": "Cherry veneer",
    "mdf": "Paint-grade MDF",
    "birch_ply": "Birch plywood",
    "melamine": "White melamine",
}
SHEET = re.compile("(%s),\\d+mm" % "|".join(MATERIALS.values()).replace(" ", ""))


def check_printout(tab, paper):
    entries = [entry for group in call("saw/recut_summary")["groups"] for entry in group["entries"]]
    sheets = {
        entry["number"]: f"{MATERIALS[entry['stock']['material']]},{entry['stock']['thickness']}mm".replace(" ", "")
        for entry in entries
    }
    tab.visit("/saw")
    pages, number, sizes = pages_of(tab.print(*paper)), None, []
    for page_number, lines in enumerate(pages, 1):
        assert lines, f"page {page_number} on {paper} paper is blank"
        sheet, is_under_heading = None, False
        for line in lines:
            where = f"page {page_number} on {paper} paper, at {line}"
            if re.fullmatch(r"\d+cabinets?waiting", line):
                number = None
            if (named := SHEET.search(line)) and not line.startswith("Correctedfrom"):
                sheet = named[0]
            if begun := re.search(r"·Entry(\d+)", line):
                number = int(begun[1])
            if SHEET.match(line) or line.endswith("m²"):
                is_under_heading = True
            elif number:
                assert sheet == sheets[number], f"entry {number} is under {sheet} on {where}"
                sizes += [(number, size) for size in re.findall(r"^\d+×\d+", line)]
                is_under_heading = False
        assert not is_under_heading, f"a sheet's heading ends {where}"

    owed = [(entry["number"], "{length}×{width}".format(**part["size"])) for entry in entries for part in entry["parts"]]
    assert sizes == owed, "the printout doesn't have each part once"
    return len(pages)


def print_the_samples(tab):
    call("samples/load")
    alder, harbor, _ = (
        {cabinet["code"]: cabinet["id"] for cabinet in kitchen["cabinets"]}
        for kitchen in call("kitchens/floor")["in_progress"]
    )
    for id in [alder[code] for code in ["B2", "B1", "B4", "T1", "W3"]] + [harbor["B1"]]:
        spoil({"cabinet_id": id, "number": 1})
    spoil({"cabinet_id": alder["B3"], "number": 4})
    for paper in [A4, LETTER]:
        assert check_printout(tab, paper) > 1

    for code in ["B2", "B4"]:
        for part in call("kitchens/cabinet", id=alder[code])["parts"][1:]:
            spoil(part["id"])
    for paper in [A4, LETTER]:
        assert check_printout(tab, paper) > 3


def print_a_long_list(tab):
    """Adds a set and a list of reports that each fill over a page, and parts on all sorts of sheet.
    Each height of paper then puts the breaks somewhere else."""
    rng = random.Random(1)
    finish = {"fronts": "cherry", "grain": "across", "carcass": "melamine"}
    kitchen = call("setup/add_kitchen", name="Hotel", finish=finish)
    plan = {"design": "three_drawers", "width": 600, "height": 720, "depth": 560}
    cabinets = [call("setup/add_cabinet", kitchen_id=kitchen, code=f"B{n}", plan=plan) for n in range(15)]
    fronts = [{"cabinet_id": id, "number": number} for id in cabinets for number in [1, 2, 3]]
    call("grain_sets/add", part_ids=fronts)
    spoil(fronts[0])

    for id in cabinets:
        part = {"cabinet_id": id, "number": rng.randint(4, 21)}
        for _ in range(12 if id == cabinets[0] else rng.randint(1, 2)):
            spoil(part, note="It fell. " * (33 if id == cabinets[0] else rng.randint(0, 10)))
        sheet = {"material": rng.choice(list(MATERIALS)), "thickness": rng.choice([12, 18, 22])}
        call("corrections/add", id=part, times_corrected=0, entered={"length": 700, "width": 500} | sheet)

    for paper in [A4, LETTER, A4[::-1], (5.83, 8.27)] + [(8.27, 9 + step / 8) for step in range(16)]:
        check_printout(tab, paper)


with serving(), open_tab() as tab:
    print_the_samples(tab)
    print_a_long_list(tab)
