#!/usr/bin/env python3
"""Runs audit.py's checks on random designs with whole_rows, and on the largest."""
import pathlib
import random

from audit import audit, largest_design, outcomes, random_design, read_sheet


def design_with_whole_rows(between):
    """Most faces have it, and some designs have figures and a target too."""
    design = random_design(between)
    design["inverter"].update(inputs=between(2, 12), max_panel_watts=between(6000, 40000))
    design["faces"] = design["faces"][:2]
    for face in design["faces"]:
        face["whole_rows"] = between(0, 4) > 0
    if between(0, 2) == 0:
        design["target_kwh"] = between(5000, 40000)
        for face in design["faces"]:
            face["yearly_kwh_per_kw"] = between(700, 1700)
    return design


def all_but_the_chains(faces):
    """Returns every part on each roof sheet, and both parts lists, which have the outputs."""
    return ([read_sheet(f"roof-{number + 1}.svg")[0] for number in range(faces)],
            [pathlib.Path("set", name).read_bytes() for name in ("parts.svg", "parts.csv")])


def audit_with_and_without(design):
    count = audit(design)
    if count:
        parts = all_but_the_chains(len(design["faces"]))
        audit({**design, "faces": [{**face, "whole_rows": False} for face in design["faces"]]})
        assert all_but_the_chains(len(design["faces"])) == parts
    return count


between = random.Random(4).randint
for _ in range(100):
    audit_with_and_without(design_with_whole_rows(between))
assert all(outcomes[kind] >= 10 for kind in ("moved", "stayed", "unsafe")), outcomes

largest = largest_design(between)
largest["faces"][0]["whole_rows"] = True
assert audit(largest) > 3000
