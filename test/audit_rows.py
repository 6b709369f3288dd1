#!/usr/bin/env python3
"""Audits the built program on random designs with whole_rows, and on the largest."""
import pathlib
import random

from auditing.checks import audit, outcomes
from auditing.designs import design_with_whole_rows, largest_design
from auditing.program import read_sheet


def all_but_the_chains(faces):
    """Returns every part on each roof sheet, and both parts lists, which have the outputs."""
    return ([read_sheet(f"roof-{number + 1}.svg")[0] for number in range(faces)],
            [pathlib.Path("set", name).read_bytes() for name in ("parts.svg", "parts.csv")])


def audit_with_and_without(design):
    count = audit(design)
    if count:
        parts = all_but_the_chains(len(design["faces"]))
        audit({**design, "faces": [{**face, "whole_rows": False} for face in design["faces"]]})
        assert all_but_the_chains(len(design["faces"])) == parts
    return count


between = random.Random(4).randint
for _ in range(100):
    audit_with_and_without(design_with_whole_rows(between))
assert all(outcomes[kind] >= 10 for kind in ("moved", "stayed", "unsafe")), outcomes

largest = largest_design(between)
largest["faces"][0]["whole_rows"] = True
assert audit(largest) > 3000
