#!/usr/bin/env python3
"""Audits the built program on random designs with whole_rows, and on the largest."""
import collections
import pathlib
import random

from auditing.designs import design_with_whole_rows, largest_design
from auditing.program import read_sheet
from auditing.trial import audit


def all_but_the_chains(faces):
    """Returns every part on each roof sheet, and both parts lists, which have the outputs."""
    return ([read_sheet(f"roof-{number + 1}.svg")[0] for number in range(faces)],
            [pathlib.Path("set", name).read_bytes() for name in ("parts.svg", "parts.csv")])


def audit_with_and_without(design):
    report = audit(design)
    if report.panels:
        faces = report.mended["faces"]
        parts = all_but_the_chains(len(faces))
        audit({**report.mended, "faces": [{**face, "whole_rows": False} for face in faces]})
        assert all_but_the_chains(len(faces)) == parts
    return report


between = random.Random(4).randint
reports = [audit_with_and_without(design_with_whole_rows(between)) for _ in range(100)]
outcomes = collections.Counter(outcome for each in reports for outcome in each.row_outcomes)
assert all(outcomes[kind] >= 10 for kind in ("moved", "stayed", "unsafe")), outcomes

largest = largest_design(between)
largest["faces"][0]["whole_rows"] = True
assert audit(largest).panels > 3000
