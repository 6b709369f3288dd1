#!/usr/bin/env python3
"""Runs audit.py's checks on random designs with yearly figures, and on the largest."""
import random

from audit import audit, house, random_design, random_face


def design_with_figures(between):
    """Some faces tie, and a target may be small, out of reach or missing."""
    design = random_design(between)
    design["panel"]["watts"] = between(250, 600)
    design["inverter"]["max_panel_watts"] = between(2000, 15000)
    design["faces"].append(random_face(between, between(6000, 12000), between(3000, 6000), 1))
    for face in design["faces"]:
        face["yearly_kwh_per_kw"] = [1000, between(700, 1700), between(1, 3000)][between(0, 2)]
    if between(0, 3):
        design["target_kwh"] = between(1, 16000)
    return design


def largest_design_with_figures():
    """20 of the longest faces, each better than the last, and 200 panels in chains of one."""
    design = house()
    design["inverter"].update(inputs=1000, max_panel_watts=201 * design["panel"]["watts"] - 1,
                              tracking_min_volts=1, tracking_max_volts=45)
    face = {"name": "Face", "eave_mm": 100_000, "slope_mm": 100_000, "ridge_mm": 100_000,
            "ridge_start_mm": 0, "rafters": {"first_mm": 300, "spacing_mm": 600},
            "clear_edges_mm": {"eave": 300, "ridge": 460, "left": 460, "right": 460},
            "obstacles": [], "paths": []}
    design["faces"] = [{**face, "yearly_kwh_per_kw": 2981 + i} for i in range(20)]
    design["target_kwh"] = 150 * 1215  # A panel on the last face makes 1,215 kWh.
    return design


between = random.Random(3).randint
assert sum(audit(design_with_figures(between)) > 0 for _ in range(80)) > 60
chosen, most = ([[]] * 19 + [[1] * panels] for panels in (150, 200))
assert audit(largest_design_with_figures(), chosen, most) == 150
