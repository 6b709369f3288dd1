"""Makes designs. `between(low, high)` draws a whole number."""
import json
import os

HOUSE = os.path.join(os.path.dirname(__file__), "..", "..", "examples", "house.json")


def house():
    with open(HOUSE) as file:
        return json.load(file)


def with_longest_rails(design):
    return {**design, "mounting": {**design["mounting"], "rail_length_mm": 100_000}}


def random_face(between, eave, slope, obstacles):
    def zone():
        return {"name": "Vent <&>", "x_mm": between(0, eave - 1), "y_mm": between(0, slope - 1),
                "width_mm": between(1, 1000), "height_mm": between(1, 1000),
                "clearance_mm": between(0, 300)}
    return {"name": "Face\u0007", "eave_mm": eave, "slope_mm": slope,
            "ridge_mm": between(0, 15000), "ridge_start_mm": between(-4000, 6000),
            "rafters": {"first_mm": between(-4000, 900), "spacing_mm": between(300, 900)},
            "clear_edges_mm": {edge: between(0, 900) for edge in ("eave", "ridge", "left", "right")},
            "obstacles": [zone() for _ in range(obstacles)], "paths": [zone()]}


def random_design(between):
    design = house()
    design["temperatures"] = {"coldest_c": between(-45, 10), "hottest_panel_c": between(40, 90)}
    design["panel"].update(length_mm=between(1200, 2400), width_mm=between(500, 1200),
                           voc=between(3200, 5500) / 100, voc_percent_per_c=-between(200, 400) / 1000)
    design["inverter"].update(tracking_min_volts=between(40, 250), inputs=between(1, 6),
                              max_panel_watts=between(3000, 30000))
    design["mounting"].update(rail_length_mm=between(1500, 6000), max_span_mm=between(900, 2000),
                              max_overhang_mm=between(40, 700), panel_gap_mm=between(0, 30),
                              row_gap_mm=between(0, 200), rail_end_mm=between(1, 40))
    design["panel"]["allows_landscape"] = between(0, 4) > 0
    design["faces"] = [random_face(between, between(2000, 15000), between(2000, 8000), between(0, 5))
                       for _ in range(between(1, 3))]
    return design


def odd_design(between):
    """Figures that no maker gives, but that the program accepts."""
    def either(low, usual, high):
        return [low, high, between(low, usual), between(low, usual), between(low, usual)][between(0, 4)]
    design = random_design(between)
    end, overhang = sorted([either(1, 300, 900), either(1, 900, 100_000)])
    span = either(100, 3000, 100_000)
    design["mounting"] = {"rail_length_mm": either(500, 3000, 100_000), "rail_end_mm": end,
                          "max_span_mm": span, "max_overhang_mm": overhang,
                          "panel_gap_mm": either(0, 100, 2000), "row_gap_mm": either(0, 100, 100_000)}
    design["inverter"].update(tracking_min_volts=1, max_isc=between(1390, 2000) / 100)
    for face in design["faces"]:
        face["rafters"] = {"first_mm": between(-9000, 3000), "spacing_mm": between(100, min(span, 3000))}
    return design


def short_rail_design(between):
    """Rails about as long as the rafters' spacing or the overhang, so that some can't have a foot."""
    design = random_design(between)
    design["mounting"]["rail_length_mm"] = between(500, 800)
    return design


def design_with_figures(between):
    """Some faces tie, and a target may be small, out of reach or missing."""
    design = random_design(between)
    design["panel"]["watts"] = between(250, 600)
    design["inverter"]["max_panel_watts"] = between(2000, 15000)
    design["faces"].append(random_face(between, between(6000, 12000), between(3000, 6000), 1))
    for face in design["faces"]:
        face["yearly_kwh_per_kw"] = [1000, between(700, 1700), between(1, 3000)][between(0, 2)]
    if between(0, 3):
        design["target_kwh"] = between(1, 16000)
    return design


def design_with_whole_rows(between):
    """Most faces have it, and some designs have figures and a target too."""
    design = random_design(between)
    design["inverter"].update(inputs=between(2, 12), max_panel_watts=between(6000, 40000))
    design["faces"] = design["faces"][:2]
    for face in design["faces"]:
        face["whole_rows"] = between(0, 4) > 0
    if between(0, 2) == 0:
        design["target_kwh"] = between(5000, 40000)
        for face in design["faces"]:
            face["yearly_kwh_per_kw"] = between(700, 1700)
    return design


def largest_design(between):
    """The longest face with the most inputs, and 200 obstacles."""
    design = house()
    design["inverter"].update(inputs=1000, max_panel_watts=10_000_000)
    face = random_face(between, 100_000, 100_000, 200)
    design["faces"] = [{**face, "ridge_mm": 100_000, "ridge_start_mm": 0}]
    return design


def many_faces_design():
    """600 faces with room for 10 panels, then 600 for 21, with the most inputs and 9,000 panels."""
    def face(eave, slope):
        return {"name": "Face", "eave_mm": eave, "slope_mm": slope, "ridge_mm": eave,
                "ridge_start_mm": 0, "rafters": {"first_mm": 300, "spacing_mm": 600},
                "clear_edges_mm": {"eave": 300, "ridge": 460, "left": 460, "right": 460},
                "obstacles": [], "paths": []}
    design = house()
    design["inverter"].update(inputs=1000, max_panel_watts=9000 * design["panel"]["watts"])
    design["faces"] = [face(7000, 4300)] * 600 + [face(11400, 5600)] * 600
    return design


def largest_design_with_figures():
    """20 of the longest faces, each better than the last, and 200 panels in chains of one."""
    design = house()
    design["inverter"].update(inputs=1000, max_panel_watts=201 * design["panel"]["watts"] - 1,
                              tracking_min_volts=1, tracking_max_volts=45)
    face = {"name": "Face", "eave_mm": 100_000, "slope_mm": 100_000, "ridge_mm": 100_000,
            "ridge_start_mm": 0, "rafters": {"first_mm": 300, "spacing_mm": 600},
            "clear_edges_mm": {"eave": 300, "ridge": 460, "left": 460, "right": 460},
            "obstacles": [], "paths": []}
    design["faces"] = [{**face, "yearly_kwh_per_kw": 2981 + i} for i in range(20)]
    design["target_kwh"] = 150 * 1215  # A panel on the last face makes 1,215 kWh.
    return design
