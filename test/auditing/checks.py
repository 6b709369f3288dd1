"""Holds what the program has printed and written to the design, and to the model's plan."""
import collections
import math
import re
from fractions import Fraction

from . import model
from .program import names_in_set, read_parts_list, read_sheet, read_text, tags, traced_chains

ITEMS = {"panel": "Panels", "rail": "Rails", "mid_clamp": "Mid clamps",
         "end_clamp": "End clamps", "foot": "Feet", "splice": "Splices"}


def check_set(design, plan, summary):
    check_summary(design, plan, summary)
    check_all_sheets(len(plan.faces))
    drawn = collections.Counter()
    for each in plan.faces:
        drawn.update(check_roof_sheet(design, each))
    check_parts_list(plan, drawn)
    check_parts_sheet(design, plan)
    check_wiring_sheet(design, plan, drawn["panel"])
    check_inverter_limits(design, plan.chain_sizes)


def check_summary(design, plan, summary):
    assert summary.startswith("FOR INSTALLER REVIEW")
    head, *faces, _ = summary.split("\n\n")
    assert head.split("\n")[2:] == plan.notes + model.warnings(design), summary
    assert re.findall(r"^  (?!Chain \d+:)(.*)", summary, re.M) == [
        note for each in plan.faces for note in each.notes], summary
    assert [[(int(number), int(size)) for number, size in re.findall(r"Chain (\d+): (\d+)", face)]
            for face in faces] == [list(each.chains.items()) for each in plan.faces]
    figures = [model.shown_volts(design, size) for size in plan.chain_sizes]
    assert re.findall(r"from (.*) hot to (.*) cold", summary) == [
        (hot_working, cold_open) for cold_open, _, hot_working in figures]


def check_all_sheets(faces):
    """The folder has just the set's files, and all.html has each sheet, in order."""
    names = [f"roof-{number + 1}.svg" for number in range(faces)] + ["wiring.svg", "parts.svg"]
    assert names_in_set() == sorted(names + ["parts.csv", "all.html"])
    page = read_text("all.html").replace("\u0007", "\ufffd")  # XML can't hold a control character.
    assert page[page.index("<svg"):page.index("</html>")] == "".join(map(read_text, names))


def check_roof_sheet(design, planned):
    """Returns how many of each part it draws."""
    name = f"roof-{planned.number}.svg"
    rects, texts = read_sheet(name)
    assert traced_chains(name, rects["panel"]) == planned.chains
    assert all(note in texts for note in planned.notes)
    assert all(text in planned.notes for text in texts if "kWh" in text)
    assert [text for text in texts if "partway" in text] == planned.partway
    assert len(rects["panel"]) == planned.panels
    check_panel_sizes(design["panel"], rects["panel"])
    check_clear(planned.face, rects["panel"] + rects["rail"])
    check_support(planned.face, design["mounting"], rects)
    check_measurements(rects["panel"], design["mounting"]["panel_gap_mm"], texts)
    return {kind: len(rects[kind]) for kind in ITEMS}


def check_panel_sizes(panel, areas):
    for left, bottom, right, top in areas:
        size = sorted([right - left, top - bottom])
        assert size == [panel["width_mm"], panel["length_mm"]]
        assert right - left == size[0] or panel.get("allows_landscape", True)


def check_clear(face, areas):
    slope, clear, corners = face["slope_mm"], face["clear_edges_mm"], model.outline(face)
    sides = [(corners[1], corners[2], clear["right"]), (corners[3], corners[0], clear["left"])]
    for left, bottom, right, top in areas:
        assert clear["eave"] <= bottom and top <= slope - clear["ridge"]
        for (x1, y1), (x2, y2), width in sides:
            for x, y in ((left, bottom), (left, top), (right, bottom), (right, top)):
                inside = (x2 - x1) * (y - y1) - (y2 - y1) * (x - x1)
                assert inside >= width * math.hypot(x2 - x1, y2 - y1)
    for zone in face["obstacles"] + face["paths"]:
        out = model.keep_out(zone)
        assert not any(model.overlap(out, area) for area in areas)


def check_support(face, mounting, rects):
    """Joins spliced rails into lines, and checks the feet under each and the panels on top.

    Returns each line's ends, and the rafters from its first foot to its last.
    """
    feet, lines = collections.defaultdict(list), []
    for left, bottom, right, top in rects["foot"]:
        feet[(bottom + top) // 2].append((left + right) // 2)
    for left, bottom, right, top in sorted(rects["rail"], key=lambda rail: (rail[1], rail[0])):
        assert 0 < right - left <= mounting["rail_length_mm"]
        y = (bottom + top) // 2
        if lines and lines[-1][0] == y and lines[-1][2] == left:
            lines[-1][2] = right
            lines[-1][3].append((left, right))
        else:
            lines.append([y, left, right, [(left, right)]])
    assert len(rects["rail"]) - len(lines) == len(rects["splice"])
    assert 2 * len(lines) == len(rects["end_clamp"])
    first, spacing = face["rafters"]["first_mm"], face["rafters"]["spacing_mm"]
    crossings = []
    for y, left, right, pieces in lines:
        xs = sorted(x for x in feet[y] if left < x < right)
        feet[y] = [x for x in feet[y] if not left < x < right]
        assert len(xs) >= 2 and all(x >= first and (x - first) % spacing == 0 for x in xs)
        assert max(xs[0] - left, right - xs[-1]) <= mounting["max_overhang_mm"]
        assert all(b - a <= mounting["max_span_mm"] for a, b in zip(xs, xs[1:]))
        for start, end in pieces:
            assert any(start <= x <= end for x in xs), "a rail has no foot"
        crossings.append((left, right, range(xs[0], xs[-1] + 1, spacing)))
    assert not any(feet.values()), "a foot has no rail on it"

    spans = collections.defaultdict(list)
    for y, left, right, _ in lines:
        spans[y].append((left, right))
    for left, bottom, right, top in rects["panel"]:
        quarter = (top - bottom) // 4
        for y in (bottom + quarter, top - quarter):
            assert sum(start < left and right < end for start, end in spans[y]) == 1
    return crossings


def check_measurements(panels, gap, texts):
    """Setting out the runs that a roof sheet lists has to give just the panels that it draws."""
    set_out = []
    for text in texts:
        if run := re.fullmatch(r"(\d+) panels?: x (\S+) to (\S+), y (\d+) to (\d+)\.", text):
            count, left, right, bottom, top = map(int, run.groups())
            pitch = Fraction(right - left + gap, count)
            set_out += [(left + i * pitch, bottom, left + (i + 1) * pitch - gap, top)
                        for i in range(count)]
    assert sorted(set_out) == sorted(panels)


def check_parts_list(plan, drawn):
    listed = read_parts_list()
    assert all(drawn[kind] == int(listed[item]["Quantity"]) for kind, item in ITEMS.items())
    by_face = [int(cell) for title, cell in listed["Panels"].items() if title.startswith("Roof ")]
    assert by_face == [each.panels for each in plan.faces]
    assert all("FOR INSTALLER REVIEW" in row["Status"] for row in listed.values())


def check_parts_sheet(design, plan):
    """It has just the plan's notes on output, and each face's figure."""
    _, texts = read_sheet("parts.svg")
    shown = [text for text in texts if "kWh" in text]
    assert shown[:len(plan.notes)] == plan.notes
    assert [re.fullmatch(r"Roof (\d+), .*: (\S+) kWh a year per kW\.", text).groups()
            for text in shown[len(plan.notes):]] == [
        (str(each.number), f"{each.face['yearly_kwh_per_kw']:,}")
        for each in plan.faces if model.has_figures(design)]
    assert any("Sun and shade aren't" in text for text in texts) != model.has_figures(design)


def check_wiring_sheet(design, plan, panels_on_roofs):
    rects, texts = read_sheet("wiring.svg")
    assert [text for text in texts if text.startswith("Check ")] == model.warnings(design)
    wired = [(number, size, each.number) for each in plan.faces
             for number, size in each.chains.items()]
    assert [text for text in texts if text.startswith("Chain ")] == [
        f"Chain {number}: {model.panel_count(size)} in series, on roof {roof}"
        for number, size, roof in wired]
    assert tags(texts) == [f"{number}.{i + 1}" for number, size, _ in wired for i in range(size)]
    assert [text for text in texts if " Input " in text] == [
        f"{pole} Input {number}" for number, _, _ in wired for pole in "−+"]
    assert len(rects["panel"]) == sum(plan.chain_sizes) == panels_on_roofs

    cold, hot = design["temperatures"]["coldest_c"], design["temperatures"]["hottest_panel_c"]
    figures = [model.shown_volts(design, size) for size in plan.chain_sizes]
    assert [text for text in texts if text.startswith("Open circuit")] == [
        f"Open circuit: {cold_open} at {cold} °C. "
        f"Working: {cold_working} at {cold} °C, and {hot_working} at {hot} °C."
        for cold_open, cold_working, hot_working in figures]


def check_inverter_limits(design, sizes):
    assert len(sizes) <= design["inverter"]["inputs"]
    assert sum(sizes) * design["panel"]["watts"] <= design["inverter"]["max_panel_watts"]
    assert all(model.is_within_limits(design, size) for size in set(sizes))
