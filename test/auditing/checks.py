"""Holds what the program prints and writes to the model's answer."""
import collections
import csv
import functools
import itertools
import json
import math
import os
import re
from fractions import Fraction

from .designs import with_longest_rails
from .model import (best_chains, face_notes, has_figures, is_within_limits, keep_out, layouts,
                    meets_target, moved_to_row_ends, outline, output_notes, overlap, panel_count,
                    shared_area, volts, warnings)
from .program import drawn_row_ends, read_sheet, run_program, tags, traced_chains

ITEMS = {"panel": "Panels", "rail": "Rails", "mid_clamp": "Mid clamps",
         "end_clamp": "End clamps", "foot": "Feet", "splice": "Splices"}
refused = []
slips = collections.Counter()  # how many of each kind were refused
outcomes = collections.Counter()  # what the nearest row ends did to each face with whole_rows


def check_all_sheets(faces):
    """The folder has just the set's files, and all.html has each sheet, in order."""
    def read(name):
        with open("set/" + name, encoding="utf-8") as file:
            return file.read()
    names = [f"roof-{number + 1}.svg" for number in range(faces)] + ["wiring.svg", "parts.svg"]
    assert sorted(os.listdir("set")) == sorted(names + ["parts.csv", "all.html"])
    page = read("all.html").replace("\u0007", "\ufffd")  # XML can't hold a control character.
    assert page[page.index("<svg"):page.index("</html>")] == "".join(map(read, names))


def check_clear(face, areas):
    slope, clear, corners = face["slope_mm"], face["clear_edges_mm"], outline(face)
    sides = [(corners[1], corners[2], clear["right"]), (corners[3], corners[0], clear["left"])]
    for left, bottom, right, top in areas:
        assert clear["eave"] <= bottom and top <= slope - clear["ridge"]
        for (x1, y1), (x2, y2), width in sides:
            for x, y in ((left, bottom), (left, top), (right, bottom), (right, top)):
                inside = (x2 - x1) * (y - y1) - (y2 - y1) * (x - x1)
                assert inside >= width * math.hypot(x2 - x1, y2 - y1)
    for zone in face["obstacles"] + face["paths"]:
        out = keep_out(zone)
        assert not any(overlap(out, area) for area in areas)


def check_support(face, mounting, rects):
    """Joins spliced rails into lines, and checks the feet under each and the panels on top.

    Returns each line's ends, and the rafters from its first foot to its last.
    """
    feet, lines = collections.defaultdict(list), []
    for left, bottom, right, top in rects["foot"]:
        feet[(bottom + top) // 2].append((left + right) // 2)
    for left, bottom, right, top in sorted(rects["rail"], key=lambda rail: (rail[1], rail[0])):
        assert 0 < right - left <= mounting["rail_length_mm"]
        y = (bottom + top) // 2
        if lines and lines[-1][0] == y and lines[-1][2] == left:
            lines[-1][2] = right
            lines[-1][3].append((left, right))
        else:
            lines.append([y, left, right, [(left, right)]])
    assert len(rects["rail"]) - len(lines) == len(rects["splice"])
    assert 2 * len(lines) == len(rects["end_clamp"])
    first, spacing = face["rafters"]["first_mm"], face["rafters"]["spacing_mm"]
    crossings = []
    for y, left, right, pieces in lines:
        xs = sorted(x for x in feet[y] if left < x < right)
        feet[y] = [x for x in feet[y] if not left < x < right]
        assert len(xs) >= 2 and all(x >= first and (x - first) % spacing == 0 for x in xs)
        assert max(xs[0] - left, right - xs[-1]) <= mounting["max_overhang_mm"]
        assert all(b - a <= mounting["max_span_mm"] for a, b in zip(xs, xs[1:]))
        for start, end in pieces:
            assert any(start <= x <= end for x in xs), "a rail has no foot"
        crossings.append((left, right, range(xs[0], xs[-1] + 1, spacing)))
    assert not any(feet.values()), "a foot has no rail on it"

    spans = collections.defaultdict(list)
    for y, left, right, _ in lines:
        spans[y].append((left, right))
    for left, bottom, right, top in rects["panel"]:
        quarter = (top - bottom) // 4
        for y in (bottom + quarter, top - quarter):
            assert sum(start < left and right < end for start, end in spans[y]) == 1
    return crossings


def would_lack_a_foot(design, number):
    """Cuts the lines on a roof sheet from the design's rails, and looks for a rafter under each."""
    stock = design["mounting"]["rail_length_mm"]
    rects, _ = read_sheet(f"roof-{number + 1}.svg")
    uncut = with_longest_rails(design)["mounting"]
    for left, right, rafters in check_support(design["faces"][number], uncut, rects):
        while left < right:
            share = Fraction(right - left, math.ceil((right - left) / stock))
            end = min(left + 100 * math.ceil(share / 100), left + stock, right)
            if not any(left <= x <= end for x in rafters):
                return True
            left = end
    return False


def check_measurements(panels, gap, texts):
    """Setting out the runs that a roof sheet lists has to give just the panels that it draws."""
    set_out = []
    for text in texts:
        if run := re.fullmatch(r"(\d+) panels?: x (\S+) to (\S+), y (\d+) to (\d+)\.", text):
            count, left, right, bottom, top = map(int, run.groups())
            pitch = Fraction(right - left + gap, count)
            set_out += [(left + i * pitch, bottom, left + (i + 1) * pitch - gap, top)
                        for i in range(count)]
    assert sorted(set_out) == sorted(panels)


def check_shown_volts(design, sizes, summary, wiring_texts):
    """Checks each chain's voltages in the summary and on the wiring diagram."""
    cold, hot = design["temperatures"]["coldest_c"], design["temperatures"]["hottest_panel_c"]

    def shown(size, name, celsius, to_whole):
        return "%d.%02d V" % divmod(to_whole(100 * volts(design, size, name, celsius)), 100)

    figures = [(shown(size, "voc", cold, math.ceil), shown(size, "vmp", cold, math.ceil),
                shown(size, "vmp", hot, math.floor)) for size in sizes]
    assert re.findall(r"from (.*) hot to (.*) cold", summary) == [
        (hot_working, cold_open) for cold_open, _, hot_working in figures]
    assert [text for text in wiring_texts if text.startswith("Open circuit")] == [
        f"Open circuit: {cold_open} at {cold} °C. "
        f"Working: {cold_working} at {cold} °C, and {hot_working} at {hot} °C."
        for cold_open, cold_working, hot_working in figures]


def check_outputs(design, notes, summary):
    """The summary and the parts sheet have just these notes, and the sheet has each figure."""
    assert summary.split("\n\n")[0].split("\n")[2:] == notes + warnings(design), summary
    _, texts = read_sheet("parts.svg")
    shown = [text for text in texts if "kWh" in text]
    assert shown[:len(notes)] == notes
    assert [re.fullmatch(r"Roof (\d+), .*: (\S+) kWh a year per kW\.", text).groups()
            for text in shown[len(notes):]] == [
        (str(number), f"{face['yearly_kwh_per_kw']:,}")
        for number, face in enumerate(design["faces"], 1) if has_figures(design)]
    assert any("Sun and shade aren't" in text for text in texts) != has_figures(design)


def with_whole_rows(design, even):
    """Returns each face's chains after any whole_rows, and its lines for those that end in mid-row."""
    faces, notes = [], []
    for number, (face, chains) in enumerate(zip(design["faces"], even), 1):
        partway = []
        if face.get("whole_rows"):
            ends, is_safe = drawn_row_ends(number), functools.partial(is_within_limits, design)
            nearest = moved_to_row_ends(chains, ends)
            outcomes["unsafe" if not all(map(is_safe, nearest)) else
                     "moved" if nearest != chains else "stayed"] += 1
            chains = nearest if all(map(is_safe, nearest)) else moved_to_row_ends(chains, ends, is_safe)
            numbered = enumerate(itertools.accumulate(chains), 1 + sum(map(len, faces)))
            partway = [f"Chain {chain} ends partway along a row."
                       for chain, end in numbered if end not in ends]
        faces.append(chains)
        notes.append(partway)
    return faces, notes


def expect_refusal(design, kind, complaint):
    run = run_program(design)
    assert run.returncode == 2 and run.stdout == b"", (complaint, run.stderr)
    assert re.search(complaint, run.stderr.decode()), (complaint, run.stderr)
    slips[kind] += 1


def mend_slips(design):
    """Checks that each slip has the design refused, and mends it before going on to the next."""
    for number, face in enumerate(design["faces"]):
        sizes = [(face["clear_edges_mm"], edge) for edge in face["clear_edges_mm"]]
        sizes += [(path, side) for path in face["paths"] for side in ("width_mm", "height_mm")]
        for record, field in sizes:
            if 0 < record[field] < 100:
                expect_refusal(design, "inches", rf"faces\[{number}\]\S+{field}: .* 100 .* millimeters")
                record[field] = 100
    for number, face in enumerate(design["faces"]):
        for zones in (face["obstacles"], face["paths"]):
            for zone in [zone for zone in zones if shared_area(face, keep_out(zone)) == 0]:
                expect_refusal(design, "stray", rf"faces\[{number}\]: {zone['name']} is outside this face")
                zones.remove(zone)


def audit(design, best=None, most=None):
    """Returns the number of panels, which is 0 if the program finds no system.

    `best` gives the sizes of each face's chains, where there are too many choices to try, and
    `most` gives those for no target.
    A design that's refused for its rails is added to `refused`, and audited with longer ones.
    One that's refused for a slip is mended in place, and then audited.
    """
    mend_slips(design)
    run = run_program(design)

    layouts_of = functools.cache(lambda face: layouts(design, json.loads(face)))
    tried = [layouts_of(json.dumps({**face, "yearly_kwh_per_kw": None})) for face in design["faces"]]
    if not best:
        best, most = best_chains(design, [max(each.values()) for each in tried])
    if not any(best):
        assert run.returncode == 1 and b"no system is possible" in run.stderr, run.stderr
        return 0
    if run.returncode == 2:
        assert design != with_longest_rails(design) and run.stdout == b"", run.stderr
        count = audit(with_longest_rails(design), best, most)
        at_fault = [i for i in range(len(best)) if would_lack_a_foot(design, i)]
        assert at_fault, "every rail would have had a foot"
        assert re.search(rf"faces\[{at_fault[0]}\]: .* rail_length_mm is too short", run.stderr.decode())
        refused.append(design)
        return count
    assert run.returncode == 0, run.stderr

    summary = run.stdout.decode()
    assert summary.startswith("FOR INSTALLER REVIEW")
    check_all_sheets(len(design["faces"]))
    free_inputs = design["inverter"]["inputs"] - sum(map(len, best))
    check_outputs(design, output_notes(design, best, most), summary)
    best, partway = with_whole_rows(design, best)
    notes = [face_notes(design, face, each, chains, free_inputs, meets_target(design, best)) + lines
             for face, each, chains, lines in zip(design["faces"], tried, best, partway)]
    assert re.findall(r"^  (?!Chain \d+:)(.*)", summary, re.M) == list(itertools.chain(*notes)), summary
    inputs = itertools.count(1)
    numbered = [{next(inputs): size for size in face} for face in best]
    assert [[(int(number), int(size)) for number, size in re.findall(r"Chain (\d+): (\d+)", face)]
            for face in summary.split("\n\n")[1:-1]] == [list(face.items()) for face in numbered]

    drawn = collections.Counter()
    for number, face in enumerate(design["faces"], 1):
        rects, texts = read_sheet(f"roof-{number}.svg")
        assert traced_chains(f"roof-{number}.svg", rects["panel"]) == numbered[number - 1]
        assert all(note in texts for note in notes[number - 1])
        assert all(text in notes[number - 1] for text in texts if "kWh" in text)
        assert [text for text in texts if "partway" in text] == partway[number - 1]
        assert len(rects["panel"]) == sum(best[number - 1])
        check_clear(face, rects["panel"] + rects["rail"])
        check_support(face, design["mounting"], rects)
        check_measurements(rects["panel"], design["mounting"]["panel_gap_mm"], texts)
        for left, bottom, right, top in rects["panel"]:
            size = sorted([right - left, top - bottom])
            assert size == [design["panel"]["width_mm"], design["panel"]["length_mm"]]
            assert right - left == size[0] or design["panel"].get("allows_landscape", True)
        drawn.update({kind: len(rects[kind]) for kind in ITEMS})

    with open("set/parts.csv", encoding="utf-8-sig", newline="") as file:
        listed = {row["Item"]: row for row in csv.DictReader(file)}
    assert all(drawn[kind] == int(listed[item]["Quantity"]) for kind, item in ITEMS.items())
    by_face = [int(cell) for title, cell in listed["Panels"].items() if title.startswith("Roof ")]
    assert by_face == list(map(sum, best))
    assert all("FOR INSTALLER REVIEW" in row["Status"] for row in listed.values())

    rects, texts = read_sheet("wiring.svg")
    assert [text for text in texts if text.startswith("Check ")] == warnings(design)
    wired = [(number, size, roof) for roof, face in enumerate(numbered, 1)
             for number, size in face.items()]
    assert [text for text in texts if text.startswith("Chain ")] == [
        f"Chain {number}: {panel_count(size)} in series, on roof {roof}"
        for number, size, roof in wired]
    assert tags(texts) == [f"{number}.{i + 1}" for number, size, _ in wired for i in range(size)]
    assert [text for text in texts if " Input " in text] == [
        f"{pole} Input {number}" for number, _, _ in wired for pole in "−+"]
    chains = [size for _, size, _ in wired]
    assert len(rects["panel"]) == sum(chains) == drawn["panel"]
    assert len(chains) <= design["inverter"]["inputs"]
    assert sum(chains) * design["panel"]["watts"] <= design["inverter"]["max_panel_watts"]
    assert all(is_within_limits(design, size) for size in set(chains))
    check_shown_volts(design, chains, summary, texts)
    return sum(chains)
