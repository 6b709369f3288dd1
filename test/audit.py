#!/usr/bin/env python3
"""Runs the built program on random designs and on the largest, and audits the files it writes.

The rules are worked out again from SPEC.md, NOTES.md, the design and the files alone.
"""
import collections
import csv
import functools
import itertools
import json
import math
import os
import random
import re
import subprocess
import xml.etree.ElementTree as xml
from fractions import Fraction

HOUSE = os.path.join(os.path.dirname(__file__), "..", "examples", "house.json")
ITEMS = {"panel": "Panels", "rail": "Rails", "mid_clamp": "Mid clamps",
         "end_clamp": "End clamps", "foot": "Feet", "splice": "Splices"}
refused = []
slips = collections.Counter()  # how many of each kind were refused
outcomes = collections.Counter()  # what the nearest row ends did to each face with whole_rows


def house():
    with open(HOUSE) as file:
        return json.load(file)


def read_sheet(name):
    """Returns the sheet's rectangles by class, as (left, bottom, right, top), and its texts."""
    rects, texts = collections.defaultdict(list), []
    for _, node in xml.iterparse("set/" + name):
        if node.get("class"):
            x, y, width, height = (int(node.get(key)) for key in ("x", "y", "width", "height"))
            rects[node.get("class")].append((x, y, x + width, y + height))
        elif node.tag.endswith("}text"):
            texts.append(node.text)
        node.clear()
    assert any("FOR INSTALLER REVIEW" in text for text in texts)
    return rects, texts


def check_all_sheets(faces):
    """The folder has just the set's files, and all.html has each sheet, in order."""
    def read(name):
        with open("set/" + name, encoding="utf-8") as file:
            return file.read()
    names = [f"roof-{number + 1}.svg" for number in range(faces)] + ["wiring.svg", "parts.svg"]
    assert sorted(os.listdir("set")) == sorted(names + ["parts.csv", "all.html"])
    page = read("all.html").replace("\u0007", "\ufffd")  # XML can't hold a control character.
    assert page[page.index("<svg"):page.index("</html>")] == "".join(map(read, names))


def overlap(a, b):
    return a[0] < b[2] and b[0] < a[2] and a[1] < b[3] and b[1] < a[3]


def keep_out(zone):
    x, y, extra = zone["x_mm"], zone["y_mm"], zone["clearance_mm"]
    return (x - extra, y - extra, x + zone["width_mm"] + extra, y + zone["height_mm"] + extra)


def outline(face):
    start, slope = face["ridge_start_mm"], face["slope_mm"]
    return [(0, 0), (face["eave_mm"], 0), (start + face["ridge_mm"], slope), (start, slope)]


def shared_area(face, area):
    """Cuts the face's outline down to the rectangle, a side at a time, and measures what's left."""
    def sides(corners):
        return zip(corners, corners[1:] + corners[:1])
    corners = outline(face)
    for axis, sign, limit in zip((0, 1, 0, 1), (1, 1, -1, -1), area):
        kept = []
        for start, end in sides(corners):
            before, after = sign * (start[axis] - limit), sign * (end[axis] - limit)
            if before >= 0:
                kept.append(start)
            if before * after < 0:
                kept.append([a + (b - a) * Fraction(before, before - after) for a, b in zip(start, end)])
        corners = kept
    return Fraction(sum(x1 * y2 - x2 * y1 for (x1, y1), (x2, y2) in sides(corners)), 2)


def check_clear(face, areas):
    slope, clear, corners = face["slope_mm"], face["clear_edges_mm"], outline(face)
    sides = [(corners[1], corners[2], clear["right"]), (corners[3], corners[0], clear["left"])]
    for left, bottom, right, top in areas:
        assert clear["eave"] <= bottom and top <= slope - clear["ridge"]
        for (x1, y1), (x2, y2), width in sides:
            for x, y in ((left, bottom), (left, top), (right, bottom), (right, top)):
                inside = (x2 - x1) * (y - y1) - (y2 - y1) * (x - x1)
                assert inside >= width * math.hypot(x2 - x1, y2 - y1)
    for zone in face["obstacles"] + face["paths"]:
        out = keep_out(zone)
        assert not any(overlap(out, area) for area in areas)


def check_support(face, mounting, rects):
    """Joins spliced rails into lines, and checks the feet under each and the panels on top.

    Returns each line's ends, and the rafters from its first foot to its last.
    """
    feet, lines = collections.defaultdict(list), []
    for left, bottom, right, top in rects["foot"]:
        feet[(bottom + top) // 2].append((left + right) // 2)
    for left, bottom, right, top in sorted(rects["rail"], key=lambda rail: (rail[1], rail[0])):
        assert 0 < right - left <= mounting["rail_length_mm"]
        y = (bottom + top) // 2
        if lines and lines[-1][0] == y and lines[-1][2] == left:
            lines[-1][2] = right
            lines[-1][3].append((left, right))
        else:
            lines.append([y, left, right, [(left, right)]])
    assert len(rects["rail"]) - len(lines) == len(rects["splice"])
    assert 2 * len(lines) == len(rects["end_clamp"])
    first, spacing = face["rafters"]["first_mm"], face["rafters"]["spacing_mm"]
    crossings = []
    for y, left, right, pieces in lines:
        xs = sorted(x for x in feet[y] if left < x < right)
        feet[y] = [x for x in feet[y] if not left < x < right]
        assert len(xs) >= 2 and all(x >= first and (x - first) % spacing == 0 for x in xs)
        assert max(xs[0] - left, right - xs[-1]) <= mounting["max_overhang_mm"]
        assert all(b - a <= mounting["max_span_mm"] for a, b in zip(xs, xs[1:]))
        for start, end in pieces:
            assert any(start <= x <= end for x in xs), "a rail has no foot"
        crossings.append((left, right, range(xs[0], xs[-1] + 1, spacing)))
    assert not any(feet.values()), "a foot has no rail on it"

    spans = collections.defaultdict(list)
    for y, left, right, _ in lines:
        spans[y].append((left, right))
    for left, bottom, right, top in rects["panel"]:
        quarter = (top - bottom) // 4
        for y in (bottom + quarter, top - quarter):
            assert sum(start < left and right < end for start, end in spans[y]) == 1
    return crossings


def would_lack_a_foot(design, number):
    """Cuts the lines on a roof sheet from the design's rails, and looks for a rafter under each."""
    stock = design["mounting"]["rail_length_mm"]
    rects, _ = read_sheet(f"roof-{number + 1}.svg")
    uncut = with_longest_rails(design)["mounting"]
    for left, right, rafters in check_support(design["faces"][number], uncut, rects):
        while left < right:
            share = Fraction(right - left, math.ceil((right - left) / stock))
            end = min(left + 100 * math.ceil(share / 100), left + stock, right)
            if not any(left <= x <= end for x in rafters):
                return True
            left = end
    return False


def with_longest_rails(design):
    return {**design, "mounting": {**design["mounting"], "rail_length_mm": 100_000}}


def check_measurements(panels, gap, texts):
    """Setting out the runs that a roof sheet lists has to give just the panels that it draws."""
    set_out = []
    for text in texts:
        if run := re.fullmatch(r"(\d+) panels?: x (\S+) to (\S+), y (\d+) to (\d+)\.", text):
            count, left, right, bottom, top = map(int, run.groups())
            pitch = Fraction(right - left + gap, count)
            set_out += [(left + i * pitch, bottom, left + (i + 1) * pitch - gap, top)
                        for i in range(count)]
    assert sorted(set_out) == sorted(panels)


def volts(design, size, name, celsius):
    percent = Fraction(str(design["panel"][name + "_percent_per_c"]))
    return size * Fraction(str(design["panel"][name])) * (1 + percent / 100 * (celsius - 25))


def is_within_limits(design, size):
    inverter = design["inverter"]
    low, high = inverter["tracking_min_volts"], inverter["tracking_max_volts"]
    return all(volts(design, size, "voc", celsius) <= inverter["max_volts"]
               and low <= volts(design, size, "vmp", celsius) <= high
               for celsius in design["temperatures"].values())


def check_shown_volts(design, sizes, summary, wiring_texts):
    """Checks each chain's voltages in the summary and on the wiring diagram."""
    cold, hot = design["temperatures"]["coldest_c"], design["temperatures"]["hottest_panel_c"]

    def shown(size, name, celsius, to_whole):
        return "%d.%02d V" % divmod(to_whole(100 * volts(design, size, name, celsius)), 100)

    figures = [(shown(size, "voc", cold, math.ceil), shown(size, "vmp", cold, math.ceil),
                shown(size, "vmp", hot, math.floor)) for size in sizes]
    assert re.findall(r"from (.*) hot to (.*) cold", summary) == [
        (hot_working, cold_open) for cold_open, _, hot_working in figures]
    assert [text for text in wiring_texts if text.startswith("Open circuit")] == [
        f"Open circuit: {cold_open} at {cold} °C. "
        f"Working: {cold_working} at {cold} °C, and {hot_working} at {hot} °C."
        for cold_open, cold_working, hot_working in figures]


def row_counts(face, mounting, width, height):
    """Returns how many panels of this size fit in a row, by the height of its lower edge."""
    eave, slope, clear = face["eave_mm"], face["slope_mm"], face["clear_edges_mm"]
    first, spacing = face["rafters"]["first_mm"], face["rafters"]["spacing_mm"]
    end, overhang, gap = (mounting[key + "_mm"] for key in ("rail_end", "max_overhang", "panel_gap"))
    keep_outs = sorted(map(keep_out, face["obstacles"] + face["paths"]))

    def inset(lean, path, bottom):
        edge = math.ceil(math.hypot(lean, slope))
        return math.ceil((path * edge + lean * (bottom + height * (lean > 0))) / slope)

    @functools.cache
    def in_stretch(left, right):
        feet = [x for x in range(first, right - end + 1, spacing) if x >= left + end]
        if len(feet) < 2:
            return 0
        rail = min(right, feet[-1] + overhang) - max(left, feet[0] - overhang)
        return (rail - 2 * end + gap) // (width + gap)

    counts = collections.Counter()
    for bottom in range(clear["eave"], slope - clear["ridge"] - height + 1):
        left = inset(face["ridge_start_mm"], clear["left"], bottom)
        right = eave - inset(eave - face["ridge_start_mm"] - face["ridge_mm"], clear["right"], bottom)
        for area in keep_outs:
            if area[1] < bottom + height and bottom < area[3]:
                counts[bottom] += in_stretch(left, min(right, area[0]))
                left = max(left, area[2])
        counts[bottom] += in_stretch(left, right)
    return counts


def layouts(design, face):
    """Returns the most panels that each style of rows can hold, working up from the eave."""
    panel, mounting = design["panel"], design["mounting"]
    short, long = panel["width_mm"], panel["length_mm"]
    upright = (long, row_counts(face, mounting, short, long))
    sideways = (short, row_counts(face, mounting, long, short))

    def most(shapes):
        below = [0]  # the most panels that fit below each height
        for top in range(1, face["slope_mm"] + 1):
            best = below[-1]
            for height, counts in shapes:
                if top - height in counts:
                    under = below[max(top - height - mounting["row_gap_mm"], 0)]
                    best = max(best, under + counts[top - height])
            below.append(best)
        return below[-1]

    styles = {"portrait": [upright]}
    if panel.get("allows_landscape", True):
        styles.update(landscape=[sideways], mixed=[upright, sideways])
    return {style: most(shapes) for style, shapes in styles.items()}


def chain_lengths(design, capacity):
    return [size for size in range(1, capacity + 1) if is_within_limits(design, size)]


def output(design, face, panels):
    """Returns what these panels make in a year, in exact kWh."""
    return Fraction(panels * design["panel"]["watts"] * face.get("yearly_kwh_per_kw", 0), 1000)


def total_output(design, faces):
    return sum(output(design, face, sum(chains)) for face, chains in zip(design["faces"], faces))


def meets_target(design, faces):
    return total_output(design, faces) >= design.get("target_kwh", math.inf)


def output_notes(design, best, most):
    """Returns what the summary and the parts sheet have to say of the whole system's output."""
    shown = math.floor(total_output(design, best))
    notes = [f"Estimated output: {shown:,} kWh a year."] if has_figures(design) else []
    if meets_target(design, best):
        notes.append(f"Target of {design['target_kwh']:,} kWh: met. The most possible is "
                     f"{math.floor(total_output(design, most)):,} kWh, "
                     f"from {panel_count(sum(map(sum, most)))}.")
    elif target := design.get("target_kwh"):
        notes.append(f"Target of {target:,} kWh: {target - shown:,} kWh short.")
    return notes


def warnings(design):
    """Returns what the summary and the wiring diagram have to warn of."""
    cold, lines = design["temperatures"]["coldest_c"], []
    if cold > 0:
        lines.append(f"Check the record low: {cold} °C is {round(cold * 1.8 + 32)} °F.")
    needed = Fraction(str(design["panel"]["isc"])) * Fraction("1.25")
    limit = design["inverter"]["max_isc"]
    if needed > Fraction(str(limit)):
        lines.append(f"Check the current: with a 25% margin it's {math.ceil(100 * needed) / 100:.2f} A, "
                     f"and an input takes {limit:.2f} A.")
    return lines


def has_figures(design):
    return "yearly_kwh_per_kw" in design["faces"][0]


def check_outputs(design, notes, summary):
    """The summary and the parts sheet have just these notes, and the sheet has each figure."""
    assert summary.split("\n\n")[0].split("\n")[2:] == notes + warnings(design), summary
    _, texts = read_sheet("parts.svg")
    shown = [text for text in texts if "kWh" in text]
    assert shown[:len(notes)] == notes
    assert [re.fullmatch(r"Roof (\d+), .*: (\S+) kWh a year per kW\.", text).groups()
            for text in shown[len(notes):]] == [
        (str(number), f"{face['yearly_kwh_per_kw']:,}")
        for number, face in enumerate(design["faces"], 1) if has_figures(design)]
    assert any("Sun and shade aren't" in text for text in texts) != has_figures(design)


def face_notes(design, face, tried, chains, free_inputs, is_met):
    """Returns what the summary and the roof sheet have to say of a face with these chains."""
    capacity, wired = max(tried.values()), sum(chains)
    counts = ", ".join(f"{style} {count}" for style, count in tried.items())
    notes = [f"Panels that fit in each row layout: {counts}."]
    if has_figures(design) and wired:
        notes.insert(0, f"Estimated output: {math.floor(output(design, face, wired)):,} kWh a year.")
    if wired < capacity:
        sizes = chain_lengths(design, capacity)

        def can_grow(most_chains):
            return sizes and any(n * sizes[0] <= capacity and n * sizes[-1] > wired
                                 for n in range(1, most_chains + 1))

        enough = "the target is met" if is_met else "the inverter can't take more power"
        reason = (enough if can_grow(len(chains) + free_inputs) else
                  "the inverter has no free input" if can_grow(capacity) else
                  "chains within the voltage limits can't take more")
        notes.append(f"{panel_count(capacity - wired)} left off, as {reason}.")
    return notes


def panel_count(count):
    return "1 panel" if count == 1 else f"{count:,} panels"


def best_chains(design, capacities):
    """Tries every count of panels on every face, and returns the sizes of each face's chains.

    It returns them for the design as it is, and then as if it had no target.
    """
    sizes = chain_lengths(design, max(capacities))
    if not sizes:
        return [[[] for _ in capacities]] * 2
    inputs = design["inverter"]["inputs"]
    most = design["inverter"]["max_panel_watts"] // design["panel"]["watts"]

    def ways(capacity):
        yield []
        for panels in range(1, min(capacity, most) + 1):
            count = math.ceil(panels / max(sizes))
            if count <= inputs and panels // count in sizes:
                yield [panels // count + (i < panels % count) for i in range(count)]

    def by_panels(faces):
        return sum(map(sum, faces)), list(map(sum, faces))

    def by_output(faces):
        return total_output(design, faces), -sum(map(sum, faces)), list(map(sum, faces))

    def by_fewest(faces):
        return -sum(map(sum, faces)), total_output(design, faces), list(map(sum, faces))

    allowed = [faces for faces in itertools.product(*map(ways, capacities))
               if sum(map(len, faces)) <= inputs and sum(map(sum, faces)) <= most]
    if not has_figures(design):
        return [max(allowed, key=by_panels)] * 2
    largest = max(allowed, key=by_output)
    enough = [faces for faces in allowed if meets_target(design, faces)]
    return max(enough, key=by_fewest, default=largest), largest


def drawn_row_ends(number):
    """Returns how many panels a roof sheet has up to the end of each row, from the eave up."""
    rects, _ = read_sheet(f"roof-{number}.svg")
    rows = collections.Counter(bottom for _, bottom, _, _ in rects["panel"])
    return list(itertools.accumulate(rows[bottom] for bottom in sorted(rows)))


def moved_to_row_ends(chains, ends, may_have=lambda size: True):
    """Returns the sizes of the chains once each break has moved, to where `may_have` lets it."""
    breaks = [0, *itertools.accumulate(chains)]
    for i in range(1, len(chains)):
        before, at, after = breaks[i - 1:i + 2]
        usable = [end for end in ends
                  if before < end < after and may_have(end - before) and may_have(after - end)]
        breaks[i] = min(usable, key=lambda end: (abs(end - at), end), default=at)
    return [end - start for start, end in zip(breaks, breaks[1:])]


def with_whole_rows(design, even):
    """Returns each face's chains after any whole_rows, and its lines for those that end in mid-row."""
    faces, notes = [], []
    for number, (face, chains) in enumerate(zip(design["faces"], even), 1):
        partway = []
        if face.get("whole_rows"):
            ends, is_safe = drawn_row_ends(number), functools.partial(is_within_limits, design)
            nearest = moved_to_row_ends(chains, ends)
            outcomes["unsafe" if not all(map(is_safe, nearest)) else
                     "moved" if nearest != chains else "stayed"] += 1
            chains = nearest if all(map(is_safe, nearest)) else moved_to_row_ends(chains, ends, is_safe)
            numbered = enumerate(itertools.accumulate(chains), 1 + sum(map(len, faces)))
            partway = [f"Chain {chain} ends partway along a row."
                       for chain, end in numbered if end not in ends]
        faces.append(chains)
        notes.append(partway)
    return faces, notes


def tags(texts):
    """Returns a sheet's panel tags, such as 2.7 for the seventh panel of chain 2."""
    return [text for text in texts if re.fullmatch(r"\d+\.\d+", text)]


def traced_chains(name, panels):
    """Follows each wire on a roof sheet from its first tag, and returns the sizes by number.

    Every panel has to be reached just once, and every tag has to be on the panel that it names.
    """
    root = xml.parse("set/" + name).getroot()
    view = root.find("{*}g").get("transform")
    left, bottom, scale, _ = map(float, re.findall(r"-?[\d.]+", view))
    panel_at = {}  # Tags and wires are placed in pixels, and so are rounded.
    for panel in panels:
        x = round(left + scale * (panel[0] + panel[2]) / 2)
        y = round(bottom - scale * (panel[1] + panel[3]) / 2)
        panel_at.update({(x + dx, y + dy): panel for dx in (-1, 0, 1) for dy in (-1, 0, 1)})

    def at(node, x, y, baseline=0):
        return panel_at[int(node.get(x)), int(node.get(y)) - baseline]

    tagged = [(node.text, at(node, "x", "y", 4)) for node in root.findall("{*}text")
              if tags([node.text])]
    wires = [(at(node, "x1", "y1"), at(node, "x2", "y2")) for node in root.findall("{*}line")
             if node.get("stroke-width") == "2"]
    following, sizes, reached = dict(wires), {}, {}
    for tag, panel in tagged:
        number, position = map(int, tag.split("."))
        if position > 1:
            continue
        assert number not in sizes
        sizes[number] = 0
        while panel:
            assert panel not in reached
            sizes[number] += 1
            reached[panel] = f"{number}.{sizes[number]}"
            panel = following.get(panel)
    assert len(reached) == len(panels) == len(wires) + len(sizes)
    assert all(reached[panel] == tag for tag, panel in tagged)
    return sizes


def run_program(design):
    with open("design.json", "w") as file:
        json.dump(design, file)
    return subprocess.run([os.environ["PROGRAM"], "design.json", "set"], capture_output=True)


def expect_refusal(design, kind, complaint):
    run = run_program(design)
    assert run.returncode == 2 and run.stdout == b"", (complaint, run.stderr)
    assert re.search(complaint, run.stderr.decode()), (complaint, run.stderr)
    slips[kind] += 1


def mend_slips(design):
    """Checks that each slip has the design refused, and mends it before going on to the next."""
    for number, face in enumerate(design["faces"]):
        sizes = [(face["clear_edges_mm"], edge) for edge in face["clear_edges_mm"]]
        sizes += [(path, side) for path in face["paths"] for side in ("width_mm", "height_mm")]
        for record, field in sizes:
            if 0 < record[field] < 100:
                expect_refusal(design, "inches", rf"faces\[{number}\]\S+{field}: .* 100 .* millimeters")
                record[field] = 100
    for number, face in enumerate(design["faces"]):
        for zones in (face["obstacles"], face["paths"]):
            for zone in [zone for zone in zones if shared_area(face, keep_out(zone)) == 0]:
                expect_refusal(design, "stray", rf"faces\[{number}\]: {zone['name']} is outside this face")
                zones.remove(zone)


def audit(design, best=None, most=None):
    """Returns the number of panels, which is 0 if the program finds no system.

    `best` gives the sizes of each face's chains, where there are too many choices to try, and
    `most` gives those for no target.
    A design that's refused for its rails is added to `refused`, and audited with longer ones.
    One that's refused for a slip is mended in place, and then audited.
    """
    mend_slips(design)
    run = run_program(design)

    layouts_of = functools.cache(lambda face: layouts(design, json.loads(face)))
    tried = [layouts_of(json.dumps({**face, "yearly_kwh_per_kw": None})) for face in design["faces"]]
    if not best:
        best, most = best_chains(design, [max(each.values()) for each in tried])
    if not any(best):
        assert run.returncode == 1 and b"no system is possible" in run.stderr, run.stderr
        return 0
    if run.returncode == 2:
        assert design != with_longest_rails(design) and run.stdout == b"", run.stderr
        count = audit(with_longest_rails(design), best, most)
        at_fault = [i for i in range(len(best)) if would_lack_a_foot(design, i)]
        assert at_fault, "every rail would have had a foot"
        assert re.search(rf"faces\[{at_fault[0]}\]: .* rail_length_mm is too short", run.stderr.decode())
        refused.append(design)
        return count
    assert run.returncode == 0, run.stderr

    summary = run.stdout.decode()
    assert summary.startswith("FOR INSTALLER REVIEW")
    check_all_sheets(len(design["faces"]))
    free_inputs = design["inverter"]["inputs"] - sum(map(len, best))
    check_outputs(design, output_notes(design, best, most), summary)
    best, partway = with_whole_rows(design, best)
    notes = [face_notes(design, face, each, chains, free_inputs, meets_target(design, best)) + lines
             for face, each, chains, lines in zip(design["faces"], tried, best, partway)]
    assert re.findall(r"^  (?!Chain \d+:)(.*)", summary, re.M) == list(itertools.chain(*notes)), summary
    inputs = itertools.count(1)
    numbered = [{next(inputs): size for size in face} for face in best]
    assert [[(int(number), int(size)) for number, size in re.findall(r"Chain (\d+): (\d+)", face)]
            for face in summary.split("\n\n")[1:-1]] == [list(face.items()) for face in numbered]

    drawn = collections.Counter()
    for number, face in enumerate(design["faces"], 1):
        rects, texts = read_sheet(f"roof-{number}.svg")
        assert traced_chains(f"roof-{number}.svg", rects["panel"]) == numbered[number - 1]
        assert all(note in texts for note in notes[number - 1])
        assert all(text in notes[number - 1] for text in texts if "kWh" in text)
        assert [text for text in texts if "partway" in text] == partway[number - 1]
        assert len(rects["panel"]) == sum(best[number - 1])
        check_clear(face, rects["panel"] + rects["rail"])
        check_support(face, design["mounting"], rects)
        check_measurements(rects["panel"], design["mounting"]["panel_gap_mm"], texts)
        for left, bottom, right, top in rects["panel"]:
            size = sorted([right - left, top - bottom])
            assert size == [design["panel"]["width_mm"], design["panel"]["length_mm"]]
            assert right - left == size[0] or design["panel"].get("allows_landscape", True)
        drawn.update({kind: len(rects[kind]) for kind in ITEMS})

    with open("set/parts.csv", encoding="utf-8-sig", newline="") as file:
        listed = {row["Item"]: row for row in csv.DictReader(file)}
    assert all(drawn[kind] == int(listed[item]["Quantity"]) for kind, item in ITEMS.items())
    by_face = [int(cell) for title, cell in listed["Panels"].items() if title.startswith("Roof ")]
    assert by_face == list(map(sum, best))
    assert all("FOR INSTALLER REVIEW" in row["Status"] for row in listed.values())

    rects, texts = read_sheet("wiring.svg")
    assert [text for text in texts if text.startswith("Check ")] == warnings(design)
    wired = [(number, size, roof) for roof, face in enumerate(numbered, 1)
             for number, size in face.items()]
    assert [text for text in texts if text.startswith("Chain ")] == [
        f"Chain {number}: {panel_count(size)} in series, on roof {roof}"
        for number, size, roof in wired]
    assert tags(texts) == [f"{number}.{i + 1}" for number, size, _ in wired for i in range(size)]
    assert [text for text in texts if " Input " in text] == [
        f"{pole} Input {number}" for number, _, _ in wired for pole in "−+"]
    chains = [size for _, size, _ in wired]
    assert len(rects["panel"]) == sum(chains) == drawn["panel"]
    assert len(chains) <= design["inverter"]["inputs"]
    assert sum(chains) * design["panel"]["watts"] <= design["inverter"]["max_panel_watts"]
    assert all(is_within_limits(design, size) for size in set(chains))
    check_shown_volts(design, chains, summary, texts)
    return sum(chains)


def random_face(between, eave, slope, obstacles):
    def zone():
        return {"name": "Vent <&>", "x_mm": between(0, eave - 1), "y_mm": between(0, slope - 1),
                "width_mm": between(1, 1000), "height_mm": between(1, 1000),
                "clearance_mm": between(0, 300)}
    return {"name": "Face\u0007", "eave_mm": eave, "slope_mm": slope,
            "ridge_mm": between(0, 15000), "ridge_start_mm": between(-4000, 6000),
            "rafters": {"first_mm": between(-4000, 900), "spacing_mm": between(300, 900)},
            "clear_edges_mm": {edge: between(0, 900) for edge in ("eave", "ridge", "left", "right")},
            "obstacles": [zone() for _ in range(obstacles)], "paths": [zone()]}


def random_design(between):
    design = house()
    design["temperatures"] = {"coldest_c": between(-45, 10), "hottest_panel_c": between(40, 90)}
    design["panel"].update(length_mm=between(1200, 2400), width_mm=between(500, 1200),
                           voc=between(3200, 5500) / 100, voc_percent_per_c=-between(200, 400) / 1000)
    design["inverter"].update(tracking_min_volts=between(40, 250), inputs=between(1, 6),
                              max_panel_watts=between(3000, 30000))
    design["mounting"].update(rail_length_mm=between(1500, 6000), max_span_mm=between(900, 2000),
                              max_overhang_mm=between(40, 700), panel_gap_mm=between(0, 30),
                              row_gap_mm=between(0, 200), rail_end_mm=between(1, 40))
    design["panel"]["allows_landscape"] = between(0, 4) > 0
    design["faces"] = [random_face(between, between(2000, 15000), between(2000, 8000), between(0, 5))
                       for _ in range(between(1, 3))]
    return design


def odd_design(between):
    """Figures that no maker gives, but that the program accepts."""
    def either(low, usual, high):
        return [low, high, between(low, usual), between(low, usual), between(low, usual)][between(0, 4)]
    design = random_design(between)
    end, overhang = sorted([either(1, 300, 900), either(1, 900, 100_000)])
    span = either(100, 3000, 100_000)
    design["mounting"] = {"rail_length_mm": either(500, 3000, 100_000), "rail_end_mm": end,
                          "max_span_mm": span, "max_overhang_mm": overhang,
                          "panel_gap_mm": either(0, 100, 2000), "row_gap_mm": either(0, 100, 100_000)}
    design["inverter"].update(tracking_min_volts=1, max_isc=between(1390, 2000) / 100)
    for face in design["faces"]:
        face["rafters"] = {"first_mm": between(-9000, 3000), "spacing_mm": between(100, min(span, 3000))}
    return design


def short_rail_design(between):
    """Rails about as long as the rafters' spacing or the overhang, so that some can't have a foot."""
    design = random_design(between)
    design["mounting"]["rail_length_mm"] = between(500, 800)
    return design


def largest_design(between):
    """The longest face with the most inputs, and 200 obstacles."""
    design = house()
    design["inverter"].update(inputs=1000, max_panel_watts=10_000_000)
    face = random_face(between, 100_000, 100_000, 200)
    design["faces"] = [{**face, "ridge_mm": 100_000, "ridge_start_mm": 0}]
    return design


def many_faces_design():
    """600 faces with room for 10 panels, then 600 for 21, with the most inputs and 9,000 panels."""
    def face(eave, slope):
        return {"name": "Face", "eave_mm": eave, "slope_mm": slope, "ridge_mm": eave,
                "ridge_start_mm": 0, "rafters": {"first_mm": 300, "spacing_mm": 600},
                "clear_edges_mm": {"eave": 300, "ridge": 460, "left": 460, "right": 460},
                "obstacles": [], "paths": []}
    design = house()
    design["inverter"].update(inputs=1000, max_panel_watts=9000 * design["panel"]["watts"])
    design["faces"] = [face(7000, 4300)] * 600 + [face(11400, 5600)] * 600
    return design


if __name__ == "__main__":
    between = random.Random(2).randint
    counts = [audit(random_design(between)) for _ in range(150)]
    assert sum(count > 0 for count in counts) > 100, "too few designs were planned to show much"
    assert slips["inches"] > 50 and slips["stray"] > 50, slips
    assert sum(audit(odd_design(between)) > 0 for _ in range(40)) > 25
    assert audit(largest_design(between)) > 3000
    best = [[10]] * 600 + [[11, 10]] * 142 + [[9, 9]] + [[]] * 457
    assert audit(many_faces_design(), best) == 9000

    refused.clear()
    possible = sum(audit(short_rail_design(between)) > 0 for _ in range(60))
    assert 15 < len(refused) < possible - 15, "too few designs were on each side to show much"
