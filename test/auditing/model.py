"""Works out what a design's answer has to be. It runs no program and reads no file."""
import collections
import functools
import itertools
import json
import math
from dataclasses import dataclass
from fractions import Fraction


def overlap(a, b):
    return a[0] < b[2] and b[0] < a[2] and a[1] < b[3] and b[1] < a[3]


def keep_out(zone):
    x, y, extra = zone["x_mm"], zone["y_mm"], zone["clearance_mm"]
    return (x - extra, y - extra, x + zone["width_mm"] + extra, y + zone["height_mm"] + extra)


def outline(face):
    start, slope = face["ridge_start_mm"], face["slope_mm"]
    return [(0, 0), (face["eave_mm"], 0), (start + face["ridge_mm"], slope), (start, slope)]


def shared_area(face, area):
    """Cuts the face's outline down to the rectangle, a side at a time, and measures what's left."""
    def sides(corners):
        return zip(corners, corners[1:] + corners[:1])
    corners = outline(face)
    for axis, sign, limit in zip((0, 1, 0, 1), (1, 1, -1, -1), area):
        kept = []
        for start, end in sides(corners):
            before, after = sign * (start[axis] - limit), sign * (end[axis] - limit)
            if before >= 0:
                kept.append(start)
            if before * after < 0:
                kept.append([a + (b - a) * Fraction(before, before - after) for a, b in zip(start, end)])
        corners = kept
    return Fraction(sum(x1 * y2 - x2 * y1 for (x1, y1), (x2, y2) in sides(corners)), 2)


def row_counts(face, mounting, width, height):
    """Returns how many panels of this size fit in a row, by the height of its lower edge."""
    eave, slope, clear = face["eave_mm"], face["slope_mm"], face["clear_edges_mm"]
    first, spacing = face["rafters"]["first_mm"], face["rafters"]["spacing_mm"]
    end, overhang, gap = (mounting[key + "_mm"] for key in ("rail_end", "max_overhang", "panel_gap"))
    keep_outs = sorted(map(keep_out, face["obstacles"] + face["paths"]))

    def inset(lean, path, bottom):
        edge = math.ceil(math.hypot(lean, slope))
        return math.ceil((path * edge + lean * (bottom + height * (lean > 0))) / slope)

    @functools.cache
    def in_stretch(left, right):
        feet = [x for x in range(first, right - end + 1, spacing) if x >= left + end]
        if len(feet) < 2:
            return 0
        rail = min(right, feet[-1] + overhang) - max(left, feet[0] - overhang)
        return (rail - 2 * end + gap) // (width + gap)

    counts = collections.Counter()
    for bottom in range(clear["eave"], slope - clear["ridge"] - height + 1):
        left = inset(face["ridge_start_mm"], clear["left"], bottom)
        right = eave - inset(eave - face["ridge_start_mm"] - face["ridge_mm"], clear["right"], bottom)
        for area in keep_outs:
            if area[1] < bottom + height and bottom < area[3]:
                counts[bottom] += in_stretch(left, min(right, area[0]))
                left = max(left, area[2])
        counts[bottom] += in_stretch(left, right)
    return counts


def layouts(design, face):
    """Returns the most panels that each style of rows can hold, working up from the eave."""
    panel, mounting = design["panel"], design["mounting"]
    short, long = panel["width_mm"], panel["length_mm"]
    upright = (long, row_counts(face, mounting, short, long))
    sideways = (short, row_counts(face, mounting, long, short))

    def most(shapes):
        below = [0]  # the most panels that fit below each height
        for top in range(1, face["slope_mm"] + 1):
            best = below[-1]
            for height, counts in shapes:
                if top - height in counts:
                    under = below[max(top - height - mounting["row_gap_mm"], 0)]
                    best = max(best, under + counts[top - height])
            below.append(best)
        return below[-1]

    styles = {"portrait": [upright]}
    if panel.get("allows_landscape", True):
        styles.update(landscape=[sideways], mixed=[upright, sideways])
    return {style: most(shapes) for style, shapes in styles.items()}


def layouts_by_face(design):
    """Faces that are alike are only worked out once."""
    layouts_of = functools.cache(lambda face: layouts(design, json.loads(face)))
    return [layouts_of(json.dumps({**face, "yearly_kwh_per_kw": None})) for face in design["faces"]]


def cut_pieces(left, right, stock):
    """Yields the ends of each piece of a line that's cut from rails of this length."""
    while left < right:
        share = Fraction(right - left, math.ceil((right - left) / stock))
        end = min(left + 100 * math.ceil(share / 100), left + stock, right)
        yield left, end
        left = end


def volts(design, size, name, celsius):
    percent = Fraction(str(design["panel"][name + "_percent_per_c"]))
    return size * Fraction(str(design["panel"][name])) * (1 + percent / 100 * (celsius - 25))


def is_within_limits(design, size):
    inverter = design["inverter"]
    low, high = inverter["tracking_min_volts"], inverter["tracking_max_volts"]
    return all(volts(design, size, "voc", celsius) <= inverter["max_volts"]
               and low <= volts(design, size, "vmp", celsius) <= high
               for celsius in design["temperatures"].values())


def shown_volts(design, size):
    """Returns a chain's voltages as they're written: open when cold, and working when cold and hot."""
    cold, hot = design["temperatures"]["coldest_c"], design["temperatures"]["hottest_panel_c"]

    def shown(name, celsius, to_whole):
        return "%d.%02d V" % divmod(to_whole(100 * volts(design, size, name, celsius)), 100)

    return shown("voc", cold, math.ceil), shown("vmp", cold, math.ceil), shown("vmp", hot, math.floor)


def chain_lengths(design, capacity):
    return [size for size in range(1, capacity + 1) if is_within_limits(design, size)]


def has_figures(design):
    return "yearly_kwh_per_kw" in design["faces"][0]


def output(design, face, panels):
    """Returns what these panels make in a year, in exact kWh."""
    return Fraction(panels * design["panel"]["watts"] * face.get("yearly_kwh_per_kw", 0), 1000)


def total_output(design, faces):
    return sum(output(design, face, sum(chains)) for face, chains in zip(design["faces"], faces))


def meets_target(design, faces):
    return total_output(design, faces) >= design.get("target_kwh", math.inf)


def best_chains(design, capacities):
    """Tries every count of panels on every face, and returns the sizes of each face's chains.

    It returns them for the design as it is, and then as if it had no target.
    """
    sizes = chain_lengths(design, max(capacities))
    if not sizes:
        return [[[] for _ in capacities]] * 2
    inputs = design["inverter"]["inputs"]
    most = design["inverter"]["max_panel_watts"] // design["panel"]["watts"]

    def ways(capacity):
        yield []
        for panels in range(1, min(capacity, most) + 1):
            count = math.ceil(panels / max(sizes))
            if count <= inputs and panels // count in sizes:
                yield [panels // count + (i < panels % count) for i in range(count)]

    def by_panels(faces):
        return sum(map(sum, faces)), list(map(sum, faces))

    def by_output(faces):
        return total_output(design, faces), -sum(map(sum, faces)), list(map(sum, faces))

    def by_fewest(faces):
        return -sum(map(sum, faces)), total_output(design, faces), list(map(sum, faces))

    allowed = [faces for faces in itertools.product(*map(ways, capacities))
               if sum(map(len, faces)) <= inputs and sum(map(sum, faces)) <= most]
    if not has_figures(design):
        return [max(allowed, key=by_panels)] * 2
    largest = max(allowed, key=by_output)
    enough = [faces for faces in allowed if meets_target(design, faces)]
    return max(enough, key=by_fewest, default=largest), largest


def moved_to_row_ends(chains, ends, may_have=lambda size: True):
    """Returns the sizes of the chains once each break has moved, to where `may_have` lets it."""
    breaks = [0, *itertools.accumulate(chains)]
    for i in range(1, len(chains)):
        before, at, after = breaks[i - 1:i + 2]
        usable = [end for end in ends
                  if before < end < after and may_have(end - before) and may_have(after - end)]
        breaks[i] = min(usable, key=lambda end: (abs(end - at), end), default=at)
    return [end - start for start, end in zip(breaks, breaks[1:])]


def with_whole_rows(design, even, ends):
    """Returns a face's chains after whole_rows, and what the nearest row ends would do to them."""
    is_safe = functools.partial(is_within_limits, design)
    nearest = moved_to_row_ends(even, ends)
    if not all(map(is_safe, nearest)):
        return moved_to_row_ends(even, ends, is_safe), "unsafe"
    return nearest, "moved" if nearest != even else "stayed"


def panel_count(count):
    return "1 panel" if count == 1 else f"{count:,} panels"


def output_notes(design, best, most):
    """Returns what the summary and the parts sheet have to say of the whole system's output."""
    shown = math.floor(total_output(design, best))
    notes = [f"Estimated output: {shown:,} kWh a year."] if has_figures(design) else []
    if meets_target(design, best):
        notes.append(f"Target of {design['target_kwh']:,} kWh: met. The most possible is "
                     f"{math.floor(total_output(design, most)):,} kWh, "
                     f"from {panel_count(sum(map(sum, most)))}.")
    elif target := design.get("target_kwh"):
        notes.append(f"Target of {target:,} kWh: {target - shown:,} kWh short.")
    return notes


def warnings(design):
    """Returns what the summary and the wiring diagram have to warn of."""
    cold, lines = design["temperatures"]["coldest_c"], []
    if cold > 0:
        lines.append(f"Check the record low: {cold} °C is {round(cold * 1.8 + 32)} °F.")
    needed = Fraction(str(design["panel"]["isc"])) * Fraction("1.25")
    limit = design["inverter"]["max_isc"]
    if needed > Fraction(str(limit)):
        lines.append(f"Check the current: with a 25% margin it's {math.ceil(100 * needed) / 100:.2f} A, "
                     f"and an input takes {limit:.2f} A.")
    return lines


def face_notes(design, face, tried, chains, free_inputs, is_met):
    """Returns what the summary and the roof sheet have to say of a face with these chains."""
    capacity, wired = max(tried.values()), sum(chains)
    counts = ", ".join(f"{style} {count}" for style, count in tried.items())
    notes = [f"Panels that fit in each row layout: {counts}."]
    if has_figures(design) and wired:
        notes.insert(0, f"Estimated output: {math.floor(output(design, face, wired)):,} kWh a year.")
    if wired < capacity:
        sizes = chain_lengths(design, capacity)

        def can_grow(most_chains):
            return sizes and any(n * sizes[0] <= capacity and n * sizes[-1] > wired
                                 for n in range(1, most_chains + 1))

        enough = "the target is met" if is_met else "the inverter can't take more power"
        reason = (enough if can_grow(len(chains) + free_inputs) else
                  "the inverter has no free input" if can_grow(capacity) else
                  "chains within the voltage limits can't take more")
        notes.append(f"{panel_count(capacity - wired)} left off, as {reason}.")
    return notes


@dataclass
class FacePlan:
    number: int  # from 1, as in its sheet's name
    face: dict
    chains: dict  # each chain's size, by its number
    notes: list
    partway: list  # those of the notes that name a chain which ends in mid-row
    row_outcome: str | None  # from with_whole_rows, if the face has that

    @property
    def panels(self):
        return sum(self.chains.values())


@dataclass
class Plan:
    faces: list
    notes: list  # on the whole system's output

    @property
    def chain_sizes(self):
        return [size for each in self.faces for size in each.chains.values()]


def expected_plan(design, tried, best, most, row_ends):
    """Numbers the best chains, and works out all that has to be said of them.

    The model doesn't place panels, so `row_ends` gives the rows of each face that has whole_rows,
    by its number.
    """
    free_inputs = design["inverter"]["inputs"] - sum(map(len, best))
    is_met, faces, first = meets_target(design, best), [], 1
    for number, (face, counts, sizes) in enumerate(zip(design["faces"], tried, best, strict=True), 1):
        partway, row_outcome = [], None
        if face.get("whole_rows"):
            sizes, row_outcome = with_whole_rows(design, sizes, row_ends[number])
            partway = [f"Chain {chain} ends partway along a row."
                       for chain, end in enumerate(itertools.accumulate(sizes), first)
                       if end not in row_ends[number]]
        notes = face_notes(design, face, counts, sizes, free_inputs, is_met) + partway
        faces.append(FacePlan(number, face, dict(enumerate(sizes, first)), notes, partway, row_outcome))
        first += len(sizes)
    return Plan(faces, output_notes(design, best, most))
