"""Runs the built program, $PROGRAM, and reads the set that it writes."""
import collections
import csv
import itertools
import json
import os
import re
import subprocess
import xml.etree.ElementTree as xml


def run_program(design):
    with open("design.json", "w") as file:
        json.dump(design, file)
    return subprocess.run([os.environ["PROGRAM"], "design.json", "set"], capture_output=True)


def names_in_set():
    return sorted(os.listdir("set"))


def read_text(name):
    with open("set/" + name, encoding="utf-8") as file:
        return file.read()


def read_parts_list():
    """Returns the rows of parts.csv, by their items."""
    with open("set/parts.csv", encoding="utf-8-sig", newline="") as file:
        return {row["Item"]: row for row in csv.DictReader(file)}


def read_sheet(name):
    """Returns the sheet's rectangles by class, as (left, bottom, right, top), and its texts."""
    rects, texts = collections.defaultdict(list), []
    for _, node in xml.iterparse("set/" + name):
        if node.get("class"):
            x, y, width, height = (int(node.get(key)) for key in ("x", "y", "width", "height"))
            rects[node.get("class")].append((x, y, x + width, y + height))
        elif node.tag.endswith("}text"):
            texts.append(node.text)
        node.clear()
    assert any("FOR INSTALLER REVIEW" in text for text in texts)
    return rects, texts


def drawn_row_ends(number):
    """Returns how many panels a roof sheet has up to the end of each row, from the eave up."""
    rects, _ = read_sheet(f"roof-{number}.svg")
    rows = collections.Counter(bottom for _, bottom, _, _ in rects["panel"])
    return list(itertools.accumulate(rows[bottom] for bottom in sorted(rows)))


def tags(texts):
    """Returns a sheet's panel tags, such as 2.7 for the seventh panel of chain 2."""
    return [text for text in texts if re.fullmatch(r"\d+\.\d+", text)]


def traced_chains(name, panels):
    """Follows each wire on a roof sheet from its first tag, and returns the sizes by number.

    Every panel has to be reached just once, and every tag has to be on the panel that it names.
    """
    root = xml.parse("set/" + name).getroot()
    view = root.find("{*}g").get("transform")
    left, bottom, scale, _ = map(float, re.findall(r"-?[\d.]+", view))
    panel_at = {}  # Tags and wires are placed in pixels, and so are rounded.
    for panel in panels:
        x = round(left + scale * (panel[0] + panel[2]) / 2)
        y = round(bottom - scale * (panel[1] + panel[3]) / 2)
        panel_at.update({(x + dx, y + dy): panel for dx in (-1, 0, 1) for dy in (-1, 0, 1)})

    def at(node, x, y, baseline=0):
        return panel_at[int(node.get(x)), int(node.get(y)) - baseline]

    tagged = [(node.text, at(node, "x", "y", 4)) for node in root.findall("{*}text")
              if tags([node.text])]
    wires = [(at(node, "x1", "y1"), at(node, "x2", "y2")) for node in root.findall("{*}line")
             if node.get("stroke-width") == "2"]
    following, sizes, reached = dict(wires), {}, {}
    for tag, panel in tagged:
        number, position = map(int, tag.split("."))
        if position > 1:
            continue
        assert number not in sizes
        sizes[number] = 0
        while panel:
            assert panel not in reached
            sizes[number] += 1
            reached[panel] = f"{number}.{sizes[number]}"
            panel = following.get(panel)
    assert len(reached) == len(panels) == len(wires) + len(sizes)
    assert all(reached[panel] == tag for tag, panel in tagged)
    return sizes
