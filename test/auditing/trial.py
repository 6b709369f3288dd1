"""Takes a design through the program: first its refusals, and then its set."""
import collections
import copy
import re
from dataclasses import dataclass, field

from . import model
from .checks import check_set, check_support
from .designs import with_longest_rails
from .program import drawn_row_ends, read_sheet, run_program


@dataclass
class Report:
    """What an audit met, so that a script can see that its designs were varied enough."""
    mended: dict  # the design without its slips
    slips: collections.Counter  # how many of each kind were refused
    panels: int = 0  # This is 0 if no system is possible.
    has_short_rails: bool = False
    row_outcomes: list = field(default_factory=list)  # one for each face with whole_rows


def audit(design, best=None, most=None):
    """Returns a Report, and leaves `design` as it was.

    `best` gives the sizes of each face's chains, where there are too many choices to try, and
    `most` gives those for no target.
    A design that's refused for a slip is audited without it, and one that's refused for its rails
    is audited with longer ones.
    """
    mended, slips = audit_slips(design)
    run = run_program(mended)
    tried = model.layouts_by_face(mended)
    if not best:
        best, most = model.best_chains(mended, [max(each.values()) for each in tried])
    if not any(best):
        assert run.returncode == 1 and b"no system is possible" in run.stderr, run.stderr
        return Report(mended, slips)

    has_short_rails = run.returncode == 2
    if has_short_rails:
        uncut = with_longest_rails(mended)
        assert mended != uncut, run.stderr
        plan = audit_set(uncut, run_program(uncut), tried, best, most)
        audit_rail_refusal(mended, run)
    else:
        plan = audit_set(mended, run, tried, best, most)
    row_outcomes = [each.row_outcome for each in plan.faces if each.row_outcome]
    return Report(mended, slips, sum(plan.chain_sizes), has_short_rails, row_outcomes)


def audit_set(design, run, tried, best, most):
    """Returns the plan that the set was held to."""
    assert run.returncode == 0, run.stderr
    row_ends = {number: drawn_row_ends(number)
                for number, face in enumerate(design["faces"], 1) if face.get("whole_rows")}
    plan = model.expected_plan(design, tried, best, most, row_ends)
    check_set(design, plan, run.stdout.decode())
    return plan


def expect_refusal(run, complaint):
    assert run.returncode == 2 and run.stdout == b"", (complaint, run.stderr)
    assert re.search(complaint, run.stderr.decode()), (complaint, run.stderr)


def audit_slips(given):
    """Checks that each slip has the design refused, and mends it in a copy before the next.

    Returns the copy, and how many slips of each kind there were.
    """
    design, slips = copy.deepcopy(given), collections.Counter()
    for number, face in enumerate(design["faces"]):
        sizes = [(face["clear_edges_mm"], edge) for edge in face["clear_edges_mm"]]
        sizes += [(path, side) for path in face["paths"] for side in ("width_mm", "height_mm")]
        for record, name in sizes:
            if 0 < record[name] < 100:
                expect_refusal(run_program(design), rf"faces\[{number}\]\S+{name}: .* 100 .* millimeters")
                record[name] = 100
                slips["inches"] += 1
    for number, face in enumerate(design["faces"]):
        for zones in (face["obstacles"], face["paths"]):
            for zone in [zone for zone in zones if model.shared_area(face, model.keep_out(zone)) == 0]:
                expect_refusal(run_program(design),
                               rf"faces\[{number}\]: {zone['name']} is outside this face")
                zones.remove(zone)
                slips["stray"] += 1
    return design, slips


def audit_rail_refusal(design, run):
    """The run has to name the first face at fault. The folder has the set for the longest rails."""
    at_fault = [i for i in range(len(design["faces"])) if would_lack_a_foot(design, i)]
    assert at_fault, "every rail would have had a foot"
    expect_refusal(run, rf"faces\[{at_fault[0]}\]: .* rail_length_mm is too short")


def would_lack_a_foot(design, index):
    """Cuts the lines on a roof sheet from the design's rails, and looks for a rafter under each."""
    rects, _ = read_sheet(f"roof-{index + 1}.svg")
    lines = check_support(design["faces"][index], with_longest_rails(design)["mounting"], rects)
    return any(not any(start <= x <= end for x in rafters)
               for left, right, rafters in lines
               for start, end in model.cut_pieces(left, right, design["mounting"]["rail_length_mm"]))
