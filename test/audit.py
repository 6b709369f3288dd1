#!/usr/bin/env python3
"""Audits the built program on random designs, and on the largest."""
import random

from auditing.checks import audit, refused, slips
from auditing.designs import (largest_design, many_faces_design, odd_design, random_design,
                              short_rail_design)

between = random.Random(2).randint
counts = [audit(random_design(between)) for _ in range(150)]
assert sum(count > 0 for count in counts) > 100, "too few designs were planned to show much"
assert slips["inches"] > 50 and slips["stray"] > 50, slips
assert sum(audit(odd_design(between)) > 0 for _ in range(40)) > 25
assert audit(largest_design(between)) > 3000
best = [[10]] * 600 + [[11, 10]] * 142 + [[9, 9]] + [[]] * 457
assert audit(many_faces_design(), best) == 9000

refused.clear()
possible = sum(audit(short_rail_design(between)) > 0 for _ in range(60))
assert 15 < len(refused) < possible - 15, "too few designs were on each side to show much"
