#!/usr/bin/env python3
"""Audits the built program on random designs, and on the largest."""
import collections
import random

from auditing.designs import (largest_design, many_faces_design, odd_design, random_design,
                              short_rail_design)
from auditing.trial import audit

between = random.Random(2).randint
reports = [audit(random_design(between)) for _ in range(150)]
assert sum(each.panels > 0 for each in reports) > 100, "too few designs were planned to show much"
slips = sum((each.slips for each in reports), collections.Counter())
assert slips["inches"] > 50 and slips["stray"] > 50, slips

assert sum(audit(odd_design(between)).panels > 0 for _ in range(40)) > 25
assert audit(largest_design(between)).panels > 3000
best = [[10]] * 600 + [[11, 10]] * 142 + [[9, 9]] + [[]] * 457
assert audit(many_faces_design(), best).panels == 9000

reports = [audit(short_rail_design(between)) for _ in range(60)]
possible = sum(each.panels > 0 for each in reports)
refused = sum(each.has_short_rails for each in reports)
assert 15 < refused < possible - 15, "too few designs were on each side to show much"
