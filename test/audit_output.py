#!/usr/bin/env python3
"""Audits the built program on random designs with yearly figures, and on the largest."""
import random

from auditing.designs import design_with_figures, largest_design_with_figures
from auditing.trial import audit

between = random.Random(3).randint
assert sum(audit(design_with_figures(between)).panels > 0 for _ in range(80)) > 60
chosen, most = ([[]] * 19 + [[1] * panels] for panels in (150, 200))
assert audit(largest_design_with_figures(), chosen, most).panels == 150
