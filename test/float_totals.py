#!/usr/bin/env python3
"""With a total of floats, filling a group that's ten times as large is about ten times the work."""
import sys

from support.cost import evaluate

# The logarithm grows 1.25 times too. Edits that read their whole group would make it 100.
MOST_GROWTH = 15

line = 'total_of(tenths(each(10_000, 100_000)), "a")'
small, large = evaluate("tests/float_totals.tests", [line], case_count=2)

print(f"{small['results']} took {small['work']} units, and {large['results']} took {large['work']}")
is_exact = small["results"] == ["some(1000)"] and large["results"] == ["some(10000)"]
sys.exit(0 if is_exact and large["work"] <= small["work"] * MOST_GROWTH else 1)
