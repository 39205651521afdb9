#!/usr/bin/env python3
"""A row lookup is no more work under a median of a long list than under the highest amount.

A claim says that a lookup never ranks a summary. This would also notice one that copied it.
"""
import sys
from itertools import product

from support.cost import work_after

# The two put the groups in different orders, so a lookup may go one level further down.
MOST_RATIO = 1.5

FILTERS = {
    "no filter": "teams.clear_filter()",
    "matching members": "teams.set_filter(is_over(_, 2000), :matching_members)",
    "whole groups": "teams.set_filter(is_over(_, 2000), :whole_groups)",
    "one match": "teams.set_filter(is_over(_, 4999), :matching_members)",
}

SETTINGS = ["starts_expanded: true", "starts_expanded: false", "drops_lone_headers: true"]

KEYS = [':group("a")', ':group("b")', ":item(1)", ":item(5000)", ":item(5001)"]

LOOKUPS = [f"{call}({key})" for call, key in product(["row_of", "nearest_row"], KEYS)] + [
    "keys_between(0, 9)"
]


def start(ranking, setting, setup):
    """Returns the line that fills a collection and sets it up."""
    return (
        f"var teams = Groups<Int, Text, {ranking}>.new({ranking} {{}}, {setting});"
        f" for (team, score) in entries() {{ teams.put(score.turn, team, score) }}; {setup}"
    )


statements = [f"for _ in 0..32 {{ _ = teams.{lookup} }}" for lookup in LOOKUPS]
is_too_slow = False
for setting, (name, setup) in product(SETTINGS, FILTERS.items()):
    small_work, large_work = (
        work_after("tests/median.tests", start(ranking, setting, setup), statements)
        for ranking in ["HighestAmount", "HighestMedian"]
    )
    for lookup, small, large in zip(LOOKUPS, small_work, large_work):
        is_ok = 0 < large <= small * MOST_RATIO
        is_too_slow |= not is_ok
        verdict = "ok" if is_ok else "TOO SLOW"
        print(f"{verdict}: {lookup}, with {setting} and {name}: {large} units against {small}")

sys.exit(1 if is_too_slow else 0)
