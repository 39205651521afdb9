#!/usr/bin/env python3
"""A row lookup is no more work under a median of a long list than under the highest amount.

A claim says that a lookup never ranks a summary. This would also notice one that copied it.
"""
import json
import subprocess
import sys
from itertools import product

# The two put the groups in different orders, so a lookup may go one level further down.
MOST_RATIO = 1.5

FILTERS = {
    "no filter": "teams.clear_filter()",
    "matching members": "teams.set_filter(is_over(_, 2000), :matching_members)",
    "whole groups": "teams.set_filter(is_over(_, 2000), :whole_groups)",
    "one match": "teams.set_filter(is_over(_, 4999), :matching_members)",
}

SETTINGS = ["starts_expanded: true", "starts_expanded: false", "drops_lone_headers: true"]

KEYS = [':group("a")', ':group("b")', ":item(1)", ":item(5000)", ":item(5001)"]

LOOKUPS = [f"{call}({key})" for call, key in product(["row_of", "nearest_row"], KEYS)] + [
    "keys_between(0, 9)"
]


def work_of(ranking, setting, setup):
    """Returns the work of each lookup, without that of filling and setting up the collection."""
    start = (
        f"var teams = Groups<Int, Text, {ranking}>.new({ranking} {{}}, {setting});"
        f" for (team, score) in entries() {{ teams.put(score.turn, team, score) }}; {setup}"
    )
    lines = [start] + [f"  for _ in 0..32 {{ _ = teams.{lookup} }}" for lookup in LOOKUPS]

    command = ["stet", "eval", "tests/median.tests", "--cost", "--json", "--for", "5m"]
    run = subprocess.run(command, input="\n".join(lines), text=True, capture_output=True)
    cases = [case for line in json.loads(run.stdout)["lines"] for case in line["cases"]]
    if [case["ending"] for case in cases] != ["finished"] * len(lines):
        sys.exit(f"not every call finished:\n{run.stdout}{run.stderr}")

    filling, *lookups = [case["work"] for case in cases]
    return [work - filling for work in lookups]


is_too_slow = False
for setting, (name, setup) in product(SETTINGS, FILTERS.items()):
    small_work = work_of("HighestAmount", setting, setup)
    large_work = work_of("HighestMedian", setting, setup)
    for lookup, small, large in zip(LOOKUPS, small_work, large_work):
        is_ok = 0 < large <= small * MOST_RATIO
        is_too_slow |= not is_ok
        verdict = "ok" if is_ok else "TOO SLOW"
        print(f"{verdict}: {lookup}, with {setting} and {name}: {large} units against {small}")

sys.exit(1 if is_too_slow else 0)
