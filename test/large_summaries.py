#!/usr/bin/env python3
"""A row lookup is no more work under a median of a long list than under the highest amount."""
import json
import subprocess
import sys

# The two put the groups in different orders, so a lookup may go one level further down.
MOST_RATIO = 1.5

FILTERS = {
    "no filter": "teams.clear_filter()",
    "matching members": "teams.set_filter(is_over(_, 2000), :matching_members)",
}

LOOKUPS = ['row_of(:group("a"))', "row_of(:item(5000))", "nearest_row(:item(1))"]


def work_of(ranking, setup):
    """Returns the work of each lookup, without that of filling and setting up the collection."""
    start = (
        f"var teams = Groups<Int, Text, {ranking}>.new({ranking} {{}});"
        f" for (team, score) in entries() {{ teams.put(score.turn, team, score) }}; {setup}"
    )
    lines = [start] + [f"  for _ in 0..32 {{ _ = teams.{lookup} }}" for lookup in LOOKUPS]

    command = ["stet", "eval", "tests/median.tests", "--cost", "--json", "--for", "5m"]
    run = subprocess.run(command, input="\n".join(lines), text=True, capture_output=True)
    cases = [case for line in json.loads(run.stdout)["lines"] for case in line["cases"]]
    if [case["ending"] for case in cases] != ["finished"] * len(lines):
        sys.exit(f"not every call finished:\n{run.stdout}{run.stderr}")

    filling, *lookups = [case["work"] for case in cases]
    return [work - filling for work in lookups]


is_too_slow = False
for name, setup in FILTERS.items():
    works = zip(LOOKUPS, work_of("HighestAmount", setup), work_of("HighestMedian", setup))
    for lookup, small, large in works:
        is_ok = 0 < large <= small * MOST_RATIO
        is_too_slow |= not is_ok
        verdict = "ok" if is_ok else "TOO SLOW"
        print(f"{verdict}: {lookup}, with {name}: {large} units against {small}")

sys.exit(1 if is_too_slow else 0)
