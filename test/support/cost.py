"""Counts work with `stet eval --cost`, whose counts don't depend on how busy the machine is."""
import json
import subprocess
import sys


def evaluate(file, lines, case_count):
    """Runs lines of Stet that can use the names in `file`, and returns each case's report.

    A report has the case's `results` and its `work`. This exits unless `case_count` cases finished.
    """
    command = ["stet", "eval", file, "--cost", "--json", "--for", "5m"]
    run = subprocess.run(command, input="\n".join(lines), text=True, capture_output=True)
    cases = [case for line in json.loads(run.stdout)["lines"] for case in line["cases"]]
    if [case["ending"] for case in cases] != ["finished"] * case_count:
        sys.exit(f"not every call finished:\n{run.stdout}{run.stderr}")

    return cases


def work_after(file, setup, statements, declarations=()):
    """Returns the work of each statement when it's run after `setup`, without the setup's own."""
    # Each indented line starts from its own copy of the state that the setup left.
    lines = [*declarations, setup] + [f"  {statement}" for statement in statements]
    setup_work, *totals = [case["work"] for case in evaluate(file, lines, 1 + len(statements))]
    return [total - setup_work for total in totals]
