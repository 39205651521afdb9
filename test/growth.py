#!/usr/bin/env python3
"""Edits and lookups take logarithmic time under any filter, and setting one is like a sort.

This counts each call's work on a small collection and on one that's 64 times as large. With the
argument `drop`, the collections drop lone headers. The calls use the names in bench/main.stet.
"""
import sys
from itertools import product

from support.cost import work_after

SMALL, LARGE = 2500, 2500 * 64

DROPS = "true" if sys.argv[1:] == ["drop"] else "false"

# Between those sizes, the logarithm of the number of items or groups grows 1.5 to 1.8 times.
MOST_GROWTH = 2.5

# How many groups `size` items are spread over.
SHAPES = {
    "one group": "1",
    "groups of ten": "size / 10",
    "groups of one": "size",
}

# Half of the items match.
FILTERS = {
    "no filter": "inbox.clear_filter()",
    "matching members": "inbox.set_filter(is_even, :matching_members)",
    "whole groups": "inbox.set_filter(is_even, :whole_groups)",
}

# Each is run for 32 keys, from the first to the last. `group` is the key's group.
CALLS = {
    "put a new item": "inbox.put(size + n, group, key)",
    "put a new group": "inbox.put(size + n, size + n, key)",
    "put over an item": "inbox.put(key, group, size - key)",
    "update": "_ = inbox.update(key, sent => sent = size - sent)",
    "update to the same rank": "_ = inbox.update(key, sent => sent = key)",
    "update to match or not, and back": (
        "for _ in 0..2 { _ = inbox.update(key, sent => sent ^= 1) }"
    ),
    "move": "_ = inbox.move(key, group + 1)",
    "remove": "_ = inbox.remove(key)",
    "set_expanded": "_ = inbox.set_expanded(group, false); _ = inbox.set_expanded(group, true)",
    "key_at": "_ = inbox.key_at((inbox.row_count() - 1) * n / 31)",
    "keys_between": "_ = inbox.keys_between(key, key + 5)",
    "row_of a header": "_ = inbox.row_of(:group(group))",
    "row_of an item": "_ = inbox.row_of(:item(key))",
    "nearest_row of a header": "_ = inbox.nearest_row(:group(group))",
    "nearest_row of an item": "_ = inbox.nearest_row(:item(key))",
    "nearest_row of a hidden item": (
        "_ = inbox.set_expanded(group, false); _ = inbox.nearest_row(:item(key))"
    ),
    "a key that's missing": (
        "_ = inbox.row_of(:item(-1)); _ = inbox.row_of(:group(-1)); _ = inbox.remove(-1)"
    ),
    "the other lookups": (
        "_ = (inbox.get(key), inbox.group_of(key), inbox.summary(group), inbox.is_expanded(group),"
        " inbox.item_count(), inbox.group_count(), inbox.row_count())"
    ),
    "the lookups about a filter": (
        "_ = (inbox.has_filter(), inbox.match_count(), inbox.match_count_in(group),"
        " inbox.shown_group_count(), inbox.placing_summary(group))"
    ),
}

# The items arrive in order, which is the worst case for a tree that isn't kept balanced.
FILLED = (
    "fn filled(size: Int, group_count: Int) -> Groups<Int, Int, NewestFirst> {"
    " var inbox = Groups<Int, Int, NewestFirst>.new(NewestFirst {},"
    f" drops_lone_headers: {DROPS});"
    " for key in 0..size { inbox.put(key, key % group_count, key) }; inbox }"
)


def start(size, group_count, setup):
    """Returns the line that fills a collection and sets it up."""
    return f"size = {size}; groups = {group_count}; var inbox = filled(size, groups); {setup}"


# Each has a name, a statement, and the most that its work may grow.
CHECKS = [
    (
        name,
        f"for n in 0..32 {{ key = (size - 1) * n / 31; group = key % groups; {call} }}",
        MOST_GROWTH,
    )
    for name, call in CALLS.items()
] + [(f"change to {name}", call, LARGE / SMALL * MOST_GROWTH) for name, call in FILTERS.items()]

statements = [statement for _, statement, _ in CHECKS]
is_too_slow = False
for (shape, group_count), (filter_name, setup) in product(SHAPES.items(), FILTERS.items()):
    small_work, large_work = (
        work_after("bench/main.stet", start(size, group_count, setup), statements, [FILLED])
        for size in [SMALL, LARGE]
    )
    for (name, _, most_growth), small, large in zip(CHECKS, small_work, large_work):
        is_ok = 0 < large <= small * most_growth
        is_too_slow |= not is_ok
        verdict = "ok" if is_ok else "TOO SLOW"
        print(f"{verdict}: {name}, in {shape} with {filter_name}: {small} to {large} units")

sys.exit(1 if is_too_slow else 0)
