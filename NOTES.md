# Notes

## Open questions
- **Does a group have a row of its own?** We took it that it does: a header, which is all that's left of a collapsed group.
- **What is the row of an item in a collapsed group?** SPEC.md says "the row for any key", but promises the round trip only for visible ones. So `row_of` gives none, and `nearest_row` gives the header that hides the item.
- **In what order are a group's members?** SPEC.md doesn't say. The caller ranks them, and ties are broken by key, as they are for groups.
- **What is "a way to summarize a group"?** We ask for a summary of one item and an associative way to combine two summaries, and not for a function of all the members, so that an edit doesn't have to read its whole group.
- **Does "always matches" cover a sum of floats?** Adding floats isn't associative, so two groups that each hold 0.1, 0.2, 0.3 and 0.6 may not tie. A group that holds 0, 1e16, -1e16 and 1 can get a sum of 0 and not 1, which puts it below a group with 0.75. We took it that the caller has to avoid that, by adding whole cents or by keeping a list as the summary. To cover it for everyone, each edit would have to read its whole group.
- **Must a sum work whenever the group's total fits its type?** The members are added in runs, and an edit briefly leaves its own item out, so with mixed signs a partial sum can overflow, and panic, where a first-to-last sum wouldn't. We took it that the caller leaves room. The alternative is again to read the whole group on each edit.
- **Must a collection survive a panic in its Ranking?** We took it that it needn't, so that edit may be half made. A page, `term_ui.run` and `shared_state` undo it themselves. To undo it here, each edit would have to copy the nodes that it changes.

## Rules that must always hold
Only the second half of rule 1 and of rule 2 needs an associative `combine`. The rest hold for any Ranking.

1. Members are in the order of their ranks, and groups are in the order of the summaries that they report, with ties broken by key. If `combine` is associative, that's the order that I'd get by regrouping and sorting everything from scratch.
2. A group's summary is made from the members that it has now, each once and in order, so if I remove the member that decided its place, it moves. If `combine` is associative, it's what combining them from first to last gives, whatever the order of past edits.
3. I never see an empty group.
4. If I convert a visible key to its row and back, I get that key, and every row has a key.
5. No item is lost, shown twice or shown in the wrong group, and changing one leaves the others alone.
6. Collapsing a group hides its members and nothing else, and a group stays as I left it for as long as it has members.
7. No call panics or hangs, unless my Ranking or my edit does. An edit that succeeds is stored, and one that fails changes nothing.
8. Edits and row lookups take logarithmic time on average, if a summary doesn't grow with its group.

## Other rules
- A group that disappears forgets whether it was expanded. Editing or replacing its only member doesn't make it disappear.
- An item that's put or moved into a collapsed group doesn't expand it.
- If a Ranking mixes directions, `:ascending` ranks come before `:descending` ones.
