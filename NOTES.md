# Notes

## Open questions
None.

## Rules that must always hold
Only the second half of rules 1, 2 and 10 needs an associative `combine`. Rules 15 and 16 are about the sums that they name, and the rest hold for any Ranking.

1. Members are in the order of their ranks, and groups are in the order of the summaries that they report, with ties broken by key. If `combine` is associative, that's the order that I'd get by regrouping and sorting everything from scratch.
2. A group's summary is made from the members that it has now, each once and in order, so if I remove the member that decided its place, it moves. If `combine` is associative, it's what combining them from first to last gives, whatever the order of past edits.
3. I never see an empty group, and under a filter I never see the header of a group with no matching member.
4. With any filter or none, if I convert a visible key to its row and back, I get that key, and every row has a key.
5. No item is lost, shown twice or shown in the wrong group, and changing one leaves the others alone.
6. Collapsing a group hides its members and nothing else, and a group stays as I left it for as long as it has members, matching or not.
7. No call panics or hangs, unless my Ranking, my filter's test or my edit does. An edit that succeeds is stored, and one that fails changes nothing.
8. Edits, row lookups, the counts of matches and placing summaries take logarithmic time on average, with any filter or none, if a summary doesn't grow with its group. Row lookups do however large a summary is and however long it takes to rank, if the rank itself is small. That costs a little memory for each group, and none for each item. Setting, replacing or clearing a filter may take about as long as sorting every item.
9. Filtering loses nothing. A filter changes only the rows, the counts of matches and of groups shown, and the placing summaries. Once I clear it, every answer is what my edits would have given had I never set one.
10. Under a filter, the groups with a matching member are shown in the order of their placing summaries, with just their matching members or with all of them, as its scope says. If `combine` is associative, those are the rows that I'd get by filtering, regrouping and sorting from scratch.
11. A program that never filters doesn't pay for filters, in time or in memory.
12. If I ask for lone headers to be dropped, no header stands over just one member. An expanded group with one member to show takes one row, which is that member's. Under a filter, the members that count are those that the scope shows.
13. Dropping headers changes only the rows. Groups and their members are in the same order as without it, and a group with no header still counts as shown and has its placing summary.
14. A program that doesn't ask for headers to be dropped builds unchanged, gets the same answers, and isn't noticeably slower or larger in memory.
15. With totals of floats made as README.md shows, a total or a placing summary is the exact sum of its members, rounded once, whatever the order of past edits. The order is that of those totals worked out from scratch, with ties broken by key, and edits stay logarithmic.
16. No edit or filter overflows a sum of integers if each group's positive amounts, added up, fit, and so do its negative amounts, both before an edit and after it. The caller keeps to that. In an `i32`, a group of 2 billion, -2 billion and 2 billion is outside it.

## Other rules
- A group has a row of its own, a header, unless that's dropped. It's all that's left of a collapsed group, even one with a single member.
- Whether lone headers are dropped is chosen when a collection is made, and is off unless asked for.
- An item in a collapsed group has no row, and nor does an item or a header that a filter hides. An item's nearest row is then its group's header, if that's shown.
- A dropped header has no row. Its nearest row is that of the group's one member, and so is the nearest row of any member that the filter hides.
- "Builds unchanged" covers a program's code. Its own proofs may need rewording, if README.md says how.
- The caller ranks a group's members, and ties are broken by key, as they are for groups.
- A way to summarize a group is a summary of one item and an associative way to combine two summaries, so that an edit doesn't have to read its whole group.
- A caller's own `+` on floats isn't associative, so it needn't match a sum from scratch.
- A collection needn't survive a panic in its Ranking or its filter's test, so that edit may be half made.
- A group that disappears forgets whether it was expanded. Editing or replacing its only member doesn't make it disappear.
- An item that's put or moved into a collapsed group doesn't expand it.
- If a Ranking mixes directions, `:ascending` ranks come before `:descending` ones.
