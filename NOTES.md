# Notes

## Open questions
None.

## Rules that must always hold
These hold for any Ranking, unless they say otherwise.

1. Members are in the order of their ranks. Groups are in the order of the summaries that they report, which for the rows under a filter are their placing summaries. Ties are broken by key. A summary is made from the members that its group has now, each once and in order, so if I remove the member that decided a group's place, it moves. If `combine` is associative, the summaries, the order and the rows are what I'd get by filtering, regrouping, combining from first to last and sorting from scratch, whatever the order of past edits.
2. I never see an empty group. Under a filter, a group is shown exactly when it has a matching member, with just its matching members or with all of them, as the scope says.
3. With any filter or none, if I convert a visible key to its row and back, I get that key, and every row has a key.
4. No item is lost, shown twice or shown in the wrong group, and changing one leaves the others alone.
5. Collapsing a group hides its members and nothing else, and a group stays as I left it for as long as it has members, matching or not.
6. No call panics or hangs, unless my Ranking, my filter's test or my edit does. An edit that succeeds is stored, and one that fails changes nothing.
7. Filtering loses nothing. A filter changes only the rows, the counts of matches and of groups shown, and the placing summaries. Once I clear it, every answer is what my edits would have given had I never set one.
8. If I ask for lone headers to be dropped, an expanded group with one member to show takes one row, which is that member's. Under a filter, the members that count are those that the scope shows. Only the rows change: groups and their members keep their order, and a group with no header still counts as shown and has its placing summary.
9. Edits, row lookups, the counts of matches and placing summaries take logarithmic time on average, with any filter or none, if a summary doesn't grow with its group. Row lookups do however large a summary is and however long it takes to rank, if the rank itself is small. That costs a little memory for each group, and none for each item. Setting, replacing or clearing a filter may take about as long as sorting every item.
10. I don't pay for a feature that I don't use, in time or in memory. A program that never filters pays nothing for filters, and one that keeps its headers pays nothing noticeable for the choice to drop them.
11. With totals of floats made as README.md shows, a total or a placing summary is the exact sum of its members, rounded once, whatever the order of past edits. So rule 1 holds in full for those totals, and edits stay logarithmic.
12. No edit or filter overflows a sum of integers if each group's positive amounts, added up, fit, and so do its negative amounts, both before an edit and after it. The caller keeps to that.

## Other rules
- A group that disappears forgets whether it was expanded. Editing or replacing its only member doesn't make it disappear.
- If a Ranking mixes directions, `:ascending` ranks come before `:descending` ones.
