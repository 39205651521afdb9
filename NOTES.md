# Notes

## Open questions
- **Does a group have a row of its own?** We took it that it does: a header, which is all that's left of a collapsed group.
- **What is the row of an item in a collapsed group?** SPEC.md says "the row for any key", but promises the round trip only for visible ones. So `row_of` gives none, and `nearest_row` gives the header that hides the item.
- **In what order are a group's members?** SPEC.md doesn't say. The caller ranks them, and ties are broken by key, as they are for groups.
- **What is "a way to summarize a group"?** We ask for a summary of one item and an associative way to combine two summaries, and not for a function of all the members, so that an edit doesn't have to read its whole group.

## Rules that must always hold
1. I see the order that I'd get by regrouping and sorting everything from scratch, with ties broken by key.
2. A group's summary is of the members that it has now. If I remove the member that decided its place, it moves.
3. I never see an empty group.
4. If I convert a visible key to its row and back, I get that key, and every row has a key.
5. No item is lost, shown twice or shown in the wrong group, and changing one leaves the others alone.
6. Collapsing a group hides its members and nothing else, and a group stays as I left it for as long as it has members.

## Other rules
- A group that disappears forgets whether it was expanded. Editing or replacing its only member doesn't make it disappear.
- An item that's put or moved into a collapsed group doesn't expand it.
- If a Ranking mixes directions, `:ascending` ranks come before `:descending` ones.
