# Reviews

## 2027-01-08, of 2b5f8eb
**No bug was found.** This is a second review of the same code, so it looked where the one below didn't.

### What was tried
All of it was through programs that add the package.
- **Other kinds of build:** 198,000 random steps were compared with a separate model that works from scratch, and all agreed, in a development build, a plain build, a release, JavaScript and Wasm. A small web page that keeps an inbox in a var showed the right rows after each click.
- **Other types, in those same runs:** items and summaries that are optionals, nested optionals, `()`, Sets, recursive variants and stored functions. Keys and ranks included Dates, UUIDs, Decimals, Chars, i128s, integers around 2^53, and text that has NULs or sorts differently in UTF-16. Some steps passed the collection its own items, summaries and group keys.
- **Sharing:** 50 `Frozen` versions kept for undo were unchanged by later edits. Copies edited on several cores gave the same rows as on one, and so did 16 callers putting into one locked, filtered collection. The compiler refuses an `update` whose closure reads the collection.
- **Long use:** memory peaked at 82 MB after 100,000 steps and after 5 million, with the filter replaced every 1,000. Edits were no slower after 2 million removals and puts with 200-byte keys, and setting a filter took under 1 µs once 400,000 items had shrunk to 6.
- **Against the versions before filters (507d781) and before dropped headers (0933f6e):** a program that uses neither got the same answers in the same memory, with under 3% more instructions. One that stores or passes `new` as a function of two arguments still builds.
- **A program's own claims:** 13 about rows, headers and edits were proved both before dropped headers and now, with just the `require` lines that README.md gives. Six were also tried with float ranks, and with tuple keys and ranks, and were proved.

**Not seen:** what a page holds after a filter's test panics in the middle of an edit. A page test stops at the panic, and there was no browser to try it in.

### For the owner to decide
The three questions below are still open. This is one more gap that README.md names.

4. **Is a list good enough as the summary for a sum of floats or a median?** README.md recommends one, and says that each edit then takes time in proportion to its group. There's no way to load many items at once, so filling a group takes quadratic time. Putting 100,000 members in one group took 13 s for a sum and 72 s for a median, where 400,000 puts with a plain summary took under a second. `row_of` and `nearest_row` grow with the group too, which that advice doesn't mention, though the paragraph under the table of calls allows it. With that median, each took 0.6 ms, and `key_at` took under 1 µs.

## 2027-01-08, of d831bc6
**No bug was found.**

### What was tried
All of it was through programs that add the package, as a user's would.
- **Against a separate model that works from scratch:** 20,000 random runs, with every lookup compared after each step. They mixed edits, failed updates, copies, collapsing, both scopes and both settings of `new`. They had many ties, a `combine` whose order matters, NaNs, both zeros, mixed directions, empty and non-ASCII group keys, and the least and greatest Int as keys and as rows.
- **Types that the proofs don't cover:** tuple and byte-list keys, and ranks that are lists, records, a `Box`, a `Frozen`, Text, Moment, u64 or `()`, with NaNs inside where they fit. Every row led back to its key, and none was left behind.
- **Times, changing one thing at a time:** one huge group, groups of one, all ranks tied, keys that are multiples of 2^40, a Ranking or a filter that carries 500,000 entries, and 3 million items. Edits averaged under 5 µs, and lookups under 1 µs. With items of 1 MB, edits took up to 0.2 ms, and lookups were no slower.
- **What README.md says:** the demo, the benchmark under a filter with headers dropped, slow/own_claims.sh, the counts from `stet add`, and a release under `must only panic explicitly` were as described.

### For the owner to decide
README.md and NOTES.md name these gaps. Each was seen, and could hurt a user.

1. **Should a collapsed group with one member drop its header?** This is NOTES.md's open question. With `starts_expanded: false, drops_lone_headers: true`, put messages 1 and 3 in lunch and 2 in rent. The rows are: lunch, rent. They're the same after a search that finds just 2 and 3. So in an inbox whose threads start collapsed, the choice does nothing, and each single message or hit is still behind a header. Expanding rent gives: lunch, 2. That leaves no header to collapse it by.
2. **Is a warning in README.md enough for sums of floats?** They give a wrong total or order with no error. A group of 0, 1e16, -1e16 and 1, put in that order, totals 0, where adding from first to last gives 1. Put 0.1, 0.2, 0.3 and 0.6 in group a in that order, and in b in reverse, with the same member ranks and the highest total first. Then b is above a, though they should tie. A `:matching_members` filter that matches everything then puts a above b.
3. **Is it enough for sums of integers?** With an `i32` sum, a group of 2 billion, -2 billion and 2 billion panics when the middle one is edited, and also when a `:matching_members` filter hides it. README.md says not to use a collection after an edit panics. Its warning, "room for any of a group's members", means any selection of them added up, but can be read as any one of them.
