# groups
This Stet package keeps items in groups, and keeps the groups sorted by a summary of their members. An inbox can use it to sort threads by their newest message, and a task board to sort projects by their most urgent task. As you add, edit, move or remove an item, the package refreshes its group's summary and moves the group to its new place.

It also numbers the rows, as a scrolling list needs. Each group has a header row, followed by its members if it's expanded, and you can find the row for a key or the key at a row.

Start with the example and [the calls](#the-calls). You can also [filter the rows](#filtering), [drop the header over a single member](#dropping-the-header-over-a-single-member), and [sort by a total of floats](#totals-of-floats). Before you rely on the package, read its [limits](#limits), its [costs](#time-and-memory) and [what's proved](#whats-proved).

## Getting started
Make a program and add the package to it, where DIR is this folder.

```sh
stet new inbox tool empty
cd inbox
stet add DIR local/groups
```

Then write a `Ranking`, which says how to summarize a group, and how to sort groups and their members. Put this in src/main.stet.

```stet
import local/groups { Groups, Rank, Ranking }

data Message { sent: Int, text: Text }

type NewestFirst {}

// Put `pub` before this line if other modules use the collection.
NewestFirst is Ranking {
  // A thread's summary is the time of its newest message.
  fn summarize(self, message: Message) -> Int { message.sent }
  fn combine(self, first: Int, second: Int) -> Int { max(first, second) }

  fn rank_group(self, newest: Int) -> Rank<Int> { :descending(newest) }
  fn rank_item(self, message: Message) -> Rank<Int> { :ascending(message.sent) }
}

fn sample_inbox() -> Groups<Int, Text, NewestFirst> {
  // A message's key is an Int, and a thread's is a Text.
  var inbox = Groups<Int, Text, NewestFirst>.new(NewestFirst {})
  inbox.put(1, "lunch", Message { sent: 10, text: "Noon?" })
  inbox.put(2, "rent", Message { sent: 20, text: "It's due." })
  inbox.put(3, "lunch", Message { sent: 30, text: "Yes!" })
  inbox
}

fn main() {
  inbox = sample_inbox()
  for row, key in inbox.keys_between(0, inbox.row_count()) {
    match key {
      :group(thread) => Console.print("{row} {thread}")
      :item(id) => {
        message = inbox.get(id) else panic("a message that has a row exists")
        Console.print("{row}   {message.text}")
      }
    }
  }
}
```

`stet run src/main.stet` prints the rows. Lunch comes first, since it has the newest message.

```text
0 lunch
1   Noon?
2   Yes!
3 rent
4   It's due.
```

The rows follow each edit. To try this test and those below, add them to the same file and run `stet test src/main.stet`.

```stet
test "threads follow their newest message" {
  var inbox = sample_inbox()
  expect inbox.keys_between(0, 5) == [:group("lunch"), :item(1), :item(3), :group("rent"), :item(2)]

  _ = inbox.remove(3)
  expect inbox.group_keys() == ["rent", "lunch"]

  _ = inbox.set_expanded("rent", false)
  expect inbox.row_of(:item(1)) == 2 and inbox.key_at(2) == :item(1)
}
```

For your own items, you choose a summary, ranks and keys.
- **A summary** can be any value, such as a record with an unread count too. `summarize` makes one from a single item, and `combine` joins two, which it gets in the members' order. `combine` must be associative, as `max`, `min` and adding integers are.
- **A rank** is `:ascending(x)` or `:descending(x)`, where x is anything that has `<`, or else `:last`. Use a tuple to sort by several things. A rank with a NaN in it counts as `:last`. Ties go to the lower key, in either direction.
- **A key** is anything that has `<` and can be a Map's key, such as an Int, a Text or a tuple of them. A variant has no `<`, so use its `name` or its position.

demo/main.stet is a larger program, a task board. Run it from this folder with `stet run demo/main.stet`.

## The calls
A group exists for as long as it has members, so there's no call to make or delete one. A lookup of something that doesn't exist returns none.

| Call | What it does |
|-|-|
| `new(ranking, starts_expanded: true, drops_lone_headers: false)` | Makes an empty collection, and says how new groups start, and whether to drop the header over a single member. |
| `drops_lone_headers()` | Says whether it drops those headers. |
| `put(key, group, item)` | Adds an item, or replaces the one with that key. |
| `update(key, change)`, `move(key, group)` | Edit or move an item, or return false if there's none. |
| `remove(key)` | Removes an item and returns it. |
| `set_expanded(group, is_expanded)` | Expands or collapses a group, or returns false if there's none. |
| `get(key)`, `group_of(key)` | Return an item, or its group's key. |
| `summary(group)`, `is_expanded(group)` | Describe a group. |
| `group_keys()`, `member_keys(group)` | List keys in order, whether or not they're visible. |
| `item_count()`, `group_count()`, `row_count()` | Count items, groups or visible rows. |
| `key_at(row)` | Returns `:group(key)` or `:item(key)`. Rows count from 0. |
| `keys_between(start, end)` | Returns the keys of the rows in `start..end` that exist, for a scrolling list. |
| `row_of(:group(key))`, `row_of(:item(key))` | Returns a row, or none for an item in a collapsed group, for what a filter hides, or for a dropped header. |
| `nearest_row(…)` | The same, but gives a hidden item or a dropped header the first row of its group, if that's shown. |

## Filtering
A filter is a test of one item, and a scope. Either scope hides each group that has no matching member, header and all.

| Scope | A group with a match shows | It's placed by the summary of |
|-|-|-|
| `:matching_members` | Just its matching members | Those members |
| `:whole_groups` | All its members | All its members |

This goes on from the example above.

```stet
fn has_word(message: Message, word: Str) -> Bool { message.text.contains(word) }

test "a search shows the messages that it finds, or their whole threads" {
  var inbox = Groups<Int, Text, NewestFirst>.new(NewestFirst {})
  inbox.put(1, "lunch", Message { sent: 10, text: "Noon on Friday?" })
  inbox.put(2, "rent", Message { sent: 20, text: "It's due on Friday." })
  inbox.put(3, "lunch", Message { sent: 30, text: "Yes!" })
  inbox.put(4, "trip", Message { sent: 40, text: "I've packed." })

  // The _ stands for each message. Lunch is placed by the one that was found, so it's below rent.
  inbox.set_filter(has_word(_, "Friday"), :matching_members)
  expect inbox.keys_between(0, 9) == [:group("rent"), :item(2), :group("lunch"), :item(1)]
  expect "{inbox.match_count()} of {inbox.item_count()}" == "2 of 4"

  // Now lunch shows its reply too, and is placed by that.
  inbox.set_filter(has_word(_, "Friday"), :whole_groups)
  expect inbox.keys_between(0, 9) == [:group("lunch"), :item(1), :item(3), :group("rent"), :item(2)]

  // What's hidden can still be edited.
  expect inbox.set_expanded("trip", false)
  inbox.clear_filter()
  expect inbox.keys_between(0, 2) == [:group("trip"), :group("lunch")]
}
```

- **The test is a named function,** since a closure can't be stored. Give it values as the example gives the word. They're copied, so set the filter again when they change.
- **Only the rows follow the filter:** `row_count`, `key_at`, `keys_between`, `row_of` and `nearest_row`. The other calls above still see every item and group.
- **A filter never expands or collapses a group.** A collapsed group with a match shows just its header.

| Call | What it does |
|-|-|
| `set_filter(is_match, scope)` | Sets a filter, in place of any other. |
| `clear_filter()`, `has_filter()` | Clear the filter, or say whether there is one. |
| `match_count()` | Counts the matching items, even in collapsed groups. With no filter, every item matches. |
| `match_count_in(group)` | The same for one group, which is 0 if it's hidden, and none if it doesn't exist. |
| `shown_group_count()` | Counts the groups that have rows, with a header or without. |
| `placing_summary(group)` | Returns the summary that places a shown group, or none for any other. |

## Dropping the header over a single member
With `drops_lone_headers: true`, a group that has just one member to show takes one row, which is that member's. This goes on from the examples above.

```stet
test "a thread with one message to show has no header" {
  var inbox = Groups<Int, Text, NewestFirst>.new(NewestFirst {}, drops_lone_headers: true)
  inbox.put(1, "lunch", Message { sent: 10, text: "Noon on Friday?" })
  inbox.put(2, "rent", Message { sent: 20, text: "It's due on Friday." })
  inbox.put(3, "lunch", Message { sent: 30, text: "Yes!" })
  expect inbox.keys_between(0, 9) == [:group("lunch"), :item(1), :item(3), :item(2)]
  expect inbox.row_of(:group("rent")) is none and inbox.nearest_row(:group("rent")) == 3

  // A search finds one message in each thread. The reply that it hides is nearest to lunch's hit.
  inbox.set_filter(has_word(_, "Friday"), :matching_members)
  expect inbox.keys_between(0, 9) == [:item(2), :item(1)]
  expect inbox.nearest_row(:item(3)) == 1 and inbox.shown_group_count() == 2

  // A second hit brings rent's header back.
  inbox.put(4, "rent", Message { sent: 40, text: "I'll pay on Friday." })
  expect inbox.keys_between(0, 9) == [:group("rent"), :item(2), :item(4), :item(1)]
}
```

- **Under a filter, the members that count are those that the scope shows:** the matching ones, or all of them.
- **Only the rows change.** The group keeps its place and its placing summary, and still counts as shown.
- **A collapsed group keeps its header,** even with one member, since collapsing hides its members. So with `starts_expanded: false`, a group has a header until it's expanded.
- **A member's row may follow another group's rows,** with no header between them. To draw it differently, as without an indent, see whether `row_of(:group(…))` is none for its `group_of`.

## Totals of floats
To sort by a total of floats, make the summary an `ExactSum`, from Stet's `math` library. This example stands alone, in a file of its own.

```stet
import math { ExactSum }

import local/groups { Groups, Rank, Ranking }

data Payment { day: Int, amount: F64 }

type HighestTotal {}

HighestTotal is Ranking {
  fn summarize(self, payment: Payment) -> ExactSum {
    var total = ExactSum.new()
    total.add(payment.amount)
    total
  }

  fn combine(self, first: ExactSum, second: ExactSum) -> ExactSum {
    var total = first
    total.merge(second)
    total
  }

  // The total is only rounded when it's read.
  fn rank_group(self, total: ExactSum) -> Rank<F64> { :descending(total.value()) }
  fn rank_item(self, payment: Payment) -> Rank<Int> { :ascending(payment.day) }
}

test "accounts follow their exact totals" {
  var accounts = Groups<Int, Text, HighestTotal>.new(HighestTotal {})
  for day, amount in [0.0, 1e16, -1e16, 1.0] { accounts.put(day, "ann", Payment { day, amount }) }
  accounts.put(4, "bo", Payment { day: 4, amount: 0.5 })
  expect accounts.summary("ann")?.value() == 1.0 and accounts.group_keys() == ["ann", "bo"]

  _ = accounts.remove(3)
  expect accounts.summary("ann")?.value() == 0.0 and accounts.group_keys() == ["bo", "ann"]
}
```

- **A total is the exact sum of the members, rounded once,** whatever the order of past edits, and so is a placing summary. Groups whose totals round to the same float tie. Don't call `value` in `combine`, which would round too soon.
- **A total that isn't a number places its group last,** until the member to blame is gone. That's a NaN, or infinities of both signs. A total that's too large for a float is an infinity, and sorts as one.

## Limits
The package doesn't check your `Ranking` or a filter's test, so it's up to you to keep to these limits.

- **A panic can leave an edit half made.** If your `Ranking` or a filter's test panics during an edit, as on an overflow, don't go on using that collection.
- **`combine` must be associative.** If it isn't, a summary depends on the order of past edits.
- **Adding floats with `+` isn't associative.** Equal groups may not tie, and where large amounts cancel, a group can get quite the wrong total and place. Add whole cents, or see [Totals of floats](#totals-of-floats).
- **A sum of integers must have room.** A group's positive amounts, added up, must fit, and so must its negative amounts, both before an edit and after it. Within that, no edit or filter overflows. With an `i32`, a group of 2 billion, -2 billion and 2 billion is outside the limit, though each member fits and so does the total, since its positive amounts add up to 4 billion. Add those in an `Int`.
- **A summary that grows with its group makes edits slow.** A median is one, since it needs a list of the amounts as its summary, which `combine` joins. Each edit then takes time at least in proportion to its group, so filling a group takes quadratic time.

Two more limits are on the program that uses the package.
- **It must be written in Stet,** since the package is generic.
- **It can't be released if it says `must not panic`,** because the package's own checks still run. One that says `must only panic explicitly` can be.

## Time and memory
- **An edit takes logarithmic time,** however large a group is, as long as its summary doesn't grow with it. That holds for totals of floats, and under a filter, even if the edit makes a huge group appear. The time is an average, since a `put` now and then has to grow a hash table.
- **`update` and `move` also copy the item,** so keep a large body in a `Frozen`.
- **A row lookup takes logarithmic time,** with any filter or none, even if a summary is large or slow to rank, as long as the rank itself is small. That's because each group keeps its rank, which takes 16 bytes for an Int or a float, and as much again if a filter shows the group.
- **Setting a filter tests every item,** and grows like a sort. A collection with no filter keeps nothing extra for its items or groups.
- **A total of floats takes about 1.2 KB more for each item,** since an `ExactSum` takes 552 bytes and each item has two. A filter then takes about 1.4 KB for each item that matches, or up to 2 KB while it's being set.

These figures were measured by hand, the first two rows with bench/main.stet.

| Collection | Time | Memory |
|-|-|-|
| A million items | Under 10 µs for an edit or a row lookup, on average | About 210 MB |
| The same, with a filter that half of them match | About 10 µs or less for an edit, and 0.1 to 0.8 s to set the filter, with more for more groups | 90 MB more |
| Half a million items | About 20 ms for a `put` that grows a hash table | |
| Totals of floats | 0.03 s to fill a group of 10,000, and 0.4 s for 100,000 | 1.4 GB for a million items |

## What's proved
The proofs are for the three sample collections in proved.stet, and not for your own types or `Ranking`.

| Collection | Keys | Ranks |
|-|-|-|
| An inbox | Int | Ints, with groups descending and members ascending |
| A task board | Text | Ints, ascending, and `:last` for no deadline |
| Int items and summaries, under any `Ranking` that doesn't panic | Int | Tuples of a float and an Int, in any mix of directions, with NaNs and `:last`. Its `combine` needn't be associative |

Each is proved for any contents, with lone headers dropped or not, and with no filter or any filter whose test doesn't panic. `update` is proved just for edits that replace the item or fail, and on the inbox for marking a message read.

For all three:
- Groups are in the order of their summaries' ranks, and members are in the order of their own ranks. Ties are broken by key.
- A group is listed exactly when some item is in it, and it lists exactly those items.
- A group is shown exactly when one of its members matches. It shows its matching members, or all of them, as the scope says, and in their usual order. Shown groups are in the order of their placing summaries' ranks, with ties broken by key.
- The rows are each shown group's header, unless that's dropped, followed by the members that it shows if it's expanded. Every visible key has a row that leads back to it, and every row has a key that leads back to it.
- A header is dropped exactly when you asked for that, and its group is expanded and has one member to show. `nearest_row` then gives that member's row, for the header and for any member that the filter hides.
- The counts of matching items and of groups shown are right.
- Filtering loses nothing. Any call leaves the same items, groups, summaries and collapsed groups with a filter as without. Only `set_filter` and `clear_filter` change the filter.
- `put`, `move` and `remove` do what the table of calls says. They and `update` leave every other item alone, and don't expand or collapse a group. `set_expanded` changes just its own group.
- `update` edits a copy of the current item once, and stores the result. If the edit fails, nothing changes.
- Every call returns, and none panics, unless it runs out of memory or stack.

For the inbox and the board, whose `combine` is associative:
- A group's summary is what combining its current members from first to last gives. So a thread is dated by its newest message, and a project by its most urgent task.
- A placing summary is made in the same way, from the members that the scope shows.
- So the rows are those from filtering, regrouping and sorting from scratch, in the same order whether or not headers are dropped.

For the collection of Int items, the trees inside it have logarithmic height, which is always under 70 levels. That keeps a call from needing much stack. Looking up a row, or the key at one, never calls `summarize`, `combine` or `rank_group`. How long a call takes is only tested.

## What's only tested
- **Other types** are only tested. The tests compare every call with a plain list that's filtered, regrouped and sorted from scratch, with Int and Text keys, tuple ranks, `:last` and mixed directions. One adds the package to a new program and releases it.
- **The numbers that `item_count` and `group_count` return** are only tested.
- **A summary whose `combine` isn't associative** still has each current member once, and in order, and is the same whether or not headers are dropped. That's only tested.
- **That a sum of integers doesn't overflow within its limit** is only tested, with generated edits and filters that keep an `i32` full. Nothing checks that your amounts keep to the limit.
- **Totals of floats** are only tested. The example's `Ranking` is compared with exact sums in big integers, over generated edits and filters, and test/float_totals.py counts the work of filling a group.
- **Logarithmic time** is only tested. test/growth.py counts the work of each edit and lookup with 2,500 items and with 160,000, with each scope and with no filter, with lone headers and without, and the work of setting a filter. test/large_summaries.py checks that a row lookup is about the same work under a median of 5,000 as under a summary that's one Int. test/huge_thread.sh shows and hides a million rows 100,000 times.

`stet add` reports 6 calls of `panic` and 20 unproved guards, since it doesn't use the proofs. These checks still run in your program. Some of the guards are on the depth of the stack. The panics and the other guards are proved never to fail for the three collections above.

## Proving your own claims
Your program can prove its own claims about a collection. slow/own_claims.sh checks both kinds of claim below.

- **A claim about rows** has to allow for a filter if your program stores any function from an item to a Bool, so it may need `require not inbox.has_filter()`. Otherwise it doesn't. Write one about an item's row as `if inbox.row_of(:item(key)) returns row { … }`.
- **A claim that needs a header,** such as that a group's `row_of` isn't none, or that an item's row is below its header's, has to allow for a dropped one, even if your program never asks for that. Add `require not inbox.drops_lone_headers()` to the function that makes the claim.
