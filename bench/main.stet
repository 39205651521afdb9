// Times each call on a million items, in one huge group, in many small ones and in between. With an
// argument, `matching_members` or `whole_groups`, it does so under a filter that half of them
// match. With `drop` as its last argument, it drops lone headers.
//
// test/growth.py runs its own calls in this file. It relies on the names `Groups`, `NewestFirst`
// and `is_even`, and on an item being an Int.
import random

import groups { FilterScope, Groups, Rank, Ranking }

const item_count = 1_000_000

type NewestFirst {}

NewestFirst is Ranking {
  fn summarize(self, sent: Int) -> Int { sent }
  fn combine(self, first: Int, second: Int) -> Int { max(first, second) }
  fn rank_group(self, newest: Int) -> Rank<Int> { :descending(newest) }
  fn rank_item(self, sent: Int) -> Rank<Int> { :ascending(sent) }
}

fn is_even(sent: Int) -> Bool { sent % 2 == 0 }

fn time_calls(name: Str, call: fn(Int)) {
  start = Clock.monotonic()
  for n in 0..item_count { call(n) }
  nanoseconds = (Clock.monotonic() - start).micros() * 1000 / item_count
  Console.print("  {name}: {nanoseconds} ns")
}

fn run(group_count: Int, scope: FilterScope?, drops_lone_headers: Bool) {
  Console.print("{group_count.with_noun("group", "groups")}")
  var inbox = Groups<Int, Int, NewestFirst>.new(NewestFirst {}, true, drops_lone_headers)
  var rng = random.new(1)
  time_calls("put", key => inbox.put(key, rng.below(group_count), key))
  if scope is some(chosen) {
    start = Clock.monotonic()
    inbox.set_filter(is_even, chosen)
    Console.print("  set_filter: {(Clock.monotonic() - start).ms()} ms")
  }

  time_calls("update", _ => {
    _ = inbox.update(rng.below(item_count), sent => sent = rng.below(item_count))
  })

  time_calls("move", _ => {
    _ = inbox.move(rng.below(item_count), rng.below(group_count))
  })

  time_calls("key_at and row_of", _ => {
    row = rng.below(inbox.row_count())
    key = inbox.key_at(row) else panic("a row has no key")
    if inbox.row_of(key) != row { panic("a key isn't at its row") }
  })

  time_calls("set_expanded", n => { _ = inbox.set_expanded(rng.below(group_count), n % 2 == 0) })
  time_calls("remove", key => { _ = inbox.remove(key) })
  if inbox.row_count() != 0 { panic("an empty collection has rows") }
}

fn main() {
  var args = Env.args()
  drops_lone_headers = args.last() == "drop"
  if drops_lone_headers { _ = args.pop() }
  scope = args.first().map(name => FilterScope.from_name(name) else panic("no such scope"))
  for group_count in [1, 1000, item_count] { run(group_count, scope, drops_lone_headers) }
}
