// Times each call on a million items, in one huge group, in many small ones and in between.
import random

import groups { Groups, Rank, Ranking }

const item_count = 1_000_000

type NewestFirst {}

NewestFirst is Ranking {
  fn summarize(self, sent: Int) -> Int { sent }
  fn combine(self, first: Int, second: Int) -> Int { max(first, second) }
  fn rank_group(self, newest: Int) -> Rank<Int> { :descending(newest) }
  fn rank_item(self, sent: Int) -> Rank<Int> { :ascending(sent) }
}

fn time_calls(name: Str, call: fn(Int)) {
  start = Clock.monotonic()
  for n in 0..item_count { call(n) }
  nanoseconds = (Clock.monotonic() - start).micros() * 1000 / item_count
  Console.print("  {name}: {nanoseconds} ns")
}

fn run(group_count: Int) {
  Console.print("{group_count.with_noun("group", "groups")}")
  var inbox = Groups<Int, Int, NewestFirst>.new(NewestFirst {}), rng = random.new(1)
  time_calls("put", key => inbox.put(key, rng.below(group_count), key))
  time_calls("update", _ => {
    _ = inbox.update(rng.below(item_count), sent => sent = rng.below(item_count))
  })

  time_calls("move", _ => {
    _ = inbox.move(rng.below(item_count), rng.below(group_count))
  })

  time_calls("key_at and row_of", _ => {
    row = rng.below(inbox.row_count())
    key = inbox.key_at(row) else panic("a row has no key")
    if inbox.row_of(key) != row { panic("a key isn't at its row") }
  })

  time_calls("set_expanded", n => { _ = inbox.set_expanded(rng.below(group_count), n % 2 == 0) })
  time_calls("remove", key => { _ = inbox.remove(key) })
  if inbox.row_count() != 0 { panic("an empty collection has rows") }
}

fn main() {
  for group_count in [1, 1000, item_count] { run(group_count) }
}
