#!/bin/sh
# A thread of a million messages appears and disappears 100,000 times in a few seconds at most.
set -eu
. test/support/scratch_program.sh

cat > src/main.stet <<'END'
import local/groups { Groups, Rank, Ranking }

data Message { sent: Int, is_unread: Bool }

type NewestFirst {}

NewestFirst is Ranking {
  fn summarize(self, message: Message) -> Int { message.sent }
  fn combine(self, first: Int, second: Int) -> Int { max(first, second) }
  fn rank_group(self, newest: Int) -> Rank<Int> { :descending(newest) }
  fn rank_item(self, message: Message) -> Rank<Int> { :ascending(message.sent) }
}

fn is_unread(message: Message) -> Bool { message.is_unread }

fn main() {
  var inbox = Groups<Int, Text, NewestFirst>.new(NewestFirst {})
  for key in 0..1_000_000 { inbox.put(key, "huge", Message { sent: key, is_unread: false }) }
  inbox.set_filter(is_unread, :whole_groups)
  if inbox.row_count() != 0 { panic("a thread that's all read has rows") }

  start = Clock.monotonic()
  for turn in 0..100_000 {
    _ = inbox.update(turn * 10, message => message.is_unread = true)
    if inbox.row_count() != 1_000_001 { panic("the whole thread isn't shown") }
    _ = inbox.update(turn * 10, message => message.is_unread = false)
    if inbox.row_count() != 0 { panic("the thread is still shown") }
    if Clock.monotonic() - start > 5s { panic("only {turn} turns were done in 5 seconds") }
  }

  Console.print("took {Clock.monotonic() - start}")
}
END

stet build src/main.stet -o huge_thread
./huge_thread
