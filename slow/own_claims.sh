#!/bin/sh
# A program that never filters can prove its own claims about rows, without saying that there's no
# filter. Only a claim that needs a header has to say that none is dropped, as README.md tells it to.
# It has to prove the package's claims for its own types too, which takes a minute or so.
# This is the only check that would notice if `matches_everything` were removed from groups.stet.
set -eu
. test/support/scratch_program.sh

cat > src/main.stet <<'END'
import local/groups { Groups, Rank, Ranking }

pub type NewestFirst {}

pub NewestFirst is Ranking {
  fn summarize(self, sent: Int) -> Int { sent }
  fn combine(self, first: Int, second: Int) -> Int { max(first, second) }
  fn rank_group(self, newest: Int) -> Rank<Int> { :descending(newest) }
  fn rank_item(self, sent: Int) -> Rank<Int> { :ascending(sent) }
}

fn deliver(edit inbox: Groups<Int, Int, NewestFirst>, key: Int, thread: Int) {
  claim inbox.get(key) == 5
  claim if inbox.is_expanded(thread) == true and inbox.row_of(:item(key)) returns row {
    row is not none
  }

  inbox.put(key, thread, 5)
}

fn deliver_under_header(edit inbox: Groups<Int, Int, NewestFirst>, key: Int, thread: Int) {
  require not inbox.drops_lone_headers()
  claim inbox.row_of(:group(thread)) is not none

  inbox.put(key, thread, 5)
}

fn main() {
  var inbox = Groups<Int, Int, NewestFirst>.new(NewestFirst {})
  deliver(edit inbox, 1, Env.args().size)
  deliver_under_header(edit inbox, 2, Env.args().size)
}
END

stet prove --thorough
