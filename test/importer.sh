#!/bin/sh
# A program can add the package and be released, whatever its types are. This one's ranks are floats
# and its counts can overflow, so it would be refused if the package left it proofs to make, as a
# `proved require` on a `pub` function or a `must not panic` would.
set -eu
. test/support/scratch_program.sh

cat > src/main.stet <<'END'
import local/groups { Groups, Rank, Ranking }

data Sales { total: F64, count: Int }

type BestSelling {}

BestSelling is Ranking {
  fn summarize(self, amount: F64) -> Sales { Sales { total: amount, count: 1 } }

  fn combine(self, first: Sales, second: Sales) -> Sales {
    Sales { total: first.total + second.total, count: first.count + second.count }
  }

  fn rank_group(self, sales: Sales) -> Rank<F64> { :descending(sales.total) }
  fn rank_item(self, amount: F64) -> Rank<F64> { :ascending(amount) }
}

fn is_above(amount: F64, limit: F64) -> Bool { amount > limit }

fn main() {
  var shops = Groups<Int, Text, BestSelling>.new(BestSelling {})
  for key in 0..4 { shops.put(key, "north", 1.5) }
  _ = shops.move(1, "south")
  _ = shops.update(1, amount => amount = 9.0)
  _ = shops.remove(2)
  _ = shops.set_expanded("south", false)
  Console.print("{shops.group_keys().join(" ")} {shops.member_keys("north")}")
  Console.print("{shops.keys_between(0, 9).size} {shops.row_of(:item(3)) else -1}")
  shops.set_filter(is_above(_, 5.0), :whole_groups)
  Console.print("{shops.match_count()} {shops.row_count()}")
}
END

# With nothing to prove, this takes a second.
stet prove --time-limit 30 > proved.txt || { cat proved.txt; exit 1; }
if grep Proved proved.txt; then
  echo "the program had to prove some of the package's claims" >&2
  exit 1
fi

stet release
test "$(out/main)" = "south north [0, 3]
4 3
1 1"
