// Row lookups under a summary that grows with its group. test/large_summaries.py counts their work.
import groups { Groups, Rank, Ranking }

data Score { turn: Int, amount: Int }

type HighestMedian {}

HighestMedian is Ranking {
  fn summarize(self, score: Score) -> List<Int> { [score.amount] }
  fn combine(self, first: List<Int>, second: List<Int>) -> List<Int> { first + second }
  fn rank_item(self, score: Score) -> Rank<Int> { :ascending(score.turn) }

  fn rank_group(self, amounts: List<Int>) -> Rank<Int> {
    :descending(amounts.sorted()[amounts.size / 2])
  }
}

// A summary that's just one Int, to compare the work with.
type HighestAmount {}

HighestAmount is Ranking {
  fn summarize(self, score: Score) -> Int { score.amount }
  fn combine(self, first: Int, second: Int) -> Int { max(first, second) }
  fn rank_item(self, score: Score) -> Rank<Int> { :ascending(score.turn) }
  fn rank_group(self, highest: Int) -> Rank<Int> { :descending(highest) }
}

fn is_over(score: Score, limit: Int) -> Bool { score.amount > limit }

// Team a scores from 1 to 5,000, and b twice scores 3,000.
fn entries() -> List<(Text, Score)> {
  List.filled_by(5000, at => ("a", Score { turn: 1 + at, amount: 1 + at }))
    + List.filled_by(2, at => ("b", Score { turn: 5001 + at, amount: 3000 }))
}

test "rows follow the median of all the members, or of those that match" {
  var teams = Groups<Int, Text, HighestMedian>.new(HighestMedian {})
  for (team, score) in entries() { teams.put(score.turn, team, score) }
  expect teams.row_of(:group("a")) == 3 and teams.row_of(:item(5000)) == 5003

  teams.set_filter(is_over(_, 2000), :matching_members)
  expect teams.row_of(:item(5000)) == 3000 and teams.row_of(:group("b")) == 3001
  expect teams.nearest_row(:item(1)) == 0
}
