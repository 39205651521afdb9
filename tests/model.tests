// Compares the collection with a plain list of items, which is regrouped and sorted from scratch
// after every step.
import groups { Groups, Rank, Ranking, RowKey }
import random

// With so few values, generated steps often name the same item, and ranks often tie.
type ItemKey = Int where 0 <= it < 8
type GroupKey = Int where 0 <= it < 4
type Score = Int where 0 <= it < 4

type Step =
  | put(ItemKey, GroupKey, Score)
  | remove(ItemKey)
  | update(ItemKey, Score)
  | move(ItemKey, GroupKey)
  | set_expanded(GroupKey, Bool)

// A summary lists the members' scores, so it shows any that's stale, missing or out of order.
type SortBy = highest | lowest | total

SortBy is Ranking {
  fn summarize(self, score: Int) -> List<Int> { [score] }
  fn combine(self, first: List<Int>, second: List<Int>) -> List<Int> { first + second }
  fn rank_item(self, score: Int) -> Rank<Int> { :descending(score) }

  fn rank_group(self, scores: List<Int>) -> Rank<Int> {
    match self {
      :highest => :descending(scores[0])
      :lowest => :ascending(scores[scores.size - 1])
      :total => :descending(scores.sum())
    }
  }
}

type Scores = Groups<Int, Int, SortBy>

data Record { key: Int, group: Int, score: Int }

data Model {
  sort_by: SortBy,
  starts_expanded: Bool,
  records: List<Record> = [],
  // What each group was last set to, since it appeared.
  expanded: Map<Int, Bool> = Map(),
}

fn Model.is_expanded(self, group: Int) -> Bool { @expanded.get(group) else @starts_expanded }

fn Model.find(self, key: Int) -> Record? { @records.first_where(record => record.key == key) }

fn Model.set(edit self, key: Int, record: Record?) {
  @records.retain(other => other.key != key)
  if record is some(new) { @records.push(new) }
  @expanded.retain((group, _) => @records.any(other => other.group == group))
}

fn Model.members(self, group: Int) -> List<Record> {
  @records.filter(record => record.group == group).sorted_by(record => (-record.score, record.key))
}

fn Model.group_keys(self) -> List<Int> {
  Set.of(@records.map(record => record.group)).keys().sorted_by(group => {
    scores = @records.filter(record => record.group == group).map(record => record.score)
    position = match @sort_by {
      :highest => -(scores.max() else panic("a group has a member"))
      :lowest => scores.min() else panic("a group has a member")
      :total => -scores.sum()
    }

    (position, group)
  })
}

fn Model.rows(self) -> List<RowKey<Int, Int>> {
  var rows = List<RowKey<Int, Int>>()
  for group in @group_keys() {
    rows.push(:group(group))
    if not @is_expanded(group) { continue }
    for record in @members(group) { rows.push(:item(record.key)) }
  }

  rows
}

data Pair { real: Scores, model: Model }

fn Pair.new(sort_by: SortBy, starts_expanded: Bool) -> Pair {
  Pair { real: Scores.new(sort_by, starts_expanded), model: Model { sort_by, starts_expanded } }
}

fn Pair.put(edit self, key: Int, group: Int, score: Int) {
  @real.put(key, group, score)
  @model.set(key, Record { key, group, score })
}

fn Pair.remove(edit self, key: Int) {
  expect @real.remove(key) == @model.find(key)?.score
  expect @real.get(key) is none and @real.group_of(key) is none
  @model.set(key, none)
}

fn Pair.update(edit self, key: Int, change: Int) {
  found = @model.find(key)
  expect @real.update(key, score => score ^= change) == (found is not none)
  if found is some(record) {
    @model.set(key, Record { ..record, score: record.score ^ change })
  }
}

fn Pair.move(edit self, key: Int, group: Int) {
  found = @model.find(key)
  expect @real.move(key, group) == (found is not none)
  if found is some(record) { @model.set(key, Record { ..record, group }) }
}

fn Pair.set_expanded(edit self, group: Int, is_expanded: Bool) {
  exists = @model.records.any(record => record.group == group)
  expect @real.set_expanded(group, is_expanded) == exists
  if exists { @model.expanded[group] = is_expanded }
}

fn Pair.check(self) {
  expect @real.item_count() == @model.records.size
  for record in @model.records {
    expect @real.get(record.key) == record.score and @real.group_of(record.key) == record.group
  }

  group_keys = @model.group_keys()
  expect @real.group_keys() == group_keys and @real.group_count() == group_keys.size
  for group in group_keys {
    members = @model.members(group)
    expect @real.is_expanded(group) == @model.is_expanded(group)
    expect @real.member_keys(group) == members.map(record => record.key)
    expect @real.summary(group) == members.map(record => record.score)
  }

  rows = @model.rows()
  expect @real.row_count() == rows.size and @real.keys_between(-1, rows.size + 1) == rows
  for row, key in rows {
    expect @real.key_at(row) == key and @real.row_of(key) == row and @real.nearest_row(key) == row
  }

  for record in @model.records {
    if @model.is_expanded(record.group) { continue }
    expect @real.row_of(:item(record.key)) is none
    expect @real.nearest_row(:item(record.key)) == rows.find(:group(record.group))
  }
}

test "it matches regrouping and sorting from scratch" (
  sort_by: SortBy,
  starts_expanded: Bool,
  steps: List<Step>,
) {
  var pair = Pair.new(sort_by, starts_expanded)
  pair.check()
  for step in steps {
    match step {
      :put(key, group, score) => pair.put(key, group, score)
      :remove(key) => pair.remove(key)
      :update(key, change) => pair.update(key, change)
      :move(key, group) => pair.move(key, group)
      :set_expanded(group, is_expanded) => pair.set_expanded(group, is_expanded)
    }

    pair.check()
  }
}

// Generated lists are too short to build deep trees.
test "it still matches after a long run, with a few large groups or many small ones" {
  group_count = each(3, 60)
  var pair = Pair.new(each(SortBy.all), starts_expanded: true), rng = random.new(1)
  for turn in 1..=1500 {
    key = rng.below(200)
    group = rng.below(group_count)
    score = rng.below(50)
    match rng.below(8) {
      0 | 1 => pair.remove(key)
      2 => pair.update(key, score)
      3 => pair.move(key, group)
      4 => pair.set_expanded(group, score % 2 == 0)
      else => pair.put(key, group, score)
    }

    if turn % 25 == 0 { pair.check() }
  }

  for key in 0..200 { pair.remove(key) }
  pair.check()
}
