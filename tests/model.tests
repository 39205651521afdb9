// Compares the collection with a plain list of items, which is regrouped and sorted from scratch
// after every step.
import groups { Groups, Rank, Ranking, RowKey }
import random

// With so few values, generated steps often name the same item, and ranks often tie.
type ItemKey = Int where 0 <= it < 8
type GroupKey = Int where 0 <= it < 4
type Score = Int where 0 <= it < 4

// An item is ranked by its score. Its flag only shows in its summary, and its note in neither.
data Card { score: Int, is_flagged: Bool, note: Int = 0 }

type Edit = rescore(Int) | toggle_flag | annotate

fn Card.apply(edit self, change: Edit) {
  match change {
    :rescore(bits) => @score ^= bits
    :toggle_flag => @is_flagged = not @is_flagged
    :annotate => @note += 1
  }
}

data Refused {}

type Step =
  | put(ItemKey, GroupKey, Score, Bool)
  | remove(ItemKey)
  | rescore(ItemKey, Score)
  | toggle_flag(ItemKey)
  | annotate(ItemKey)
  | failed_update(ItemKey)
  | move(ItemKey, GroupKey)
  | set_expanded(GroupKey, Bool)

// A summary has a Digest for each member, so it shows any that's stale, missing or out of order.
data Digest { score: Int, is_flagged: Bool }

type SortBy = highest | lowest | total | most_flagged

SortBy is Ranking {
  fn summarize(self, card: Card) -> List<Digest> {
    [Digest { score: card.score, is_flagged: card.is_flagged }]
  }

  fn combine(self, first: List<Digest>, second: List<Digest>) -> List<Digest> { first + second }
  fn rank_item(self, card: Card) -> Rank<Int> { :descending(card.score) }

  fn rank_group(self, digests: List<Digest>) -> Rank<Int> {
    match self {
      :highest => :descending(digests[0].score)
      :lowest => :ascending(digests[digests.size - 1].score)
      :total => :descending(digests.sum(digest => digest.score))
      :most_flagged => :descending(digests.count(digest => digest.is_flagged))
    }
  }
}

type Scores = Groups<Int, Int, SortBy>

data Record { key: Int, group: Int, card: Card }

data Model {
  sort_by: SortBy,
  starts_expanded: Bool,
  records: List<Record> = [],
  // What each group was last set to, since it appeared.
  expanded: Map<Int, Bool> = Map(),
}

fn Model.is_expanded(self, group: Int) -> Bool { @expanded.get(group) else @starts_expanded }

fn Model.find(self, key: Int) -> Record? { @records.first_where(record => record.key == key) }

fn Model.set(edit self, key: Int, record: Record?) {
  @records.retain(other => other.key != key)
  if record is some(new) { @records.push(new) }
  @expanded.retain((group, _) => @records.any(other => other.group == group))
}

fn Model.members(self, group: Int) -> List<Record> {
  @records
    .filter(record => record.group == group)
    .sorted_by(record => (-record.card.score, record.key))
}

fn Model.group_keys(self) -> List<Int> {
  Set.of(@records.map(record => record.group)).keys().sorted_by(group => {
    cards = @records.filter(record => record.group == group).map(record => record.card)
    scores = cards.map(card => card.score)
    position = match @sort_by {
      :highest => -(scores.max() else panic("a group has a member"))
      :lowest => scores.min() else panic("a group has a member")
      :total => -scores.sum()
      :most_flagged => -cards.count(card => card.is_flagged)
    }

    (position, group)
  })
}

fn Model.rows(self) -> List<RowKey<Int, Int>> {
  var rows = List<RowKey<Int, Int>>()
  for group in @group_keys() {
    rows.push(:group(group))
    if not @is_expanded(group) { continue }
    for record in @members(group) { rows.push(:item(record.key)) }
  }

  rows
}

data Pair { real: Scores, model: Model }

fn Pair.new(sort_by: SortBy, starts_expanded: Bool) -> Pair {
  Pair { real: Scores.new(sort_by, starts_expanded), model: Model { sort_by, starts_expanded } }
}

fn Pair.put(edit self, key: Int, group: Int, card: Card) {
  @real.put(key, group, card)
  @model.set(key, Record { key, group, card })
}

fn Pair.remove(edit self, key: Int) {
  expect @real.remove(key) == @model.find(key)?.card
  expect @real.get(key) is none and @real.group_of(key) is none
  @model.set(key, none)
}

fn Pair.update(edit self, key: Int, change: Edit) {
  found = @model.find(key)
  expect @real.update(key, card => card.apply(change)) == (found is not none)
  var record = found else return
  record.card.apply(change)
  @model.set(key, record)
}

// The edit fails once it has been made, so the model stays as it is.
fn Pair.failed_update(edit self, key: Int) {
  outcome: Bool? = @real.update(key, card => {
    card.apply(:rescore(1))
    fail Refused {}
  }) catch Refused(_) {
    none
  }

  expect outcome == if @model.find(key) is none { false } else { none }
}

fn Pair.move(edit self, key: Int, group: Int) {
  found = @model.find(key)
  expect @real.move(key, group) == (found is not none)
  if found is some(record) { @model.set(key, Record { ..record, group }) }
}

fn Pair.set_expanded(edit self, group: Int, is_expanded: Bool) {
  exists = @model.records.any(record => record.group == group)
  expect @real.set_expanded(group, is_expanded) == exists
  if exists { @model.expanded[group] = is_expanded }
}

fn Pair.check(self) {
  expect @real.item_count() == @model.records.size
  for record in @model.records {
    expect @real.get(record.key) == record.card and @real.group_of(record.key) == record.group
  }

  group_keys = @model.group_keys()
  expect @real.group_keys() == group_keys and @real.group_count() == group_keys.size
  for group in group_keys {
    members = @model.members(group)
    expect @real.is_expanded(group) == @model.is_expanded(group)
    expect @real.member_keys(group) == members.map(record => record.key)
    expect @real.summary(group) == members.map(record => Digest {
      score: record.card.score,
      is_flagged: record.card.is_flagged,
    })
  }

  rows = @model.rows()
  expect @real.row_count() == rows.size and @real.keys_between(-1, rows.size + 1) == rows
  for row, key in rows {
    expect @real.key_at(row) == key and @real.row_of(key) == row and @real.nearest_row(key) == row
  }

  for record in @model.records {
    if @model.is_expanded(record.group) { continue }
    expect @real.row_of(:item(record.key)) is none
    expect @real.nearest_row(:item(record.key)) == rows.find(:group(record.group))
  }
}

test "it matches regrouping and sorting from scratch" (
  sort_by: SortBy,
  starts_expanded: Bool,
  steps: List<Step>,
) {
  var pair = Pair.new(sort_by, starts_expanded)
  pair.check()
  for step in steps {
    match step {
      :put(key, group, score, is_flagged) => pair.put(key, group, Card { score, is_flagged })
      :remove(key) => pair.remove(key)
      :rescore(key, bits) => pair.update(key, :rescore(bits))
      :toggle_flag(key) => pair.update(key, :toggle_flag)
      :annotate(key) => pair.update(key, :annotate)
      :failed_update(key) => pair.failed_update(key)
      :move(key, group) => pair.move(key, group)
      :set_expanded(group, is_expanded) => pair.set_expanded(group, is_expanded)
    }

    pair.check()
  }
}

// Generated lists are too short to build deep trees.
test "it still matches after a long run, with a few large groups or many small ones" {
  group_count = each(3, 60)
  var pair = Pair.new(each(SortBy.all), starts_expanded: true), rng = random.new(1)
  for turn in 1..=2100 {
    key = rng.below(200)
    group = rng.below(group_count)
    score = rng.below(50)
    match rng.below(11) {
      0 | 1 => pair.remove(key)
      2 => pair.update(key, :rescore(score))
      3 => pair.move(key, group)
      4 => pair.set_expanded(group, score % 2 == 0)
      5 => pair.update(key, :toggle_flag)
      6 => pair.update(key, :annotate)
      7 => pair.failed_update(key)
      else => pair.put(key, group, Card { score, is_flagged: turn % 3 == 0 })
    }

    if turn % 25 == 0 { pair.check() }
  }

  for key in 0..200 { pair.remove(key) }
  pair.check()
}
