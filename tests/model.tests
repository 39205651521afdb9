// Compares the collection with a plain list of items, which is filtered, regrouped and sorted from
// scratch after every step.
import groups { FilterScope, Groups, Rank, Ranking, RowKey }
import random

import ./refused { Refused }

// With so few values, generated steps often name the same item, and ranks often tie.
type ItemKey = Int where 0 <= it < 8
type GroupKey = Int where 0 <= it < 4
type Score = Int where 0 <= it < 4

// A summary has an item's score and flag, but not its note. Most rankings leave the flag out of an
// item's rank, so an edit may change the item alone, its summary too, or its rank as well.
data Card { score: Int, is_flagged: Bool, note: Int = 0 }

type Edit = rescore(Int) | toggle_flag | annotate

fn Card.apply(edit self, change: Edit) {
  match change {
    :rescore(bits) => @score ^= bits
    :toggle_flag => @is_flagged = not @is_flagged
    :annotate => @note += 1
  }
}

// Between them, these notice each kind of edit, even one that changes no rank or summary.
type Query = flagged | score_from(Score) | score_of(Score) | odd_note | nothing

fn is_match(card: Card, query: Query) -> Bool {
  match query {
    :flagged => card.is_flagged
    :score_from(lowest) => card.score >= lowest
    :score_of(score) => card.score == score
    :odd_note => card.note % 2 == 1
    :nothing => false
  }
}

data Search { query: Query, scope: FilterScope }

type Step =
  | put(ItemKey, GroupKey, Score, Bool)
  | remove(ItemKey)
  | rescore(ItemKey, Score)
  | toggle_flag(ItemKey)
  | annotate(ItemKey)
  | failed_update(ItemKey)
  | move(ItemKey, GroupKey)
  | set_expanded(GroupKey, Bool)
  | filter(Search?)

// A summary has a Digest for each member, so it shows any that's stale, missing or out of order.
data Digest { score: Int, is_flagged: Bool }

type SortBy =
  | highest
  | lowest
  | total
  | most_flagged
  // A score is the days that are left, and 0 is no deadline.
  | most_urgent
  // What's flagged goes first, and then the highest score.
  | flag_then_score
  // Scores ascend if they're flagged, and otherwise descend, and 0 goes last.
  | mixed

type PairRank = Rank<(Int, Int)>

fn urgency(days: Int) -> PairRank {
  if days == 0 { :last } else { :ascending((days, 0)) }
}

fn mixed_rank(score: Int, is_flagged: Bool) -> PairRank {
  if is_flagged or score == 0 { urgency(score) } else { :descending((score, 0)) }
}

SortBy is Ranking {
  fn summarize(self, card: Card) -> List<Digest> {
    [Digest { score: card.score, is_flagged: card.is_flagged }]
  }

  fn combine(self, first: List<Digest>, second: List<Digest>) -> List<Digest> { first + second }

  fn rank_item(self, card: Card) -> PairRank {
    match self {
      :highest | :lowest | :total | :most_flagged => :descending((card.score, 0))
      :most_urgent => urgency(card.score)
      :flag_then_score => :descending((Int(card.is_flagged), card.score))
      :mixed => mixed_rank(card.score, card.is_flagged)
    }
  }

  fn rank_group(self, digests: List<Digest>) -> PairRank {
    first = digests[0]
    total = digests.sum(digest => digest.score)
    flag_count = digests.count(digest => digest.is_flagged)
    match self {
      :highest => :descending((first.score, 0))
      :lowest => :ascending((digests[digests.size - 1].score, 0))
      :total => :descending((total, 0))
      :most_flagged => :descending((flag_count, 0))
      :most_urgent => urgency(first.score)
      :flag_then_score => :descending((flag_count, total))
      :mixed => mixed_rank(total % 4, flag_count % 2 == 1)
    }
  }
}

// The model doesn't use a Rank. It sorts by these numbers, always ascending.
fn item_position(sort_by: SortBy, card: Card) -> (Int, Int) {
  match sort_by {
    :highest | :lowest | :total | :most_flagged => (0, -card.score)
    :most_urgent => (Int(card.score == 0), card.score)
    :flag_then_score => (Int(not card.is_flagged), -card.score)
    :mixed => mixed_position(card.score, card.is_flagged)
  }
}

fn group_position(sort_by: SortBy, cards: [Card]) -> (Int, Int) {
  scores = cards.map(card => card.score)
  flag_count = cards.count(card => card.is_flagged)
  match sort_by {
    :highest => (0, -(scores.max() else panic("a group has a member")))
    :lowest => (0, scores.min() else panic("a group has a member"))
    :total => (0, -scores.sum())
    :most_flagged => (0, -flag_count)
    :most_urgent => if scores.filter(days => days > 0).min() is some(days) {
      (0, days)
    } else {
      (1, 0)
    }
    :flag_then_score => (-flag_count, -scores.sum())
    :mixed => mixed_position(scores.sum() % 4, flag_count % 2 == 1)
  }
}

fn mixed_position(score: Int, is_flagged: Bool) -> (Int, Int) {
  if score == 0 { (2, 0) } else if is_flagged { (0, score) } else { (1, -score) }
}

data Settings { sort_by: SortBy, starts_expanded: Bool, drops_lone_headers: Bool }

data Record<K: Owned> { key: K, group: K, card: Card }

data Model<K: Key + Ordered + Copy + Owned> {
  sort_by: SortBy,
  starts_expanded: Bool,
  drops_lone_headers: Bool,
  records: List<Record<K>> = [],
  // What each group was last set to, since it appeared.
  expanded: Map<K, Bool> = Map(),
  search: Search? = none,
}

fn Model.is_expanded(self, group: K) -> Bool { @expanded.get(group) else @starts_expanded }

fn Model.find(self, key: K) -> Record<K>? { @records.first_where(record => record.key == key) }

fn Model.set(edit self, key: K, record: Record<K>?) {
  @records.retain(other => other.key != key)
  if record is some(new) { @records.push(new) }
  @expanded.retain((group, _) => @records.any(other => other.group == group))
}

fn Model.members(self, group: K) -> List<Record<K>> {
  @records
    .filter(record => record.group == group)
    .sorted_by(record => (item_position(@sort_by, record.card), record.key))
}

fn Model.group_keys(self) -> List<K> {
  Set.of(@records.map(record => record.group)).keys().sorted_by(group => {
    cards = @records.filter(record => record.group == group).map(record => record.card)
    (group_position(@sort_by, cards), group)
  })
}

fn Model.matches(self) -> List<Record<K>> {
  search = @search else return @records
  @records.filter(record => is_match(record.card, search.query))
}

// A model of just the items that the filter keeps.
fn Model.filtered(self) -> Model<K> {
  matches = @matches()
  records = if @search?.scope == :whole_groups {
    @records.filter(record => matches.any(other => other.group == record.group))
  } else {
    matches
  }

  Model { ..self, records, search: none }
}

fn Model.summary(self, group: K) -> List<Digest>? {
  members = @members(group)
  if members.is_empty() { return none }
  members.map(record => Digest { score: record.card.score, is_flagged: record.card.is_flagged })
}

// These ignore the filter.
fn Model.rows(self) -> List<RowKey<K, K>> {
  var rows = List<RowKey<K, K>>()
  for group in @group_keys() {
    shown = if @is_expanded(group) { @members(group) } else { [] }
    if not (@drops_lone_headers and shown.size == 1) { rows.push(:group(group)) }
    for record in shown { rows.push(:item(record.key)) }
  }

  rows
}

data Pair<K: Key + Ordered + Copy + Owned> { real: Groups<K, K, SortBy>, model: Model<K> }

fn Pair.new(settings: Settings) -> Pair<K> {
  Settings { sort_by, starts_expanded, drops_lone_headers } = settings
  Pair {
    real: Groups.new(sort_by, starts_expanded, drops_lone_headers),
    model: Model { sort_by, starts_expanded, drops_lone_headers },
  }
}

fn Pair.put(edit self, key: K, group: K, card: Card) {
  @real.put(key, group, card)
  @model.set(key, Record { key, group, card })
}

fn Pair.remove(edit self, key: K) {
  expect @real.remove(key) == @model.find(key)?.card
  expect @real.get(key) is none and @real.group_of(key) is none
  @model.set(key, none)
}

fn Pair.update(edit self, key: K, change: Edit) {
  found = @model.find(key)
  expect @real.update(key, card => card.apply(change)) == (found is not none)
  var record = found else return
  record.card.apply(change)
  @model.set(key, record)
}

// The edit fails once it has been made, so the model stays as it is.
fn Pair.failed_update(edit self, key: K) {
  outcome: Bool? = @real.update(key, card => {
    card.apply(:rescore(1))
    fail Refused {}
  }) catch Refused(_) {
    none
  }

  expect outcome == if @model.find(key) is none { false } else { none }
}

fn Pair.move(edit self, key: K, group: K) {
  found = @model.find(key)
  expect @real.move(key, group) == (found is not none)
  if found is some(record) { @model.set(key, Record { ..record, group }) }
}

fn Pair.set_expanded(edit self, group: K, is_expanded: Bool) {
  exists = @model.records.any(record => record.group == group)
  expect @real.set_expanded(group, is_expanded) == exists
  if exists { @model.expanded[group] = is_expanded }
}

fn Pair.filter(edit self, search: Search?) {
  @model.search = search
  if search is some(Search { query, scope }) {
    @real.set_filter(is_match(_, query), scope)
  } else {
    @real.clear_filter()
  }
}

fn Pair.check(self) {
  @check_contents()
  @check_matches()
  @check_rows()
}

// A filter changes none of these answers.
fn Pair.check_contents(self) {
  expect @real.drops_lone_headers() == @model.drops_lone_headers
  expect @real.item_count() == @model.records.size
  for record in @model.records {
    expect @real.get(record.key) == record.card and @real.group_of(record.key) == record.group
  }

  group_keys = @model.group_keys()
  expect @real.group_keys() == group_keys and @real.group_count() == group_keys.size
  for group in group_keys {
    expect @real.is_expanded(group) == @model.is_expanded(group)
    expect @real.member_keys(group) == @model.members(group).map(record => record.key)
    expect @real.summary(group) == @model.summary(group)
  }
}

fn Pair.check_matches(self) {
  matches = @model.matches()
  shown = @model.filtered()
  expect @real.has_filter() == (@model.search is not none)
  expect @real.match_count() == matches.size
  expect @real.shown_group_count() == shown.group_keys().size
  for group in @model.group_keys() {
    expect @real.match_count_in(group) == matches.count(record => record.group == group)
    expect @real.placing_summary(group) == shown.summary(group)
  }
}

fn Pair.check_rows(self) {
  rows = @model.filtered().rows()
  expect @real.row_count() == rows.size and @real.keys_between(-1, rows.size + 1) == rows
  for row, key in rows {
    expect @real.key_at(row) == key and @real.row_of(key) == row and @real.nearest_row(key) == row
  }

  for record in @model.records {
    header = rows.find(:group(record.group))
    nearest = header
      else rows.find_where(key => key is :item(other) and @model.find(other)?.group == record.group)
    expect @real.row_of(:group(record.group)) == header
    expect @real.nearest_row(:group(record.group)) == nearest
    if rows.has(:item(record.key)) { continue }
    expect @real.row_of(:item(record.key)) is none
    expect @real.nearest_row(:item(record.key)) == nearest
  }
}

// `name` makes an item's or a group's key from its number.
fn check_steps<K: Key + Ordered + Copy + Owned>(
  take start: Pair<K>,
  steps: [Step],
  name: fn(Int) -> K,
) {
  var pair = start
  pair.check()
  for step in steps {
    match step {
      :put(key, group, score, is_flagged) => {
        pair.put(name(key), name(group), Card { score, is_flagged })
      }
      :remove(key) => pair.remove(name(key))
      :rescore(key, bits) => pair.update(name(key), :rescore(bits))
      :toggle_flag(key) => pair.update(name(key), :toggle_flag)
      :annotate(key) => pair.update(name(key), :annotate)
      :failed_update(key) => pair.failed_update(name(key))
      :move(key, group) => pair.move(name(key), name(group))
      :set_expanded(group, is_expanded) => pair.set_expanded(name(group), is_expanded)
      :filter(search) => pair.filter(search)
    }

    pair.check()
  }
}

test "it matches regrouping and sorting from scratch" (settings: Settings, steps: List<Step>) {
  check_steps(Pair<Int>.new(settings), steps, n => n)
}

test "it matches under a filter that's set from the start" (
  settings: Settings,
  search: Search,
  steps: List<Step>,
) {
  var pair = Pair<Int>.new(settings)
  pair.filter(search)
  check_steps(pair, steps, n => n)
}

// These aren't in order, and some differ only in case, in length or in how an accent is written.
const names: List<Text> = ["ab", "", "a", "B", "9", "10", "\u{e9}", "e\u{301}"]

test "it matches with text keys too" (settings: Settings, steps: List<Step>) {
  check_steps(Pair<Text>.new(settings), steps, n => names[n])
}

// Generated lists are too short to build deep trees. The filter goes through `searches` in turn.
fn check_long_run<K: Key + Ordered + Copy + Owned>(
  sort_by: SortBy,
  group_count: Int,
  searches: [Search?],
  name: fn(Int) -> K,
) {
  settings = Settings { sort_by, starts_expanded: true, drops_lone_headers: each(false, true) }
  var pair = Pair<K>.new(settings), rng = random.new(1)
  for turn in 1..=2100 {
    key = name(rng.below(200))
    group = name(rng.below(group_count))
    score = rng.below(50)
    match rng.below(11) {
      0 | 1 => pair.remove(key)
      2 => pair.update(key, :rescore(score))
      3 => pair.move(key, group)
      4 => pair.set_expanded(group, score % 2 == 0)
      5 => pair.update(key, :toggle_flag)
      6 => pair.update(key, :annotate)
      7 => pair.failed_update(key)
      else => pair.put(key, group, Card { score, is_flagged: turn % 3 == 0 })
    }

    if turn % 200 == 0 { pair.filter(searches[turn / 200 % searches.size]) }
    if turn % 25 == 0 { pair.check() }
  }

  for key in 0..200 { pair.remove(name(key)) }
  pair.check()
}

test "it still matches after a long run, with a few large groups or many small ones" {
  check_long_run(each(SortBy.all), each(3, 60), [none], n => n)
}

test "it still matches after a long run with text keys" {
  check_long_run(each(SortBy.most_urgent, SortBy.mixed), each(3, 60), [none], n => "{n}")
}

test "it still matches after a long run in which filters come and go" {
  scope = each(FilterScope.all)
  searches: List<Search?> = [
    Search { query: :score_of(3), scope },
    Search { query: :flagged, scope },
    Search { query: :score_from(3), scope },
    none,
    Search { query: :odd_note, scope },
  ]

  check_long_run(each(SortBy.flag_then_score, SortBy.mixed), each(3, 60), searches, n => n)
}
