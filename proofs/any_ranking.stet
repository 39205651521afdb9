// A Ranking that looks its answers up in tables. Nothing is assumed about those, so it stands for
// any Ranking with these types, even one that mixes directions or has no associative `combine`.
// Its ranks are tuples with a float in them, which may be a NaN or either of the two zeros.
part of proved

pub type Score = (F64, Int)

pub type Tables {
  summaries: Map<Int, Int>,
  combinations: Map<(Int, Int), Int>,
  group_ranks: Map<Int, Rank<Score>>,
  item_ranks: Map<Int, Rank<Score>>,
}

pub Tables is Ranking {
  fn summarize(self, item: Int) -> Int { @summaries.get(item) else 0 }
  fn combine(self, first: Int, second: Int) -> Int { @combinations.get((first, second)) else 0 }
  fn rank_group(self, summary: Int) -> Rank<Score> { @group_ranks.get(summary) else :last }
  fn rank_item(self, item: Int) -> Rank<Score> { @item_ranks.get(item) else :last }
}

pub type AnyGroups = Groups<Int, Int, Tables>

// Nothing calls this. It makes the proofs cover every filter, as `is_one_of` in proved.stet
// explains.
pub fn store_any_item_test(chosen: Set<Int>) -> fn(Int) -> Bool { is_one_of(_, chosen) }

// Every call returns, whatever the Ranking's answers are.
pub fn call_any(edit all: AnyGroups, call: Call<Int, Int, Tables>) fails Refused {
  claim never panics except ["deep recursion"]
  claim terminates

  make_call(edit all, call)
}

// Looking up rows never makes or ranks a summary, so it doesn't matter how long those take.
pub fn look_up_rows(all: AnyGroups, key: RowKey<Int, Int>, start: Int, end: Int) {
  claim Tables.summarize never called
  claim Tables.combine never called
  claim Tables.rank_group never called

  _ = (all.row_of(key), all.nearest_row(key))
  _ = (all.row_count(), all.key_at(start), all.keys_between(start, end))
}

pub proof fn any_rows_round_trip(all: AnyGroups, key: RowKey<Int, Int>, row: Int) {
  claim key_round_trips(all, key) and row_round_trips(all, row)
}

// So the "deep recursion" that's allowed above is never more than about 70 calls.
pub proof fn any_trees_are_shallow(all: AnyGroups) {
  claim all.is_shallow() and all.has_fewer_levels_than(70)

  groups.trees_are_shallow(all)
}

spec fn without_nan(rank: Rank<Score>) -> Rank<Score> {
  match rank {
    :ascending((x, _)) | :descending((x, _)) if x.is_nan() => :last
    else => rank
  }
}

// The order that README.md and NOTES.md describe, written without the package's own comparison.
spec fn is_above(upper: Rank<Score>, lower: Rank<Score>, has_lower_key: Bool) -> Bool {
  match (without_nan(upper), without_nan(lower)) {
    (:ascending(a), :ascending(b)) => a < b or (a == b and has_lower_key)
    (:descending(a), :descending(b)) => a > b or (a == b and has_lower_key)
    (:last, :last) => has_lower_key
    (:ascending(_), :descending(_)) | (_, :last) => true
    else => false
  }
}

// Groups are in the order of the summaries that they report, even if those aren't what combining
// from first to last would give.
pub proof fn any_groups_are_in_order(all: AnyGroups, i: Int, j: Int) {
  spec keys = all.group_keys()

  require 0 <= i < j < keys.size

  claim all.group_rank(keys[i]) is some(upper)
    and all.group_rank(keys[j]) is some(lower)
    and is_above(upper, lower, keys[i] < keys[j])
}

pub proof fn any_members_are_in_order(all: AnyGroups, group: Int, i: Int, j: Int) {
  spec keys = all.member_keys(group)

  require 0 <= i < j < keys.size

  claim all.item_rank(keys[i]) is some(upper)
    and all.item_rank(keys[j]) is some(lower)
    and is_above(upper, lower, keys[i] < keys[j])
}

pub fn any_filter_loses_nothing(all: AnyGroups, call: Call<Int, Int, Tables>) -> ProofOnly<Bool> {
  claim result

  filter_leaves_no_trace(all, call)
}

pub proof fn any_rows_follow_filter(all: AnyGroups, group: Int) {
  claim all.shows_groups_in_order() and all.shows_members_in_order(group)

  groups.shown_groups_are_in_order(all)
  groups.shown_keys_are_in_order(all, group)
}

pub proof fn any_drops_just_lone_headers(all: AnyGroups, group: Int, key: Int) {
  claim has_company(all, group, key) and member_stands_in(all, group, key)

  only_lone_headers_are_dropped(all, group, key)
}
