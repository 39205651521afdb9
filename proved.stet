// This file is only here for its proofs, and the package's users can't import it. Generic code is
// proved for the types that it's used with, so each of its parts makes every call on one kind
// of collection.
import ./groups { FilterScope, Groups, Rank, Ranking, RowKey }

part proofs/any_ranking, proofs/board, proofs/inbox, proofs/lone_headers, proofs/no_trace

pub data Refused {}

// Any call of any method, with any arguments.
pub type Call<K: Owned, G: Owned, R: Ranking> =
  | new(R, Bool, Bool)
  | drops_lone_headers
  | put(K, G, R.Item)
  | update(K, R.Item, Refused?)
  | move(K, G)
  | remove(K)
  | set_expanded(G, Bool)
  | set_filter(fn(R.Item) -> Bool, FilterScope)
  | clear_filter
  | count
  | count_matches(G)
  | describe_item(K)
  | describe_group(G)
  | group_keys
  | member_keys(G)
  | key_at(Int)
  | keys_between(Int, Int)
  | row_of(RowKey<K, G>)
  | nearest_row(RowKey<K, G>)

// Calling a method here has its claims proved for the types that this is used with.
fn make_call<K: Key + Ordered + Copy + Owned, G: Key + Ordered + Copy + Owned, R: Ranking>(
  edit all: Groups<K, G, R>,
  call: Call<K, G, R>,
) fails Refused {
  match call {
    :new(ranking, starts_expanded, drops) => all = Groups.new(ranking, starts_expanded, drops)
    :drops_lone_headers => _ = all.drops_lone_headers()
    :put(key, group, item) => all.put(key, group, item)
    :update(key, item, refusal) => {
      var given = List<R.Item>()
      watch_update(edit all, key, item, refusal, edit given)
    }
    :move(key, group) => _ = all.move(key, group)
    :remove(key) => _ = all.remove(key)
    :set_expanded(group, is_expanded) => _ = all.set_expanded(group, is_expanded)
    :set_filter(is_match, scope) => all.set_filter(is_match, scope)
    :clear_filter => all.clear_filter()
    :count_matches(group) =>
      _ = (all.has_filter(), all.match_count(), all.match_count_in(group), all.shown_group_count())
    :count => _ = (all.item_count(), all.group_count(), all.row_count())
    :describe_item(key) => _ = (all.get(key), all.group_of(key))
    :describe_group(group) =>
      _ = (all.summary(group), all.is_expanded(group), all.placing_summary(group))
    :group_keys => _ = all.group_keys()
    :member_keys(group) => _ = all.member_keys(group)
    :key_at(row) => _ = all.key_at(row)
    :keys_between(start, end) => _ = all.keys_between(start, end)
    :row_of(key) => _ = all.row_of(key)
    :nearest_row(key) => _ = all.nearest_row(key)
  }
}

// Nothing is assumed about the set, so this stands for any filter's test.
//
// Stet only promises that a proof about a stored function covers those that the program stores. So
// each sample collection has a `store_any_…_test` function that stores this one, though nothing
// calls it. If one were deleted, every proof would still pass, but that promise would no longer
// cover every filter.
fn is_one_of<T: Key + Copy + Owned>(item: T, chosen: Set<T>) -> Bool { chosen.has(item) }

// Makes an edit that replaces the item, and then fails if there's a refusal. It adds each item that
// it's given to `given`, since the claims on `update` can't see what happens to its closure.
fn watch_update<K: Key + Ordered + Copy + Owned, G: Key + Ordered + Copy + Owned, R: Ranking>(
  edit all: Groups<K, G, R>,
  key: K,
  item: R.Item,
  refusal: Refused?,
  edit given: List<R.Item>,
) fails Refused {
  claim if (old all).get(key) is some(before) {
    identical(given, old given + [before])
      and if refusal is none {
        succeeds and identical(all.get(key), some(item))
      } else {
        fails and identical(all, old all)
      }
  } else {
    succeeds and identical(given, old given) and identical(all, old all)
  }

  _ = all.update(key, draft => {
    given.push(draft)
    draft = item
    if refusal is some(reason) { fail reason }
  })
}

// A visible key's row leads back to that key.
spec fn key_round_trips<K: Key + Ordered + Copy + Owned, G: Key + Ordered + Copy + Owned, R: Ranking>(
  all: Groups<K, G, R>,
  key: RowKey<K, G>,
) -> Bool {
  if all.row_of(key) returns some(row) {
    if all.key_at(row) returns found { found == key }
  }
}

// Every row has a key, which leads back to that row, so nothing is shown twice.
spec fn row_round_trips<K: Key + Ordered + Copy + Owned, G: Key + Ordered + Copy + Owned, R: Ranking>(
  all: Groups<K, G, R>,
  row: Int,
) -> Bool {
  if 0 <= row < all.row_count() and all.key_at(row) returns found {
    found is some(key) and if all.row_of(key) returns back { back == row }
  }
}
