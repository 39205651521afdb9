// Every edit of a group takes these steps, in this order. Each does the collection's share, and
// then the filter's if there is one.
//
// 1. `outline_entries` notes where the group is. That comes first, since an entry is found by its
//    place, which the other steps change.
// 2. The group is changed, by `remove_member`, by `add_member`, or by expanding or collapsing it.
// 3. `refresh_ranks` follows any change of members. It's a step of its own so that replacing a
//    member only ranks its group once, since ranking may be slow.
// 4. `reposition` brings the outlines up to date.
//
// No step reads the collection's items. So `remove` can take its item out first, and `put` can
// store its item last, once it has finished with the one that it replaces.
//
// The prover needs the steps to have this shape. They aren't methods of Groups, since its claims
// don't hold between them. And they're `inline`, so that each edit proves what they require from
// what it knows.
part of groups

// A group's entries in the collection's outline and in the filter's.
type OutlineEntries<G: Ordered + Copy + Owned, R: Ranking> {
  unfiltered: Entry<R.GroupRank, G, ()>?,
  filtered: Entry<R.GroupRank, G, ()>?,
}

inline fn Group.outline_entries<K, R, G: Key + Ordered + Copy + Owned>(
  self,
  key: G,
  filter: Filter<K, G, R>?,
  settings: Settings<R>,
) -> OutlineEntries<G, R> {
  OutlineEntries {
    unfiltered: @outline_entry(key, settings),
    filtered: filter?.outline_entry(key, self, settings),
  }
}

inline fn Group.add_member<K, R, G: Key + Ordered + Copy + Owned>(
  edit self,
  key: K,
  member: Member<G, R.Item>,
  edit filter: Filter<K, G, R>?,
  ranker: Ranker<R>,
) {
  @members.insert(ranker.member_entry(key, member.item), ranker)
  if edit filter is some(active) { active.add(key, member.group, member.item, ranker) }
}

inline fn Group.remove_member<K, R, G: Key + Ordered + Copy + Owned>(
  edit self,
  key: K,
  member: Member<G, R.Item>,
  edit filter: Filter<K, G, R>?,
  ranker: Ranker<R>,
) {
  @members.remove(ranker.member_place(key, member.item), ranker)
  if edit filter is some(active) { active.remove(key, member.group, member.item, ranker) }
}

inline fn Group.refresh_ranks<K, R, G: Key + Ordered + Copy + Owned>(
  edit self,
  key: G,
  edit filter: Filter<K, G, R>?,
  ranker: Ranker<R>,
) {
  @rank = ranker.rank_of(@members)
  if edit filter is some(active) { active.refresh_rank(key, self, ranker) }
}

inline fn Group.reposition<K, R, G: Key + Ordered + Copy + Owned>(
  self,
  key: G,
  before: OutlineEntries<G, R>,
  edit outline: Outline<G, R>,
  edit filter: Filter<K, G, R>?,
  settings: Settings<R>,
) {
  replace_entry(edit outline, before.unfiltered, @outline_entry(key, settings))
  if edit filter is some(active) { active.update_outline(key, self, before.filtered, settings) }
}

// Returns the entry that the outline should have for this group, which is none if it's empty.
fn Group.outline_entry<K: Key + Ordered + Copy + Owned, R: Ranking, G: Ordered + Copy + Owned>(
  self,
  key: G,
  settings: Settings<R>,
) -> Entry<R.GroupRank, G, ()>? {
  proved require fits(1 + @members.rows())

  group_entry(key, @rank, @members, @is_expanded, settings)
}

// Returns an outline's entry for a group with these members, or none if there aren't any.
fn group_entry<K: Ordered + Copy + Owned, R: Ranking, G: Ordered + Copy + Owned>(
  key: G,
  rank: Rank<R.GroupRank>,
  members: Members<K, R>,
  is_expanded: Bool,
  settings: Settings<R>,
) -> Entry<R.GroupRank, G, ()>? {
  proved require fits(1 + members.rows())

  if members.summary() is none { return none }
  place = Place.new(rank, key)
  header_rows = settings.header_rows(members.rows(), is_expanded)
  Entry { place, rows: header_rows + (if is_expanded { members.rows() } else { 0 }), summary: () }
}

// Swaps a group's entry in one outline for another. Either may be none.
fn replace_entry<T: Ordered + Owned, G: Ordered + Copy + Owned>(
  edit outline: Tree<T, G, NoSummary>,
  before: Entry<T, G, ()>?,
  take after: Entry<T, G, ()>?,
) {
  proved require outline.is_valid(NoSummary {})
  proved require if before is some(entry) { outline.get(entry.place.key) == entry }
  proved require fits(outline.rows() + (after?.rows else 0))

  claim outline.rows() == (old outline).rows() - (before?.rows else 0) + ((old after)?.rows else 0)
  claim every key: G {
    if (old outline).get(key) == before and ((old after)?.place.key else key) == key {
      outline.is_valid(NoSummary {})
        and outline.get(key) == old after
        and outline.keeps_entries_of(old outline, except: key)
    }
  }

  if before == after { return }
  if before is some(entry) {
    proof place_is_found(outline, entry.place)
    outline.remove(entry.place, NoSummary {})
  }

  if take after is some(entry) { outline.insert(entry, NoSummary {}) }
}
