// The terms of the claims about Groups, and lemmas about its trees, its summaries and its order.
// None of this is compiled.
part of groups

// The group's tree has a current entry for each item that belongs in it, and no others.
spec fn Group.lists<K, R, G: Key + Owned>(
  self,
  group: G,
  items: Map<K, Member<G, R.Item>>,
  ranker: Ranker<R>,
) -> Bool {
  @members.is_valid(ranker) and every key: K {
    if items.get(key) is some(member) and member.group == group {
      identical(@members.get(key), some(ranker.member_entry(key, member.item)))
    } else {
      @members.get(key) is none
    }
  }
}

spec fn Group.is_ranked(self, ranker: Ranker<R>) -> Bool {
  identical(@rank, ranker.rank_of(@members))
}

// The entry has the place that these members' summary gives a group, and spans its rows.
spec fn spans_group<K: Ordered + Copy + Owned, R: Ranking, G: Ordered + Copy + Owned>(
  entry: Entry<R.GroupRank, G, ()>,
  key: G,
  members: Members<K, R>,
  is_expanded: Bool,
  settings: Settings<R>,
) -> Bool {
  members.summary() is some(summary)
    and entry.place == Place.new(settings.ranker.ranking.rank_group(summary), key)
    and entry.rows == rows_for(members.rows(), is_expanded, settings.drops_lone_headers)
}

spec fn rows_for(member_count: Int, is_expanded: Bool, drops_lone_headers: Bool) -> Int {
  if not is_expanded or (drops_lone_headers and member_count == 1) { 1 } else { 1 + member_count }
}

// The rows that the group has when there's no filter.
spec fn Group.unfiltered_rows(self, settings: Settings<R>) -> Int {
  rows_for(@members.rows(), @is_expanded, settings.drops_lone_headers)
}

// Every item but `except` is as it was, and in the same group.
pub spec fn Groups.keeps_items_of(self, before: Groups<K, G, R>, except: K?) -> Bool {
  every key: K {
    key == except
      or (identical(@get(key), before.get(key)) and @group_of(key) == before.group_of(key))
  }
}

// Every group but `except` is expanded or collapsed as it was, or as a new group starts.
pub spec fn Groups.keeps_expansion_of(self, before: Groups<K, G, R>, except: G?) -> Bool {
  every key, group in @groups {
    key == except
      or group.is_expanded == (before.is_expanded(key) else before.settings.starts_expanded)
  }
}

pub spec fn Groups.group_rank(self, group: G) -> Rank<R.GroupRank>? {
  @settings.ranker.ranking.rank_group(try @summary(group))
}

pub spec fn Groups.item_rank(self, key: K) -> Rank<R.ItemRank>? {
  @settings.ranker.ranking.rank_item(try @get(key))
}

pub spec fn Groups.is_group_before(self, first: G, second: G) -> Bool {
  @summary(first) is some(a)
    and @summary(second) is some(b)
    and Place.new(@settings.ranker.ranking.rank_group(a), first)
      .is_before(Place.new(@settings.ranker.ranking.rank_group(b), second))
}

pub spec fn Groups.is_placed_before(self, first: G, second: G) -> Bool {
  @placing_summary(first) is some(a)
    and @placing_summary(second) is some(b)
    and Place.new(@settings.ranker.ranking.rank_group(a), first)
      .is_before(Place.new(@settings.ranker.ranking.rank_group(b), second))
}

pub spec fn Groups.is_item_before(self, first: K, second: K) -> Bool {
  @get(first) is some(a)
    and @get(second) is some(b)
    and Place.new(@settings.ranker.ranking.rank_item(a), first)
      .is_before(Place.new(@settings.ranker.ranking.rank_item(b), second))
}

// The filter's test and scope are as they were, or there's still no filter.
pub spec fn Groups.keeps_filter_of(self, before: Groups<K, G, R>) -> Bool {
  identical(@filter?.is_match, before.filter?.is_match) and @filter?.scope == before.filter?.scope
}

// Nothing differs but the filter.
pub spec fn Groups.keeps_contents_of(self, before: Groups<K, G, R>) -> Bool {
  identical(@settings, before.settings)
    and identical(@items, before.items)
    and identical(@groups, before.groups)
    and identical(@outline, before.outline)
}

// These three say what a filter should show, from its test and its scope, and not from its index.
pub spec fn Groups.matches(self, item: R.Item) -> Bool {
  if @filter is some(filter) { filter.is_match(item) }
}

pub spec fn Groups.has_match(self, group: G) -> Bool {
  claim if every _, member in @items { @matches(member.item) } { result == @groups.has(group) } by {
    group_has_member(self, group)
  }

  any _, member in @items { member.group == group and @matches(member.item) }
}

// The item has a row if its group is expanded.
pub spec fn Groups.is_kept(self, key: K) -> Bool {
  member = @items.get(key) else return false
  if @filter?.scope == :whole_groups { @has_match(member.group) } else { @matches(member.item) }
}

// The group of each item that matches.
pub spec fn Groups.matching_groups(self) -> [G] {
  @items.entry_list().filter(entry => @matches(entry.value.item)).map(entry => entry.value.group)
}

spec fn Groups.shown(self, group: G) -> Members<K, R>? {
  try @shown_members(group, try @groups.get(group))
}

// The groups that have rows, from the top.
pub spec fn Groups.shown_groups(self) -> [G] {
  @shown_outline().entries().map(entry => entry.place.key)
}

// The members that a group shows if it's expanded, from the top.
pub spec fn Groups.shown_keys(self, group: G) -> [K] {
  members = @shown(group) else return []
  members.entries().map(entry => entry.place.key)
}

// The group's header is dropped, since it would stand over just one member.
pub spec fn Groups.is_lone(self, group: G) -> Bool {
  @drops_lone_headers() and @is_expanded(group) == true and @shown_keys(group).size == 1
}

// Every row, from the top.
pub spec fn Groups.view(self) -> [RowKey<K, G>] {
  @shown_groups().flat_map(group => @section(group))
}

// A group's header unless that's dropped, and then its members if it's expanded.
pub spec fn Groups.section(self, key: G) -> [RowKey<K, G>] {
  header = RowKey<K, G>.group(key)
  if @shown(key) is none { return [] }
  if @is_expanded(key) == false { return [header] }
  members = @shown_keys(key).map(member => RowKey<K, G>.item(member))
  if @is_lone(key) { members } else { [header] + members }
}

pub spec fn Groups.is_visible(self, key: RowKey<K, G>) -> Bool {
  match key {
    :group(group) => @has_match(group) and not @is_lone(group)
    :item(item) => @is_kept(item) and @group_of(item) is some(group) and @is_expanded(group) == true
  }
}

// The row at which a group's section should start.
pub spec fn Groups.section_start(self, group: G) -> Int? {
  @shown_outline().start(try @shown_outline().index_of(group))
}

// The row that a key should have, from its indexes in the trees.
pub spec fn Groups.expected_row(self, key: RowKey<K, G>) -> Int? {
  match key {
    :group(group) => if @is_lone(group) { none } else { @section_start(group) }
    :item(item) => {
      member = try @items.get(item)
      group = try @groups.get(member.group)
      if not group.is_expanded { return none }
      start = try @section_start(member.group)
      start + Int(not @is_lone(member.group)) + try (try @shown(member.group)).index_of(item)
    }
  }
}

proof fn group_has_member<K: Key + Ordered + Copy + Owned, G: Key + Ordered + Copy + Owned, R: Ranking>(
  all: Groups<K, G, R>,
  group: G,
) {
  claim if all.groups.has(group) {
    any _, member in all.items { member.group == group }
  }

  if all.groups.get(group) is some(found) { entry_is_found(found.members, 0) }
}

// A Map holds under 2^32 entries, so a sum of a few of these counts is far below the 2^56 that
// `fits` allows.
proof fn counts_are_small<K: Key + Ordered + Copy + Owned, G: Key + Ordered + Copy + Owned, R: Ranking>(
  all: Groups<K, G, R>,
) {
  claim all.outline.rows() <= all.items.size + all.groups.size
  claim every _, group in all.groups { group.members.rows() <= all.items.size }
}

// The height of each tree is logarithmic, and so is the depth of a recursion that goes down it.
pub spec fn Groups.is_shallow(self) -> Bool {
  @outline.is_shallow()
    and (every _, group in @groups { group.members.is_shallow() })
    and if @filter is some(filter) {
      filter.outline.is_shallow()
        and every _, matching in filter.matches { matching.members.is_shallow() }
    }
}

pub spec fn Groups.has_fewer_levels_than(self, limit: Int) -> Bool {
  @outline.levels() < limit
    and (every _, group in @groups { group.members.levels() < limit })
    and if @filter is some(filter) {
      filter.outline.levels() < limit
        and every _, matching in filter.matches { matching.members.levels() < limit }
    }
}

pub proof fn trees_are_shallow<K: Key + Ordered + Copy + Owned, G: Key + Ordered + Copy + Owned, R: Ranking>(
  all: Groups<K, G, R>,
) {
  claim all.is_shallow() and all.has_fewer_levels_than(70)

  counts_are_small(all)
  tree.sound_tree_is_shallow(all.outline, NoSummary {})
  prove every _, group in all.groups {
    group.members.is_shallow() and group.members.levels() < 70
  } by {
    tree.sound_tree_is_shallow(group.members, all.settings.ranker)
  }

  if all.filter is some(filter) {
    filter_is_small(all)
    tree.sound_tree_is_shallow(filter.outline, NoSummary {})
    prove every key, matching in filter.matches {
      matching.members.is_shallow() and matching.members.levels() < 70
    } by {
      group_is_followed(all, key)
      tree.sound_tree_is_shallow(matching.members, all.settings.ranker)
    }
  }
}

// A group's summary is what summarizing its members from scratch would give.
pub proof fn summary_is_current<K: Key + Ordered + Copy + Owned, G: Key + Ordered + Copy + Owned, R: Ranking>(
  all: Groups<K, G, R>,
  group: G,
) {
  require tree.is_associative(all.settings.ranker)
  claim identical(all.summary(group), all.combined(all.summaries_of(all.member_keys(group))))

  if all.groups.get(group) is some(found) {
    keys_are_listed(found.members)
    tree.summary_is_of_entries(found.members, all.settings.ranker)
    prove identical(
      all.summaries_of(all.member_keys(group)),
      found.members.entries().map(entry => entry.summary),
    )
  }
}

// The same goes for a placing summary, and the members that its group shows.
pub proof fn placing_summary_is_current<K: Key + Ordered + Copy + Owned, G: Key + Ordered + Copy + Owned, R: Ranking>(
  all: Groups<K, G, R>,
  group: G,
) {
  require tree.is_associative(all.settings.ranker)
  claim (every key in all.shown_keys(group) { all.get(key) is not none })
    and identical(all.placing_summary(group), all.combined(all.summaries_of(all.shown_keys(group))))

  shown_group_is_sound(all, group)
  if all.shown(group) is some(members) {
    keys_are_listed(members)
    tree.summary_is_of_entries(members, all.settings.ranker)
    prove identical(
      all.summaries_of(all.shown_keys(group)),
      members.entries().map(entry => entry.summary),
    )
  }
}

// The groups that are shown are those with a match, in the order of the summaries that place them.
pub spec fn Groups.shows_groups_in_order(self) -> Bool {
  keys = @shown_groups()
  (every group: G { keys.has(group) == @has_match(group) }) and every j in 0..keys.size {
    every i in 0..j { @is_placed_before(keys[i], keys[j]) }
  }
}

pub proof fn shown_groups_are_in_order<K: Key + Ordered + Copy + Owned, G: Key + Ordered + Copy + Owned, R: Ranking>(
  all: Groups<K, G, R>,
) {
  spec keys = all.shown_groups()

  claim all.shows_groups_in_order()

  prove every group: G { keys.has(group) == all.has_match(group) } by {
    shown_group_is_sound(all, group)
  }

  prove every j in 0..keys.size {
    every i in 0..j { all.is_placed_before(keys[i], keys[j]) }
  } by {
    placed_in_order(all, j)
  }
}

proof fn placed_in_order<K: Key + Ordered + Copy + Owned, G: Key + Ordered + Copy + Owned, R: Ranking>(
  all: Groups<K, G, R>,
  j: Int,
) {
  spec keys = all.shown_groups()

  require 0 <= j < keys.size

  claim every i in 0..j { all.is_placed_before(keys[i], keys[j]) } by {
    shown_group_is_sound(all, keys[i])
    shown_group_is_sound(all, keys[j])
    entry_is_found(all.shown_outline(), i)
    entry_is_found(all.shown_outline(), j)
  }
}

// A group shows the members that the filter keeps, in the order that they have without it.
pub spec fn Groups.shows_members_in_order(self, group: G) -> Bool {
  keys = @shown_keys(group)
  (every key: K { keys.has(key) == (@group_of(key) == group and @is_kept(key)) })
    and every j in 0..keys.size {
      every i in 0..j { @is_item_before(keys[i], keys[j]) }
    }
}

pub proof fn shown_keys_are_in_order<K: Key + Ordered + Copy + Owned, G: Key + Ordered + Copy + Owned, R: Ranking>(
  all: Groups<K, G, R>,
  group: G,
) {
  claim all.shows_members_in_order(group)

  shown_group_is_sound(all, group)
  if all.shown(group) is some(members) { keys_are_listed(members) }
}

// Combines summaries from first to last. It asks the Ranking itself, and not the `Ranker` that the
// trees go through, so that a mistake in those would show.
pub spec fn Groups.combined(self, summaries: [R.Summary]) -> R.Summary? {
  claim identical(result, tree.combined(summaries, @settings.ranker))

  last = try summaries.last()
  earlier = @combined(summaries[..summaries.size - 1]) else return last
  @settings.ranker.ranking.combine(earlier, last)
}

pub spec fn Groups.summaries_of(self, keys: [K]) -> [R.Summary] {
  require every key in keys { @items.has(key) }

  keys.map(key => @settings.ranker.ranking.summarize(@items[key].item))
}
