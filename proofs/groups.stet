// The terms of the claims about Groups, and lemmas about them. None of this is compiled.
part of groups

// The group's tree has a current entry for each item that belongs in it, and no others.
spec fn Group.lists<K, R, G: Key + Owned>(
  self,
  group: G,
  items: Map<K, Member<G, R.Item>>,
  rules: Rules<R>,
) -> Bool {
  @members.is_valid(rules) and every key: K {
    if items.get(key) is some(member) and member.group == group {
      identical(@members.get(key), some(member_entry(key, member.item, rules.ranking)))
    } else {
      @members.get(key) is none
    }
  }
}

// The entry has the place that the group's summary gives it, and spans the rows that it shows.
spec fn Group.is_outlined_by<K, R, G: Ordered + Copy + Owned>(
  self,
  entry: Entry<R.GroupRank, G, ()>,
  key: G,
  ranking: R,
) -> Bool {
  @members.summary() is some(summary)
    and entry.place == Place.new(ranking.rank_group(summary), key)
    and entry.rows == @shown_rows()
}

spec fn Group.shown_rows(self) -> Int {
  1 + (if @is_expanded { @members.rows() } else { 0 })
}

// Every item but `except` is as it was, and in the same group.
pub spec fn Groups.keeps_items_of(self, before: Groups<K, G, R>, except: K?) -> Bool {
  every key: K {
    key == except
      or (identical(@get(key), before.get(key)) and @group_of(key) == before.group_of(key))
  }
}

// Every group but `except` is expanded or collapsed as it was, or as a new group starts.
pub spec fn Groups.keeps_expansion_of(self, before: Groups<K, G, R>, except: G?) -> Bool {
  every key, group in @groups {
    key == except or group.is_expanded == (before.is_expanded(key) else before.starts_expanded)
  }
}

pub spec fn Groups.group_rank(self, group: G) -> Rank<R.GroupRank>? {
  @rules.ranking.rank_group(try @summary(group))
}

pub spec fn Groups.item_rank(self, key: K) -> Rank<R.ItemRank>? {
  @rules.ranking.rank_item(try @get(key))
}

pub spec fn Groups.is_group_before(self, first: G, second: G) -> Bool {
  @summary(first) is some(a)
    and @summary(second) is some(b)
    and Place.new(@rules.ranking.rank_group(a), first)
      .is_before(Place.new(@rules.ranking.rank_group(b), second))
}

pub spec fn Groups.is_item_before(self, first: K, second: K) -> Bool {
  @get(first) is some(a)
    and @get(second) is some(b)
    and Place.new(@rules.ranking.rank_item(a), first)
      .is_before(Place.new(@rules.ranking.rank_item(b), second))
}

// Every row, from the top.
pub spec fn Groups.view(self) -> [RowKey<K, G>] {
  @outline.entries().flat_map(entry => @section(entry.place.key))
}

// A group's header, and then its members if it's expanded.
pub spec fn Groups.section(self, key: G) -> [RowKey<K, G>] {
  header = RowKey<K, G>.group(key)
  group = @groups.get(key) else return []
  if not group.is_expanded { return [header] }
  [header] + group.members.entries().map(entry => RowKey<K, G>.item(entry.place.key))
}

pub spec fn Groups.is_visible(self, key: RowKey<K, G>) -> Bool {
  match key {
    :group(group) => @groups.has(group)
    :item(item) => @group_of(item) is some(group) and @is_expanded(group) == true
  }
}

// The row that a key should have, from its indexes in the trees.
pub spec fn Groups.expected_row(self, key: RowKey<K, G>) -> Int? {
  match key {
    :group(group) => @outline.start(try @outline.index_of(group))
    :item(item) => {
      member = try @items.get(item)
      group = try @groups.get(member.group)
      if not group.is_expanded { return none }
      header = @outline.start(try @outline.index_of(member.group))
      header + 1 + try group.members.index_of(item)
    }
  }
}

proof fn group_has_member<K: Key + Ordered + Copy + Owned, G: Key + Ordered + Copy + Owned, R: Ranking>(
  all: Groups<K, G, R>,
  group: G,
) {
  claim if all.groups.has(group) {
    any _, member in all.items { member.group == group }
  }

  if all.groups.get(group) is some(found) { entry_is_found(found.members, 0) }
}

// A Map holds under 2^32 entries, so these are far from overflowing.
proof fn counts_are_small<K: Key + Ordered + Copy + Owned, G: Key + Ordered + Copy + Owned, R: Ranking>(
  all: Groups<K, G, R>,
) {
  claim all.outline.rows() <= all.items.size + all.groups.size
  claim every _, group in all.groups { group.members.rows() <= all.items.size }
}

// The height of each tree is logarithmic, and so is the depth of a recursion that goes down it.
pub spec fn Groups.is_shallow(self) -> Bool {
  @outline.is_shallow() and every _, group in @groups { group.members.is_shallow() }
}

pub spec fn Groups.has_fewer_levels_than(self, limit: Int) -> Bool {
  @outline.levels() < limit and every _, group in @groups { group.members.levels() < limit }
}

pub proof fn trees_are_shallow<K: Key + Ordered + Copy + Owned, G: Key + Ordered + Copy + Owned, R: Ranking>(
  all: Groups<K, G, R>,
) {
  claim all.is_shallow() and all.has_fewer_levels_than(70)

  counts_are_small(all)
  tree.sound_tree_is_shallow(all.outline, NoSummary {})
  prove every _, group in all.groups {
    group.members.is_shallow() and group.members.levels() < 70
  } by {
    tree.sound_tree_is_shallow(group.members, all.rules)
  }
}

// A group's summary is what summarizing its members from scratch would give.
pub proof fn summary_is_current<K: Key + Ordered + Copy + Owned, G: Key + Ordered + Copy + Owned, R: Ranking>(
  all: Groups<K, G, R>,
  group: G,
) {
  require tree.is_associative(all.rules)
  claim identical(all.summary(group), all.combined(all.summaries_of(all.member_keys(group))))

  if all.groups.get(group) is some(found) {
    keys_are_listed(found.members)
    tree.summary_is_of_entries(found.members, all.rules)
    prove identical(
      all.summaries_of(all.member_keys(group)),
      found.members.entries().map(entry => entry.summary),
    )
  }
}

// Combines summaries from first to last. It asks the Ranking itself, and not the `Rules` that the
// trees go through, so that a mistake in those would show.
pub spec fn Groups.combined(self, summaries: [R.Summary]) -> R.Summary? {
  claim identical(result, tree.combined(summaries, @rules))

  last = try summaries.last()
  earlier = @combined(summaries[..summaries.size - 1]) else return last
  @rules.ranking.combine(earlier, last)
}

pub spec fn Groups.summaries_of(self, keys: [K]) -> [R.Summary] {
  require every key in keys { @items.has(key) }

  keys.map(key => @rules.ranking.summarize(@items[key].item))
}

proof fn members_have_one_row<K: Key + Ordered + Copy + Owned, G: Key + Ordered + Copy + Owned, R: Ranking>(
  all: Groups<K, G, R>,
  group: G,
) {
  spec members = all.groups[group].members

  require all.groups.has(group)

  claim members.rows() == members.entries().size
  claim every entry in members.entries() { entry.rows == 1 }
  claim every index in 0..=members.entries().size { members.start(index) == index }

  prove every index in 0..members.entries().size { members.entries()[index].rows == 1 } by {
    entry_is_found(members, index)
  }
}

proof fn entry_spans_section<K: Key + Ordered + Copy + Owned, G: Key + Ordered + Copy + Owned, R: Ranking>(
  all: Groups<K, G, R>,
  index: Int,
) {
  spec entry = all.outline.entries()[index]

  require 0 <= index < all.outline.entries().size

  claim all.groups.has(entry.place.key) and all.section(entry.place.key).size == entry.rows

  members_have_one_row(all, entry.place.key)
}

proof fn sections_add_up<K: Key + Ordered + Copy + Owned, G: Key + Ordered + Copy + Owned, R: Ranking>(
  all: Groups<K, G, R>,
  count: Int,
) {
  require 0 <= count <= all.outline.entries().size
  claim all.outline.entries()[..count].flat_map(entry => all.section(entry.place.key)).size
    == all.outline.start(count)

  if count > 0 {
    sections_add_up(all, count - 1)
    entry_spans_section(all, count - 1)
  }
}

proof fn section_is_in_view<K: Key + Ordered + Copy + Owned, G: Key + Ordered + Copy + Owned, R: Ranking>(
  all: Groups<K, G, R>,
  index: Int,
  offset: Int,
) {
  spec entries = all.outline.entries()
  spec section = all.section(entries[index].place.key)

  require 0 <= index < entries.size, 0 <= offset < section.size

  claim all.view().get(all.outline.start(index) + offset) == section[offset]

  // The view has the sections above this one, then this one, and then the rest.
  above = entries[..index].flat_map(entry => all.section(entry.place.key))
  below = entries[index + 1..].flat_map(entry => all.section(entry.place.key))
  prove all.view() == above + section + below  // So the section starts at above.size.
  sections_add_up(all, index)
}

proof fn expected_row_has_key<K: Key + Ordered + Copy + Owned, G: Key + Ordered + Copy + Owned, R: Ranking>(
  all: Groups<K, G, R>,
  key: RowKey<K, G>,
) {
  claim if all.expected_row(key) is some(row) { all.view().get(row) == key }

  if key is :group(group) and all.outline.index_of(group) is some(index) {
    entry_spans_section(all, index)
  }

  if key is :item(item)
      and all.expected_row(key) is some(row)
      and all.outline.index_of(all.items[item].group) is some(index) {
    section_is_in_view(all, index, row - all.outline.start(index))
  }
}
