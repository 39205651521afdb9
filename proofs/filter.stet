// The terms of the claims about a Filter, and lemmas about them. None of this is compiled.
part of groups

// The entry that the index has for a member of a group.
spec fn Filter.entry(self, group: G, key: K) -> Entry<R.ItemRank, K, R.Summary>? {
  (try @matches.get(group)).members.get(key)
}

// The entry that the index should have for an item.
spec fn Filter.entry_for(
  self,
  key: K,
  item: R.Item,
  ranker: Ranker<R>,
) -> Entry<R.ItemRank, K, R.Summary>? {
  if @is_match(item) { ranker.member_entry(key, item) } else { none }
}

spec fn Filter.matching_entries(
  self,
  entries: [Entry<R.ItemRank, K, R.Summary>],
  items: Map<K, Member<G, R.Item>>,
) -> [Entry<R.ItemRank, K, R.Summary>] {
  entries.filter(entry => items.get(entry.place.key) is some(member) and @is_match(member.item))
}

// The index's trees are in order, none is empty, and their entries are counted.
spec fn Filter.has_sound_index(self, ranker: Ranker<R>) -> Bool {
  opaque

  (every _, matching in @matches {
    matching.members.is_valid(ranker) and matching.members.rows() > 0
  }) and @match_count == @matches.values().sum(matching => matching.members.rows())
}

spec fn Filter.is_sound(self, ranker: Ranker<R>) -> Bool {
  @has_sound_index(ranker) and @outline.is_valid(NoSummary {})
}

// The index has a current entry for each matching item in the group, and no others.
spec fn Filter.indexes(
  self,
  group: G,
  items: Map<K, Member<G, R.Item>>,
  ranker: Ranker<R>,
) -> Bool {
  opaque

  every key: K {
    if items.get(key) is some(member) and member.group == group {
      identical(@entry(group, key), @entry_for(key, member.item, ranker))
    } else {
      @entry(group, key) is none
    }
  }
}

// The group's placing rank is current, if it's shown.
spec fn Filter.ranks(self, key: G, group: Group<K, R>, ranker: Ranker<R>) -> Bool {
  if @kept_members(key, group) is some(members) {
    identical(@matches[key].rank, ranker.rank_of(members))
  }
}

// The outline has a current entry for the group if it's shown, and otherwise none.
spec fn Filter.outlines(self, key: G, group: Group<K, R>?, settings: Settings<R>) -> Bool {
  opaque

  if group is some(found) and @kept_members(key, found) is some(members) {
    @outline.get(key) is some(entry)
      and spans_group(entry, key, members, found.is_expanded, settings)
      and identical(@matches[key].rank, settings.ranker.rank_of(members))
  } else {
    @outline.get(key) is none and not @matches.has(key)
  }
}

spec fn Filter.follows_group(
  self,
  key: G,
  group: Group<K, R>?,
  items: Map<K, Member<G, R.Item>>,
  settings: Settings<R>,
) -> Bool {
  @indexes(key, items, settings.ranker) and @outlines(key, group, settings)
}

// The index and the outline are up to date with every group.
spec fn Filter.follows(
  self,
  items: Map<K, Member<G, R.Item>>,
  groups: Map<G, Group<K, R>>,
  settings: Settings<R>,
) -> Bool {
  opaque

  @is_sound(settings.ranker)
    and every key: G { @follows_group(key, groups.get(key), items, settings) }
}

// The index is as it was, but for one member of one group.
spec fn Filter.keeps_index_of(self, before: Filter<K, G, R>, group: G, except: K) -> Bool {
  (every key: K {
    key == except or identical(@entry(group, key), before.entry(group, key))
  })
    and every other: G {
      other == group or identical(@matches.get(other), before.matches.get(other))
    }
}

// The filter is as it was, but for what it has for one group.
spec fn Filter.keeps_groups_of(self, before: Filter<K, G, R>, except: G) -> Bool {
  identical(@is_match, before.is_match)
    and @scope == before.scope
    and @outline.keeps_entries_of(before.outline, except)
    and every key: G {
      key == except or identical(@matches.get(key), before.matches.get(key))
    }
}

// What a collection's claims say of its items and groups.
spec fn are_grouped<K: Key + Ordered + Copy + Owned, G: Key + Ordered + Copy + Owned, R: Ranking>(
  items: Map<K, Member<G, R.Item>>,
  groups: Map<G, Group<K, R>>,
  ranker: Ranker<R>,
) -> Bool {
  (every _, member in items { groups.has(member.group) })
    and (every key, group in groups { group.lists(key, items, ranker) and group.is_ranked(ranker) })
    and groups.values().sum(group => group.members.rows()) == items.size
}

// What `follows` says of one group. A filter can't count more than the collection holds.
proof fn group_is_followed<K: Key + Ordered + Copy + Owned, G: Key + Ordered + Copy + Owned, R: Ranking>(
  all: Groups<K, G, R>,
  key: G,
) {
  claim if all.filter is some(filter) {
    filter.is_sound(all.settings.ranker)
      and filter.follows_group(key, all.groups.get(key), all.items, all.settings)
  }

  claim if all.filter is some(filter) and filter.matches.get(key) is some(matching) {
    all.groups.get(key) is some(group) and matching.members.rows() <= group.members.rows()
  }

  if all.filter is some(filter) {
    prove filter.follows_group(key, all.groups.get(key), all.items, all.settings)
    if filter.matches.get(key) is some(matching) and all.groups.get(key) is some(group) {
      tree.rows_are_within(matching.members, group.members)
    }
  }
}

proof fn filter_is_small<K: Key + Ordered + Copy + Owned, G: Key + Ordered + Copy + Owned, R: Ranking>(
  all: Groups<K, G, R>,
) {
  claim if all.filter is some(filter) {
    filter.is_sound(all.settings.ranker)
      and filter.match_count <= all.items.size
      and filter.outline.rows() <= all.outline.rows()
  }

  if all.filter is some(filter) {
    prove every key: G {
      if filter.outline.get(key) is some(entry) {
        all.outline.get(key) is some(whole) and entry.rows <= whole.rows
      }
    } by {
      group_is_followed(all, key)
    }

    tree.rows_are_within(filter.outline, all.outline)
    prove every key, matching in filter.matches {
      all.groups.get(key) is some(group) and matching.members.rows() <= group.members.rows()
    } by {
      group_is_followed(all, key)
    }

    lists.sum_is_within(
      filter.matches.entry_list().map(entry => (entry.key, Int(entry.value.members.rows()))),
      all.groups.entry_list().map(entry => (entry.key, Int(entry.value.members.rows()))),
    )
  }
}

// A filter that's up to date with the one group that an edit changed is up to date with them all.
proof fn edit_is_followed<K: Key + Ordered + Copy + Owned, G: Key + Ordered + Copy + Owned, R: Ranking>(
  before: Groups<K, G, R>,
  after: Filter<K, G, R>?,
  items: Map<K, Member<G, R.Item>>,
  groups: Map<G, Group<K, R>>,
  group: G,
) {
  require if after is some(filter) {
    before.filter is some(earlier)
      and filter.keeps_groups_of(earlier, except: group)
      and filter.is_sound(before.settings.ranker)
      and filter.follows_group(group, groups.get(group), items, before.settings)
  }

  require every key: G {
    key == group or identical(groups.get(key), before.groups.get(key))
  }

  require every key: K {
    identical(items.get(key), before.items.get(key))
      or ((items.get(key)?.group else group) == group
        and (before.group_of(key) else group) == group)
  }

  claim if after is some(filter) { filter.follows(items, groups, before.settings) }

  if after is some(filter) {
    prove every key: G {
      filter.follows_group(key, groups.get(key), items, before.settings)
    } by {
      group_is_followed(before, key)
    }
  }
}

// The same goes for a filter that has followed the putting or the removal of one item in a group.
proof fn item_edit_is_followed<K: Key + Ordered + Copy + Owned, G: Key + Ordered + Copy + Owned, R: Ranking>(
  before: Groups<K, G, R>,
  after: Filter<K, G, R>?,
  items: Map<K, Member<G, R.Item>>,
  groups: Map<G, Group<K, R>>,
  group: G,
  key: K,
) {
  spec ranker = before.settings.ranker

  require (items.get(key)?.group else group) == group, (before.group_of(key) else group) == group
  require every other: K {
    other == key or identical(items.get(other), before.items.get(other))
  }

  require every other: G {
    other == group or identical(groups.get(other), before.groups.get(other))
  }

  require if groups.get(group) is some(found) {
    found.members.rows() > 0
  } else {
    every _, member in items { member.group != group }
  }

  // These are what the filter's share of each step claims.
  require if after is some(filter) {
    before.filter is some(earlier)
      and filter.is_sound(ranker)
      and filter.keeps_groups_of(earlier, except: group)
      and filter.keeps_index_of(earlier, group, except: key)
      and if items.get(key) is some(member) {
        identical(filter.entry(group, key), filter.entry_for(key, member.item, ranker))
      } else {
        filter.entry(group, key) is none
      }
  }

  require if after is some(filter) {
    if groups.get(group) is some(found) {
      (filter.kept_members(group, found)?.rows() else 1) == 0
        or filter.outlines(group, found, before.settings)
    } else {
      filter.matches.has(group) or filter.outlines(group, none, before.settings)
    }
  }

  claim if after is some(filter) { filter.follows(items, groups, before.settings) }

  group_is_followed(before, group)
  if after is some(filter) {
    prove filter.indexes(group, items, ranker)
    index_has_matches(filter, group, items, ranker)
  }

  edit_is_followed(before, after, items, groups, group)
}

// A group is in the index exactly when it has a matching member.
proof fn index_has_matches<K: Key + Ordered + Copy + Owned, G: Key + Ordered + Copy + Owned, R: Ranking>(
  filter: Filter<K, G, R>,
  group: G,
  items: Map<K, Member<G, R.Item>>,
  ranker: Ranker<R>,
) {
  require filter.has_sound_index(ranker), filter.indexes(group, items, ranker)

  claim filter.matches.has(group)
    == any _, member in items { member.group == group and filter.is_match(member.item) }
  claim (filter.matches.get(group)?.members.rows() else 0) <= filter.match_count

  if filter.matches.get(group) is some(matching) { entry_is_found(matching.members, 0) }
}

// A tree of a group's matching entries is what the index should have for that group.
proof fn matches_are_indexed<K: Key + Ordered + Copy + Owned, G: Key + Ordered + Copy + Owned, R: Ranking>(
  filter: Filter<K, G, R>,
  key: G,
  group: Group<K, R>,
  items: Map<K, Member<G, R.Item>>,
  ranker: Ranker<R>,
) {
  spec matching = filter.matches[key].members

  require filter.matches.has(key), matching.is_sound(ranker), group.lists(key, items, ranker)
  require identical(matching.entries(), filter.matching_entries(group.members.entries(), items))

  claim matching.is_sorted() and filter.indexes(key, items, ranker)
  claim matching.rows() == matching.entries().size and matching.rows() <= group.members.rows()

  tree.kept_entries_are_found(
    group.members,
    matching,
    member => items.get(member) is some(found) and filter.is_match(found.item),
  )

  keys_are_listed(matching)
  prove every entry in matching.entries() { entry.rows == 1 }
  tree.rows_are_within(matching, group.members)
}
