// A filter keeps an index of the matching items, and an outline of the groups that it shows. It
// only reads the rest of the collection, which is kept up to date as if there were no filter. So
// clearing it has nothing to restore, and a collection without one has nothing extra for each item
// or group.
part of groups

type Filter<K: Key + Ordered + Copy + Owned, G: Key + Ordered + Copy + Owned, R: Ranking> {
  is_match: fn(R.Item) -> Bool,
  scope: FilterScope,
  // Has each group with a matching member.
  matches: Map<G, Matches<K, R>>,
  match_count: Size,
  // Has an entry for each of those groups, which spans the rows that it shows.
  outline: Outline<G, R>,
}

type Matches<K: Key + Ordered + Copy + Owned, R: Ranking> {
  // The group's members that match.
  members: Members<K, R>,
  // The rank of its placing summary, which `Filter.refresh_rank` sets.
  rank: Rank<R.GroupRank> = :last,
}

fn Filter.new(
  take is_match: fn(R.Item) -> Bool,
  scope: FilterScope,
  items: Map<K, Member<G, R.Item>>,
  groups: Map<G, Group<K, R>>,
  settings: Settings<R>,
) -> Filter<K, G, R> {
  proved require are_grouped(items, groups, settings.ranker)

  claim result.follows(items, groups, settings)
  claim identical(result.is_match, old is_match) and result.scope == scope

  var filter = Filter<K, G, R> {
    is_match,
    scope,
    matches: Map(),
    match_count: 0,
    outline: Tree.new(),
  }

  for key, group in groups {
    invariant identical(filter.is_match, old is_match) and filter.scope == scope
    invariant filter.is_sound(settings.ranker)
    invariant filter.match_count + _rest.entry_list().sum(g => g.value.members.rows()) <= items.size
    invariant filter.outline.rows()
        + _rest.entry_list().sum(g => g.value.members.rows())
        + _rest.size()
      <= items.size + groups.size
    invariant every other: G {
      if groups.has(other) and not _rest.has(other) {
        filter.follows_group(other, groups.get(other), items, settings)
      } else {
        not filter.matches.has(other) and filter.outline.get(other) is none
      }
    }

    filter.add_group(key, group, items, settings)
  }

  filter
}

// Indexes the matches of a group that the filter hasn't seen yet, and shows it if it has any.
fn Filter.add_group(
  edit self,
  key: G,
  group: Group<K, R>,
  items: Map<K, Member<G, R.Item>>,
  settings: Settings<R>,
) {
  proved require @is_sound(settings.ranker) and not @matches.has(key) and @outline.get(key) is none
  proved require group.lists(key, items, settings.ranker) and group.is_ranked(settings.ranker)
  proved require fits(@match_count + group.members.rows())
    and fits(@outline.rows() + 1 + group.members.rows())

  claim @is_sound(settings.ranker) and @keeps_groups_of(old self, except: key)
  claim @follows_group(key, group, items, settings)
  claim @match_count <= old @match_count + group.members.rows()
  claim @outline.rows() <= old @outline.rows() + 1 + group.members.rows()

  var entries = List<Entry<R.ItemRank, K, R.Summary>>()
  proof keys_are_listed(group.members)
  for at, member in group.members.keys() {
    invariant identical(entries[..], @matching_entries(group.members.entries()[..at], items))

    item = items[member].item
    if @is_match(item) { entries.push(settings.ranker.member_entry(member, item)) }
  }

  if entries.is_empty() { return }
  @matches[key] = Matches { members: Tree.of_sorted(entries, settings.ranker) }
  proof matches_are_indexed(self, key, group, items, settings.ranker)
  @match_count += entries.size
  prove @has_sound_index(settings.ranker)  // The steps below keep this as it is.
  @refresh_rank(key, group, settings.ranker)
  @update_outline(key, group, none, settings)
}

// Indexes an item if it matches.
fn Filter.add(edit self, key: K, group: G, item: R.Item, ranker: Ranker<R>) {
  proved require @has_sound_index(ranker) and @entry(group, key) is none and fits(@match_count + 1)

  claim @has_sound_index(ranker) and @keeps_index_of(old self, group, except: key)
  claim identical(@entry(group, key), @entry_for(key, item, ranker))
  claim (@matches.get(group)?.members.rows() else 0) <= @match_count <= old @match_count + 1

  if not @is_match(item) { return }
  edit matching = @matches.get_or_insert(group, Matches { members: Tree.new() })
  matching.members.insert(ranker.member_entry(key, item), ranker)
  @match_count += 1
}

// Undoes `add`. The test is run again, which is sound since a stored function has no effects.
fn Filter.remove(edit self, key: K, group: G, item: R.Item, ranker: Ranker<R>) {
  proved require @has_sound_index(ranker)
  proved require identical(@entry(group, key), @entry_for(key, item, ranker))

  claim @has_sound_index(ranker) and @keeps_index_of(old self, group, except: key)
  claim @entry(group, key) is none
  claim (@matches.get(group)?.members.rows() else 0) <= @match_count <= old @match_count

  if not @is_match(item) { return }
  edit matching = @matches.get(group) else panic("a matching item is indexed")
  proof key_is_found(matching.members, key)
  matching.members.remove(ranker.member_place(key, item), ranker)
  if matching.members.rows() == 0 { _ = @matches.swap_remove(group) }
  @match_count -= 1
}

// Ranks a group's placing summary again, after its members have changed.
fn Filter.refresh_rank(edit self, key: G, group: Group<K, R>, ranker: Ranker<R>) {
  proved require group.is_ranked(ranker)

  claim @ranks(key, group, ranker) and @keeps_groups_of(old self, except: key)
  claim identical(@matches.get(key)?.members, (old self).matches.get(key)?.members)
  claim every other: Ranker<R> { @has_sound_index(other) == (old self).has_sound_index(other) }

  edit matching = @matches.get(key) else return
  matching.rank = match @scope {
    :matching_members => ranker.rank_of(matching.members)
    :whole_groups => group.rank
  }
}

// Brings the outline up to date with a group, whose entry was `before`.
fn Filter.update_outline(
  edit self,
  key: G,
  group: Group<K, R>,
  before: Entry<R.GroupRank, G, ()>?,
  settings: Settings<R>,
) {
  proved require @outline.is_valid(NoSummary {}) and @outline.get(key) == before
  proved require @ranks(key, group, settings.ranker)
  proved require fits(@outline.rows() + 1 + (@kept_members(key, group)?.rows() else 0))

  claim @outline.is_valid(NoSummary {}) and @keeps_groups_of(old self, except: key)
  claim if (@kept_members(key, group)?.rows() else 1) > 0 { @outlines(key, group, settings) }
  claim if not @matches.has(key) { @outlines(key, none, settings) }
  claim every other: Ranker<R> { @has_sound_index(other) == (old self).has_sound_index(other) }
  claim @outline.rows() <= old @outline.rows() + 1 + (@kept_members(key, group)?.rows() else 0)

  replace_entry(edit @outline, before, @outline_entry(key, group, settings))
}

// Returns the members that the filter keeps of a group, or none if it hides the group.
fn Filter.kept_members(self, key: G, group: Group<K, R>) -> read Members<K, R>? {
  (try @matches.get(key)).in_scope(group, @scope)
}

// Returns these matching members, or all of their group's, as the scope says. Neither scope copies
// any, so a huge group appears or disappears as quickly as a small one.
fn Matches.in_scope(self, group: Group<K, R>, scope: FilterScope) -> read Members<K, R> {
  match scope {
    :matching_members => @members
    :whole_groups => group.members
  }
}

fn Filter.outline_entry(
  self,
  key: G,
  group: Group<K, R>,
  settings: Settings<R>,
) -> Entry<R.GroupRank, G, ()>? {
  proved require fits(1 + (@kept_members(key, group)?.rows() else 0))
  claim if @outlines(key, group, settings) or @outlines(key, none, settings) {
    result == @outline.get(key)
  }

  matching = try @matches.get(key)
  group_entry(key, matching.rank, matching.in_scope(group, @scope), group.is_expanded, settings)
}

// Says whether a shown group leaves this member out.
fn Filter.leaves_out(self, item: R.Item) -> Bool {
  match @scope {
    :matching_members => not @is_match(item)
    :whole_groups => false
  }
}
