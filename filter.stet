// A filter keeps an index of the matching items, and an outline of the groups that it shows. It
// only reads the rest of the collection, which is kept up to date as if there were no filter. So
// clearing it has nothing to restore, and a collection without one has nothing extra for each item
// or group.
part of groups

type Filter<K: Key + Ordered + Copy + Owned, G: Key + Ordered + Copy + Owned, R: Ranking> {
  is_match: fn(R.Item) -> Bool,
  scope: FilterScope,
  // The matching members of each group that has any.
  matches: Map<G, Members<K, R>>,
  match_count: Size,
  // Has an entry for each of those groups, which spans the rows that it shows.
  outline: Outline<G, R>,
}

fn Filter.new(
  take is_match: fn(R.Item) -> Bool,
  scope: FilterScope,
  items: Map<K, Member<G, R.Item>>,
  groups: Map<G, Group<K, R>>,
  rules: Rules<R>,
) -> Filter<K, G, R> {
  var filter = Filter<K, G, R> {
    is_match,
    scope,
    matches: Map(),
    match_count: 0,
    outline: Tree.new(),
  }

  for key, group in groups { filter.add_group(key, group, items, rules) }
  filter
}

// Indexes the matches of a group that the filter hasn't seen yet, and shows it if it has any.
fn Filter.add_group(
  edit self,
  key: G,
  group: Group<K, R>,
  items: Map<K, Member<G, R.Item>>,
  rules: Rules<R>,
) {
  var entries = List<Entry<R.ItemRank, K, R.Summary>>()
  for member in group.members.keys() {
    item = items[member].item
    if @is_match(item) { entries.push(member_entry(member, item, rules.ranking)) }
  }

  if entries.is_empty() { return }
  @matches[key] = Tree.of_sorted(entries, rules)
  @match_count += entries.size
  @reposition(key, group, none, rules.ranking)
}

// Indexes an item if it matches. Its group then has to be repositioned.
fn Filter.add(edit self, key: K, group: G, item: R.Item, rules: Rules<R>) {
  if not @is_match(item) { return }
  @matches.get_or_insert(group, Tree.new()).insert(member_entry(key, item, rules.ranking), rules)
  @match_count += 1
}

// Undoes `add`. The test is run again, which is sound since a stored function has no effects.
fn Filter.remove(edit self, key: K, group: G, item: R.Item, rules: Rules<R>) {
  if not @is_match(item) { return }
  edit matching = @matches.get(group) else panic("a matching item is indexed")
  matching.remove(member_place(key, item, rules.ranking), rules)
  if matching.rows() == 0 { _ = @matches.swap_remove(group) }
  @match_count -= 1
}

// Brings the outline up to date with a group, whose entry was `before`.
fn Filter.reposition(
  edit self,
  key: G,
  group: Group<K, R>,
  before: Entry<R.GroupRank, G, ()>?,
  ranking: R,
) {
  reposition(edit @outline, before, @outline_entry(key, group, ranking))
}

// Returns the members that place a group, and that it shows if it's expanded, or none if it's
// hidden. Neither scope copies any, so a huge group appears or disappears as quickly as a small
// one.
fn Filter.shown_members(self, key: G, group: Group<K, R>) -> read Members<K, R>? {
  matching = try @matches.get(key)
  match @scope {
    :matching_members => matching
    :whole_groups => group.members
  }
}

fn Filter.outline_entry(
  self,
  key: G,
  group: Group<K, R>,
  ranking: R,
) -> Entry<R.GroupRank, G, ()>? {
  group_entry(key, try @shown_members(key, group), group.is_expanded, ranking)
}

// Says whether a shown group leaves this member out.
fn Filter.leaves_out(self, item: R.Item) -> Bool {
  match @scope {
    :matching_members => not @is_match(item)
    :whole_groups => false
  }
}
