// A keyed collection of groups that are ordered by a summary of their members, such as threads by
// their newest message, with row numbers across the expanded view.

pub module

import ./order { Place }
import ./proofs/lists
import ./tree {
  Combiner, Entry, Tree, entry_is_found, fits, key_is_found, keys_are_listed, place_is_found,
}

part edits, filter, proofs/counts, proofs/filter, proofs/groups, proofs/rows

// What a group or an item is sorted by: `:ascending(value)`, `:descending(value)` or `:last`.
pub type Rank<T> = order.Rank<T>

// How to summarize a group, and how to sort groups and their members.
pub trait Ranking: Copy + Owned {
  type Item: Copy + Owned
  type Summary: Copy + Owned
  type GroupRank: Ordered + Copy + Owned
  type ItemRank: Ordered + Copy + Owned

  // The summary of a group that has just this item.
  summarize(self, item: Self.Item) -> Self.Summary uses nothing

  // Joins the summaries of two runs of members, where `first` is the run that's shown higher. It
  // must be associative, as `max` and `+` on integers are, since the runs may be split anywhere.
  //
  // A run may leave members out. So for a sum of integers, a group's positive amounts, added up,
  // must fit, and so must its negative amounts, both before an edit and after it. Within that,
  // nothing overflows. In an i32, a group of 2 billion, -2 billion and 2 billion is outside it.
  combine(self, first: Self.Summary, second: Self.Summary) -> Self.Summary uses nothing

  // Where a group goes. Ties are broken by the groups' keys, ascending.
  rank_group(self, summary: Self.Summary) -> Rank<Self.GroupRank> uses nothing

  // Where an item goes within its group. Ties are broken by the items' keys, ascending.
  rank_item(self, item: Self.Item) -> Rank<Self.ItemRank> uses nothing
}

// What a row shows: a group's header, or one of its members.
pub type RowKey<K, G> = group(G) | item(K)

// What a filter shows of a group that has a matching member. It hides any other group.
pub type FilterScope =
  // Just the matching members, whose summary places the group.
  | matching_members
  // All of the members, whose summary places the group.
  | whole_groups

// Items with keys of type K, in groups with keys of type G.
pub type Groups<K: Key + Ordered + Copy + Owned, G: Key + Ordered + Copy + Owned, R: Ranking> {
  settings: Settings<R>,
  items: Map<K, Member<G, R.Item>>,
  groups: Map<G, Group<K, R>>,
  // Has an entry for each group, which spans all the rows that it has when there's no filter.
  outline: Outline<G, R>,
  filter: Filter<K, G, R>?,
}
  // Each group has just the items that were put in it, in order, and none is empty.
  claim every _, member in @items { @groups.has(member.group) }
  claim every key, group in @groups {
    group.lists(key, @items, @settings.ranker) and group.members.entries().size > 0
  }
  claim every _, group in @groups { group.is_ranked(@settings.ranker) }
  // The outline has just the groups that exist, in order, with their current places and sizes.
  claim @outline.is_valid(NoSummary {})
  claim every key, group in @groups {
    @outline.get(key) is some(entry)
      and spans_group(entry, key, group.members, group.is_expanded, @settings)
  }
  claim every key: G { @groups.has(key) or @outline.get(key) is none }
  // Each item and each row of the outline is counted once, so no count can overflow.
  claim @groups.values().sum(group => group.members.rows()) == @items.size
  claim @groups.values().sum(group => group.unfiltered_rows(@settings)) == @outline.rows()
  // A filter has just the items that match, and the groups that they're in.
  claim if @filter is some(filter) { filter.follows(@items, @groups, @settings) }
  // Its settings never change.
  claim every method { identical(@settings, old @settings) }
  claim every method except [set_filter, clear_filter] { @keeps_filter_of(old self) }

type Member<G: Owned, Item: Owned> { group: G, item: Item }

type Group<K: Key + Ordered + Copy + Owned, R: Ranking> {
  members: Members<K, R>,
  is_expanded: Bool,
  // The rank of the members' summary. It's kept so that finding a row needn't rank that again,
  // which may be slow.
  rank: Rank<R.GroupRank>,
}

type Members<K: Ordered + Copy + Owned, R: Ranking> = Tree<R.ItemRank, K, Ranker<R>>
type Outline<G: Ordered + Copy + Owned, R: Ranking> = Tree<R.GroupRank, G, NoSummary>

// What a collection was made with. `Groups.new` says what the two choices mean.
type Settings<R: Ranking> { ranker: Ranker<R>, starts_expanded: Bool, drops_lone_headers: Bool }

// Counts the rows that a shown group's header takes, which is 0 if it's dropped and otherwise 1. A
// collapsed group always keeps its header, since that's all that's left of it.
fn Settings.header_rows(self, member_count: Size, is_expanded: Bool) -> Size {
  if @drops_lone_headers and is_expanded and member_count == 1 { 0 } else { 1 }
}

// The caller's Ranking, in the form that the trees of members need. A tree takes a Combiner, and a
// caller's type can only be made one by wrapping it.
type Ranker<R: Ranking> { ranking: R }

Ranker<R> is Combiner {
  fn combine(self, first: R.Summary, second: R.Summary) -> R.Summary {
    @ranking.combine(first, second)
  }
}

// A member's place is worked out again and not stored, which is sound since a Ranking has no
// effects.
fn Ranker.member_place<R, K: Ordered + Copy + Owned>(
  self,
  key: K,
  item: R.Item,
) -> Place<R.ItemRank, K> {
  Place.new(@ranking.rank_item(item), key)
}

fn Ranker.member_entry<R, K: Ordered + Copy + Owned>(
  self,
  key: K,
  item: R.Item,
) -> Entry<R.ItemRank, K, R.Summary> {
  Entry { place: @member_place(key, item), rows: 1, summary: @ranking.summarize(item) }
}

// Ranks a group by these members. With none it has no place, so its rank doesn't matter.
fn Ranker.rank_of<R, K: Ordered + Copy + Owned>(self, members: Members<K, R>) -> Rank<R.GroupRank> {
  if members.summary() is some(summary) { @ranking.rank_group(summary) } else { :last }
}

// The combiner of an outline, whose entries have no summaries.
type NoSummary {}

NoSummary is Combiner {
  fn combine(self, _first: (), _second: ()) -> () { () }
}

// `starts_expanded` says whether a group shows its members when it first appears. With
// `drops_lone_headers`, an expanded group that has just one member to show has no header.
pub fn Groups.new(
  take ranking: R,
  starts_expanded: Bool = true,
  drops_lone_headers: Bool = false,
) -> Groups<K, G, R> {
  claim result.item_count() == 0 and not result.has_filter()
  claim identical(result.settings.ranker.ranking, old ranking)
    and result.settings.starts_expanded == starts_expanded
  claim result.drops_lone_headers() == drops_lone_headers

  // This does nothing at run time, but callers' proofs need it, as `matches_everything` explains.
  _ = matches_everything<R.Item>(_)

  Groups {
    settings: Settings { ranker: Ranker { ranking }, starts_expanded, drops_lone_headers },
    items: Map(),
    groups: Map(),
    outline: Tree.new(),
    filter: none,
  }
}

// A proof about a filter's test goes through the functions of that type that the program stores.
// `new` stores this one, so in a program that stores no other, the prover knows that every item
// matches. Without it, the package's own proofs and tests would still pass, but a program that
// never filters could no longer prove its own claims about rows. Only slow/own_claims.sh would
// notice.
fn matches_everything<T>(_item: T) -> Bool { true }

pub fn Groups.drops_lone_headers(self) -> Bool { @settings.drops_lone_headers }

pub fn Groups.item_count(self) -> Size { @items.size }

pub fn Groups.group_count(self) -> Size { @groups.size }

pub fn Groups.get(self, key: K) -> read R.Item? { (try @items.get(key)).item }

pub fn Groups.group_of(self, key: K) -> read G? { (try @items.get(key)).group }

// Returns none if the group has no members.
pub fn Groups.summary(self, group: G) -> read R.Summary? {
  (try @groups.get(group)).members.summary()
}

// Returns the key of every group, in order.
pub fn Groups.group_keys(self) -> List<G> {
  // A group is listed exactly when some item is in it.
  claim every group: G { result.has(group) == @groups.has(group) } by { keys_are_listed(@outline) }
  claim every group: G {
    result.has(group) == any _, member in @items { member.group == group }
  } by {
    group_has_member(self, group)
  }

  claim every j in 0..result.size {
    every i in 0..j { @is_group_before(result[i], result[j]) }
  } by {
    keys_are_listed(@outline)
  }

  @outline.keys()
}

// Returns the keys of a group's members, in order, even if it's collapsed.
pub fn Groups.member_keys(self, group: G) -> List<K> {
  claim every key: K { result.has(key) == (@group_of(key) == group) }
  claim every j in 0..result.size {
    every i in 0..j { @is_item_before(result[i], result[j]) }
  }

  found = @groups.get(group) else return []
  proof keys_are_listed(found.members)
  found.members.keys()
}

// Returns none if the group has no members.
pub fn Groups.is_expanded(self, group: G) -> Bool? { @groups.get(group)?.is_expanded }

// Makes the rows follow a test of each item, in place of any earlier filter. The test is a named
// function, which may carry values, as in `has_word(_, word)`.
pub fn Groups.set_filter(edit self, take is_match: fn(R.Item) -> Bool, scope: FilterScope) {
  claim @keeps_contents_of(old self) and @has_filter()
  claim identical(@filter?.is_match, some(old is_match)) and @filter?.scope == scope

  @filter = Filter.new(is_match, scope, @items, @groups, @settings)
}

pub fn Groups.clear_filter(edit self) {
  claim @keeps_contents_of(old self) and not @has_filter()

  @filter = none
}

pub fn Groups.has_filter(self) -> Bool { @filter is not none }

// Counts the items that match, even in collapsed groups. With no filter, every item matches.
pub fn Groups.match_count(self) -> Size {
  claim result == @matching_groups().size by { matches_are_counted(self) }

  @filter?.match_count else @items.size
}

// Counts a group's members that match, or returns none if there's no such group.
pub fn Groups.match_count_in(self, group: G) -> Size? {
  claim (result is not none) == @groups.has(group)
  claim if result is some(count) { count == @matching_groups().count(other => other == group) } by {
    group_matches_are_counted(self, group)
  }

  found = try @groups.get(group)
  filter = @filter else return found.members.rows()
  filter.matches.get(group)?.members.rows() else 0
}

// Counts the groups that have rows, with a header or without.
pub fn Groups.shown_group_count(self) -> Size {
  claim result == @shown_groups().size by { shown_groups_are_counted(self) }

  @filter?.matches.size else @groups.size
}

// Returns the summary that places a group among the rows, or none if the group isn't shown.
pub fn Groups.placing_summary(self, group: G) -> read R.Summary? {
  claim (result is not none) == @has_match(group) by { shown_group_is_sound(self, group) }
  claim if result is not none and @filter?.scope != :matching_members {
    identical(result, @summary(group))
  }

  (try @shown_members(group, try @groups.get(group))).summary()
}

// The outline that the rows follow.
fn Groups.shown_outline(self) -> read Outline<G, R> {
  if @filter is some(filter) { filter.outline } else { @outline }
}

// Returns the members that place a group, and that it shows if it's expanded, or none if it's
// hidden.
fn Groups.shown_members(self, key: G, group: Group<K, R>) -> read Members<K, R>? {
  if @filter is some(filter) { filter.kept_members(key, group) } else { group.members }
}

// What a shown group's rows are made of: its header's row, if it has one, and then a row for each
// of these members, if it's expanded.
type Layout<K: Ordered + Copy + Owned, R: Ranking> {
  header_rows: Size,
  members: read Members<K, R>,
}

// Returns none if the group is hidden.
fn Groups.layout(self, key: G, group: Group<K, R>) -> Layout<K, R>? {
  members = try @shown_members(key, group)
  Layout { header_rows: @settings.header_rows(members.rows(), group.is_expanded), members }
}

// Returns the rank of a group's placing summary, or none if the group isn't shown.
fn Groups.placing_rank(self, group: G) -> Rank<R.GroupRank>? {
  if @filter is some(filter) { filter.matches.get(group)?.rank } else { @groups.get(group)?.rank }
}

pub fn Groups.row_count(self) -> Size {
  claim result == @view().size by { sections_add_up(self, @shown_outline().entries().size) }

  proof filter_is_small(self)
  @shown_outline().rows()
}

// Returns what's at a row, counting from 0, or none if there's no such row.
pub fn Groups.key_at(self, row: Int) -> RowKey<K, G>? {
  claim if result is some(key) { @expected_row(key) == row }
  claim result == @view().get(row) by {
    if result is some(key) { expected_row_has_key(self, key) }
  }

  if not 0 <= row < @row_count() { return none }
  proof filter_is_small(self)
  (group, offset) = @shown_outline().key_at(row)
  proof entry_is_found(@shown_outline(), @shown_outline().index_at(row))
  proof shown_group_is_sound(self, group)
  proof members_have_one_row(self, group)

  // A header that's never dropped can be returned without looking its group up.
  if offset == 0 and not @settings.drops_lone_headers { return :group(group) }
  Layout { header_rows, members } =
    @layout(group, @groups[group]) else panic("a group that has rows is shown")
  if offset < header_rows { return :group(group) }
  (key, _) = members.key_at(offset - header_rows)
  proof entry_is_found(members, offset - header_rows)
  :item(key)
}

// Returns what's at each row from `start` up to but not including `end`, as a scrolling list needs.
// Rows that don't exist are left out.
pub fn Groups.keys_between(self, start: Int, end: Int) -> List<RowKey<K, G>> {
  spec first = max(start, 0)

  claim result.size == max(min(end, @view().size) - first, 0)
  claim every offset, key in result { key == @view()[first + offset] }

  var keys = List<RowKey<K, G>>()
  for row in max(start, 0)..min(end, @row_count()) {
    keys.push(@key_at(row) else panic("every row has a key"))
  }

  keys
}

// Returns the row of a header or an item, or none if it isn't shown.
pub fn Groups.row_of(self, key: RowKey<K, G>) -> Size? {
  claim result == @expected_row(key)
  claim (result is not none) == @is_visible(key)
  claim if result is some(row) { @view().get(row) == key } by { expected_row_has_key(self, key) }

  match key {
    :group(group) => @header_row(group)
    :item(item) => @item_row(item)
  }
}

// Like `row_of`, but gives a dropped header, or an item that's collapsed or filtered out, the first
// row of its group, if that's shown, which is where a selection should go.
pub fn Groups.nearest_row(self, key: RowKey<K, G>) -> Size? {
  claim if key is :item(item) and @group_of(item) is some(group) and not @is_visible(key) {
    result == @section_start(group)
  } else if key is :group(group) {
    result == @section_start(group)
  } else {
    result == @expected_row(key)
  }

  match key {
    :group(group) => @first_row(group)
    :item(item) => @item_row(item) else @first_row(try @group_of(item))
  }
}

fn Groups.header_row(self, group: G) -> Size? {
  claim result == @expected_row(:group(group))
  claim (result is not none) == @is_visible(:group(group))

  proof shown_group_is_sound(self, group)
  layout = try @layout(group, try @groups.get(group))
  proof members_have_one_row(self, group)
  if layout.header_rows == 0 { none } else { @first_row(group) }
}

// Returns the row of a group's header, or of its one member if that's dropped, or none if the group
// isn't shown.
fn Groups.first_row(self, group: G) -> Size? {
  claim result == @section_start(group) and (result is not none) == @has_match(group)
  claim (result is not none) == (@shown(group) is not none)

  proof shown_group_is_sound(self, group)
  proof key_is_found(@shown_outline(), group)
  place = Place.new(try @placing_rank(group), group)
  proof place_is_found(@shown_outline(), place)
  @shown_outline().rows_before(place)
}

fn Groups.item_row(self, key: K) -> Size? {
  claim result == @expected_row(:item(key)) and (result is not none) == @is_visible(:item(key))

  member = try @items.get(key)
  group = @groups[member.group]
  if not group.is_expanded { return none }
  proof shown_group_is_sound(self, member.group)
  proof item_is_found(self, key)
  if @filter is some(filter) and filter.leaves_out(member.item) { return none }
  Layout { header_rows, members } = try @layout(member.group, group)
  proof members_have_one_row(self, member.group)
  proof counts_are_small(self)
  proof filter_is_small(self)

  // Finding the offset first is a little quicker, since it's then all that has to be kept.
  offset = header_rows + members.rows_before(@settings.ranker.member_place(key, member.item))
  first = @first_row(member.group) else panic("a group that's shown has a row")
  first + offset
}

// Adds an item to a group, in place of any item in any group that has the same key.
pub fn Groups.put(edit self, key: K, group: G, take item: R.Item) {
  claim identical(@get(key), some(old item)) and @group_of(key) == group
  claim @keeps_items_of(old self, except: key) and @keeps_expansion_of(old self, except: none)

  // An item that stays in its group is replaced there, so that the group is never empty meanwhile.
  if @group_of(key) is some(current) and current != group { _ = @remove(key) }

  proof counts_are_small(self)
  proof filter_is_small(self)
  proof group_is_followed(self, group)
  spec start = self
  spec other_rows = @outline.rows() - (@groups.get(group)?.unfiltered_rows(@settings) else 0)
  member = Member { group, item }
  edit target = @groups.get_or_insert(group, Group {
    members: Tree.new(),
    is_expanded: @settings.starts_expanded,
    rank: :last,
  })

  spec count = target.members.rows() + Int(not @items.has(key))
  proof key_is_found(target.members, key)

  before = target.outline_entries(group, @filter, @settings)
  if @items.get(key) is some(replaced) {
    target.remove_member(key, replaced, edit @filter, @settings.ranker)
  }

  target.add_member(key, member, edit @filter, @settings.ranker)
  target.refresh_ranks(group, edit @filter, @settings.ranker)
  target.reposition(group, before, edit @outline, edit @filter, @settings)

  // The group has only grown if the item is new, and no other group's rows have changed.
  prove target.members.rows() == count
  prove @outline.rows() == other_rows + target.unfiltered_rows(@settings)
  @items[key] = member
  proof item_edit_is_followed(start, @filter, @items, @groups, group, key)
}

// Edits an item, or returns false if there's no such item. `change` is given a copy, so if it fails
// then nothing has changed.
pub fn Groups.update<K, G, R, E>(edit self, key: K, change: fn(edit R.Item) fails E) -> Bool
    fails E {
  claim if succeeds {
    result == ((old self).get(key) is not none)
  } else {
    identical(self, old self)
  }

  // `change` is run once, on the item as it was, and what it makes of that is stored.
  claim edited.calls.size == if (old self).get(key) is none { 0 } else { 1 }
  claim before edited<R.Item>(item) { identical(some(item), (old self).get(key)) }
  claim every edited<R.Item>(_) returned item { identical(@get(key), some(item)) }
  claim if (old self).get(key) is none { identical(self, old self) }

  claim @group_of(key) == (old self).group_of(key)
  claim @keeps_items_of(old self, except: key) and @keeps_expansion_of(old self, except: none)

  item = edited(@get(key) else return false, change)
  @put(key, @items[key].group, item)
  true
}

// A claim can't name the calls of a closure, so `update` makes its call through this.
fn edited<T: Copy + Owned, E>(item: T, change: fn(edit T) fails E) -> T fails E {
  var draft = copy item
  change(edit draft)
  draft
}

// Moves an item to a group, or returns false if there's no such item.
pub fn Groups.move(edit self, key: K, group: G) -> Bool {
  claim result == ((old self).get(key) is not none) and identical(@get(key), (old self).get(key))
  claim if result { @group_of(key) == group }
  claim @keeps_items_of(old self, except: key) and @keeps_expansion_of(old self, except: none)

  item = @get(key) else return false
  @put(key, group, item)
  true
}

// Removes an item and returns it, or returns none if there's no such item.
pub fn Groups.remove(edit self, key: K) -> R.Item? {
  claim identical(result, (old self).get(key)) and @get(key) is none
  claim every other, _ in old @groups { @groups.has(other) or (old self).group_of(key) == other }
  claim @keeps_items_of(old self, except: key) and @keeps_expansion_of(old self, except: none)

  proof counts_are_small(self)
  proof filter_is_small(self)
  member = try @items.swap_remove(key)
  proof group_is_followed(old self, member.group)
  edit target = @groups.get(member.group) else panic("an item's group exists")
  spec count = target.members.rows() - 1
  proof key_is_found(target.members, key)

  before = target.outline_entries(member.group, @filter, @settings)
  target.remove_member(key, member, edit @filter, @settings.ranker)
  target.refresh_ranks(member.group, edit @filter, @settings.ranker)
  target.reposition(member.group, before, edit @outline, edit @filter, @settings)

  prove target.members.rows() == count  // The group has shrunk by just this item.
  if target.members.rows() == 0 { _ = @groups.swap_remove(member.group) }
  proof item_edit_is_followed(old self, @filter, @items, @groups, member.group, key)
  take member.item
}

// Shows or hides a group's members, or returns false if there's no such group.
pub fn Groups.set_expanded(edit self, group: G, is_expanded: Bool) -> Bool {
  claim result == ((old self).is_expanded(group) is not none)
  claim if result { @is_expanded(group) == is_expanded }
  claim @keeps_items_of(old self, except: none) and @keeps_expansion_of(old self, except: group)

  proof counts_are_small(self)
  proof filter_is_small(self)
  proof group_is_followed(self, group)
  edit target = @groups.get(group) else return false

  before = target.outline_entries(group, @filter, @settings)
  target.is_expanded = is_expanded
  target.reposition(group, before, edit @outline, edit @filter, @settings)

  proof edit_is_followed(old self, @filter, @items, @groups, group)
  true
}
