// Lemmas about the rows, with any filter or none. proofs/groups.stet has their terms. None of this
// is compiled.
part of groups

// What the row lookups need to know of one group.
proof fn shown_group_is_sound<K: Key + Ordered + Copy + Owned, G: Key + Ordered + Copy + Owned, R: Ranking>(
  all: Groups<K, G, R>,
  key: G,
) {
  claim all.shown_outline().is_valid(NoSummary {})
  claim (all.shown(key) is not none) == all.has_match(key)
  claim if all.shown(key) is some(members) {
    members.is_valid(all.settings.ranker)
      and members.rows() <= all.items.size
      and all.shown_outline().get(key) is some(entry)
      and spans_group(entry, key, members, all.groups[key].is_expanded, all.settings)
      and identical(all.placing_rank(key), some(all.settings.ranker.rank_of(members)))
  } else {
    all.shown_outline().get(key) is none and all.placing_rank(key) is none
  }

  claim if all.shown(key) is some(members) {
    every item: K {
      if all.group_of(item) == key and all.is_kept(item) {
        identical(
          members.get(item),
          some(all.settings.ranker.member_entry(item, all.items[item].item)),
        )
      } else {
        members.get(item) is none
      }
    }
  }

  counts_are_small(all)
  group_has_member(all, key)
  group_is_followed(all, key)
  if all.filter is some(filter) {
    index_has_matches(filter, key, all.items, all.settings.ranker)
  }
}

proof fn item_is_found<K: Key + Ordered + Copy + Owned, G: Key + Ordered + Copy + Owned, R: Ranking>(
  all: Groups<K, G, R>,
  key: K,
) {
  claim if all.group_of(key) is some(group) and all.shown(group) is some(members) {
    if all.is_kept(key) {
      members.index_of(key)
        == members.position(all.settings.ranker.member_place(key, all.items[key].item))
    } else {
      members.index_of(key) is none
    }
  }

  if all.group_of(key) is some(group) and all.shown(group) is some(members) {
    shown_group_is_sound(all, group)
    key_is_found(members, key)
  }
}

proof fn members_have_one_row<K: Key + Ordered + Copy + Owned, G: Key + Ordered + Copy + Owned, R: Ranking>(
  all: Groups<K, G, R>,
  group: G,
) {
  spec members = all.shown(group) else Tree.new()

  require all.shown(group) is not none

  claim members.rows() == members.entries().size
  claim every entry in members.entries() { entry.rows == 1 }
  claim every index in 0..=members.entries().size { members.start(index) == index }

  shown_group_is_sound(all, group)
  prove every index in 0..members.entries().size { members.entries()[index].rows == 1 } by {
    entry_is_found(members, index)
  }
}

proof fn entry_spans_section<K: Key + Ordered + Copy + Owned, G: Key + Ordered + Copy + Owned, R: Ranking>(
  all: Groups<K, G, R>,
  index: Int,
) {
  spec entry = all.shown_outline().entries()[index]

  require 0 <= index < all.shown_outline().entries().size

  claim all.shown(entry.place.key) is not none and all.section(entry.place.key).size == entry.rows

  shown_group_is_sound(all, entry.place.key)
  members_have_one_row(all, entry.place.key)
}

proof fn sections_add_up<K: Key + Ordered + Copy + Owned, G: Key + Ordered + Copy + Owned, R: Ranking>(
  all: Groups<K, G, R>,
  count: Int,
) {
  require 0 <= count <= all.shown_outline().entries().size
  claim all.shown_groups()[..count].flat_map(group => all.section(group)).size
    == all.shown_outline().start(count)

  if count > 0 {
    sections_add_up(all, count - 1)
    entry_spans_section(all, count - 1)
  }
}

proof fn section_is_in_view<K: Key + Ordered + Copy + Owned, G: Key + Ordered + Copy + Owned, R: Ranking>(
  all: Groups<K, G, R>,
  index: Int,
  offset: Int,
) {
  spec keys = all.shown_groups()
  spec section = all.section(keys[index])

  require 0 <= index < keys.size, 0 <= offset < section.size

  claim all.view().get(all.shown_outline().start(index) + offset) == section[offset]

  // The view has the sections above this one, then this one, and then the rest.
  above = keys[..index].flat_map(group => all.section(group))
  below = keys[index + 1..].flat_map(group => all.section(group))
  prove all.view() == above + section + below  // So the section starts at above.size.
  sections_add_up(all, index)
}

proof fn expected_row_has_key<K: Key + Ordered + Copy + Owned, G: Key + Ordered + Copy + Owned, R: Ranking>(
  all: Groups<K, G, R>,
  key: RowKey<K, G>,
) {
  claim if all.expected_row(key) is some(row) { all.view().get(row) == key }

  if key is :group(group) and all.shown_outline().index_of(group) is some(index) {
    entry_spans_section(all, index)
    section_is_in_view(all, index, 0)
  }

  if key is :item(item)
      and all.expected_row(key) is some(row)
      and all.shown_outline().index_of(all.items[item].group) is some(index) {
    section_is_in_view(all, index, row - all.shown_outline().start(index))
  }
}

pub proof fn lone_member_starts_section<K: Key + Ordered + Copy + Owned, G: Key + Ordered + Copy + Owned, R: Ranking>(
  all: Groups<K, G, R>,
  group: G,
) {
  claim if all.is_lone(group) {
    all.section_start(group) is some(row)
      and all.expected_row(:item(all.shown_keys(group)[0])) == row
      and all.view().get(row) == :item(all.shown_keys(group)[0])
  }

  shown_group_is_sound(all, group)
  if all.is_lone(group) and all.shown(group) is some(members) {
    entry_is_found(members, 0)
    expected_row_has_key(all, :item(all.shown_keys(group)[0]))
  }
}
