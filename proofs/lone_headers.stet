// The rules for dropping a header, in terms of the rows that a caller sees. They don't use
// `is_lone` or the code's own test, so they would show a mistake that those shared.
part of proved

// If headers are dropped, a member that's under one is never alone there.
spec fn has_company<K: Key + Ordered + Copy + Owned, G: Key + Ordered + Copy + Owned, R: Ranking>(
  all: Groups<K, G, R>,
  group: G,
  key: K,
) -> Bool {
  if all.drops_lone_headers()
      and all.group_of(key) == group
      and all.row_of(:group(group)) returns some(_)
      and all.row_of(:item(key)) returns some(_) {
    any other: K {
      other != key and all.group_of(other) == group and all.is_visible(:item(other))
    }
  }
}

// A group with a match only loses its header if that was asked for, and if it then shows its one
// member, whose row is the nearest for the header and for all the group's members.
spec fn member_stands_in<K: Key + Ordered + Copy + Owned, G: Key + Ordered + Copy + Owned, R: Ranking>(
  all: Groups<K, G, R>,
  group: G,
  key: K,
) -> Bool {
  if all.has_match(group) and all.row_of(:group(group)) returns none {
    all.drops_lone_headers()
      and all.is_expanded(group) == true
      and all.shown_keys(group).first() is some(only)
      and (if all.group_of(key) == group { all.is_kept(key) == (key == only) })
      and if all.nearest_row(:group(group)) returns nearest {
        nearest is some(row)
          and (if all.key_at(row) returns found { found == :item(only) })
          and if all.group_of(key) == group and all.nearest_row(:item(key)) returns other {
            other == row
          }
      }
  }
}

proof fn only_lone_headers_are_dropped<K: Key + Ordered + Copy + Owned, G: Key + Ordered + Copy + Owned, R: Ranking>(
  all: Groups<K, G, R>,
  group: G,
  key: K,
) {
  claim has_company(all, group, key)
  claim member_stands_in(all, group, key)

  groups.shown_keys_are_in_order(all, group)
  groups.lone_member_starts_section(all, group)

  // If a group shows two members, at least one of them isn't `key`.
  keys = all.shown_keys(group)
  prove if keys.size > 1 and all.is_expanded(group) == true {
    keys[0] != keys[1]
      and all.group_of(keys[0]) == group
      and all.is_visible(:item(keys[0]))
      and all.group_of(keys[1]) == group
      and all.is_visible(:item(keys[1]))
  }
}
