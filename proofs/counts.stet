// Lemmas about the counts of matches and of groups shown, with any filter or none. None of this is
// compiled.
part of groups

proof fn group_matches_are_counted<K: Key + Ordered + Copy + Owned, G: Key + Ordered + Copy + Owned, R: Ranking>(
  all: Groups<K, G, R>,
  group: G,
) {
  spec indexed = (if all.filter is some(filter) {
    filter.matches.get(group)?.members
  } else {
    all.groups.get(group)?.members
  })

  spec count = all.items.entry_list()
    .count(entry => entry.value.group == group and all.matches(entry.value.item))

  claim (indexed?.rows() else 0) == all.matching_groups().count(other => other == group)

  prove count == all.matching_groups().count(other => other == group)
  group_is_followed(all, group)
  if indexed is some(members) {
    tree.rows_count_keys(
      members,
      all.items,
      member => member.group == group and all.matches(member.item),
    )
  } else {
    prove every entry in all.items.entry_list() {
      not (entry.value.group == group and all.matches(entry.value.item))
    }
  }
}

proof fn matches_are_counted<K: Key + Ordered + Copy + Owned, G: Key + Ordered + Copy + Owned, R: Ranking>(
  all: Groups<K, G, R>,
) {
  spec owners = all.matching_groups()

  claim if all.filter is some(filter) { filter.match_count == owners.size }

  if all.filter is some(filter) {
    filter_is_small(all)
    prove every key, matching in filter.matches {
      matching.members.rows() == owners.count(owner => owner == key)
    } by {
      group_matches_are_counted(all, key)
    }

    prove every owner in owners { filter.matches.has(owner) } by {
      group_matches_are_counted(all, owner)
    }

    lists.counts_add_up(owners, filter.matches.keys())
    prove filter.match_count
      == filter.matches.keys().sum(key => owners.count(owner => owner == key))
  }
}

proof fn shown_groups_are_counted<K: Key + Ordered + Copy + Owned, G: Key + Ordered + Copy + Owned, R: Ranking>(
  all: Groups<K, G, R>,
) {
  spec keys = if all.filter is some(filter) { filter.matches.keys() } else { all.groups.keys() }

  claim keys.size == all.shown_groups().size

  filter_is_small(all)
  keys_are_listed(all.shown_outline())
  prove every key: G { keys.has(key) == all.shown_groups().has(key) } by {
    group_is_followed(all, key)
  }

  lists.same_keys_have_same_count(keys, all.shown_groups())
}
