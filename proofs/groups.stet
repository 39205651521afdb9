// The terms of the claims about Groups, and lemmas about them. None of this is compiled.
part of groups

// The group's tree has a current entry for each item that belongs in it, and no others.
spec fn Group.lists<K, R, G: Key + Owned>(
  self,
  group: G,
  items: Map<K, Member<G, R.Item>>,
  rules: Rules<R>,
) -> Bool {
  @members.is_valid(rules) and every key: K {
    if items.get(key) is some(member) and member.group == group {
      identical(@members.get(key), some(member_entry(key, member.item, rules.ranking)))
    } else {
      @members.get(key) is none
    }
  }
}

// Every item but `except` is as it was, and in the same group.
pub spec fn Groups.keeps_items_of(self, before: Groups<K, G, R>, except: K?) -> Bool {
  every key: K {
    key == except
      or (identical(@get(key), before.get(key)) and @group_of(key) == before.group_of(key))
  }
}

// Every group but `except` is expanded or collapsed as it was, or as a new group starts.
pub spec fn Groups.keeps_expansion_of(self, before: Groups<K, G, R>, except: G?) -> Bool {
  every key, group in @groups {
    key == except or group.is_expanded == (before.is_expanded(key) else before.starts_expanded)
  }
}
