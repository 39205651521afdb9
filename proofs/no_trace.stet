// Filtering loses nothing. If no call can make a collection with a filter differ from one without,
// in anything but the filter, then nor can any series of calls.
part of proved

// Makes one call with the filter and without it, and says whether clearing it leaves them the same.
fn filter_leaves_no_trace<K: Key + Ordered + Copy + Owned, G: Key + Ordered + Copy + Owned, R: Ranking>(
  all: Groups<K, G, R>,
  call: Call<K, G, R>,
) -> ProofOnly<Bool> {
  claim result

  var filtered = copy all, plain = copy all
  plain.clear_filter()

  // The edits are made directly, so that the proof can follow them.
  match call {
    :put(key, group, item) => {
      proof put_ignores_filter(filtered, plain, key, group, item)
      filtered.put(key, group, item)
      plain.put(key, group, item)
    }
    :update(key, item, none) => {
      proof put_ignores_filter(filtered, plain, key, all.group_of(key), item)
      _ = filtered.update(key, draft => draft = item)
      _ = plain.update(key, draft => draft = item)
    }
    :move(key, group) => {
      proof put_ignores_filter(filtered, plain, key, group, all.get(key))
      _ = filtered.move(key, group)
      _ = plain.move(key, group)
    }
    :remove(key) => {
      proof remove_ignores_filter(filtered, plain, key)
      _ = filtered.remove(key)
      _ = plain.remove(key)
    }
    :set_expanded(group, is_expanded) => {
      _ = filtered.set_expanded(group, is_expanded)
      _ = plain.set_expanded(group, is_expanded)
    }
    :set_filter(is_match, scope) => filtered.set_filter(is_match, scope)
    else => {
      make_call(edit filtered, call) catch _ {}
      make_call(edit plain, call) catch _ {}
    }
  }

  filtered.clear_filter()
  proof_only(identical(filtered, plain))
}

fn after_put<K: Key + Ordered + Copy + Owned, G: Key + Ordered + Copy + Owned, R: Ranking>(
  all: Groups<K, G, R>,
  key: K,
  group: G,
  item: R.Item,
) -> Groups<K, G, R> {
  var after = copy all
  after.put(key, group, item)
  after
}

fn after_remove<K: Key + Ordered + Copy + Owned, G: Key + Ordered + Copy + Owned, R: Ranking>(
  all: Groups<K, G, R>,
  key: K,
) -> Groups<K, G, R> {
  var after = copy all
  _ = after.remove(key)
  after
}

proof fn remove_ignores_filter<K: Key + Ordered + Copy + Owned, G: Key + Ordered + Copy + Owned, R: Ranking>(
  filtered: Groups<K, G, R>,
  plain: Groups<K, G, R>,
  key: K,
) {
  require filtered.keeps_contents_of(plain), not plain.has_filter()
  claim if after_remove(filtered, key) returns first and after_remove(plain, key) returns second {
    first.keeps_contents_of(second)
  }
}

proof fn put_ignores_filter<K: Key + Ordered + Copy + Owned, G: Key + Ordered + Copy + Owned, R: Ranking>(
  filtered: Groups<K, G, R>,
  plain: Groups<K, G, R>,
  key: K,
  group: G?,
  item: R.Item?,
) {
  require filtered.keeps_contents_of(plain), not plain.has_filter()
  claim if group is some(target)
      and item is some(new)
      and after_put(filtered, key, target, new) returns first
      and after_put(plain, key, target, new) returns second {
    first.keeps_contents_of(second)
  }

  remove_ignores_filter(filtered, plain, key)
}
