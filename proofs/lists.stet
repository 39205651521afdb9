// Lemmas about lists, which know nothing of trees or groups. None of this is compiled.

// Each part has a different key, and is no larger than the whole that has that key.
pub proof fn sum_is_within<K: Exact + Equal>(parts: [(K, Int)], wholes: [(K, Int)]) {
  require every j in 0..parts.size {
    every i in 0..j { parts[i].0 != parts[j].0 }
  }

  require every whole in wholes { whole.1 >= 0 }
  require every part in parts {
    any whole in wholes { whole.0 == part.0 and part.1 <= whole.1 }
  }

  claim parts.sum(part => part.1) <= wholes.sum(whole => whole.1)

  if parts.last() is some(last)
      and wholes.find_where(whole => whole.0 == last.0 and last.1 <= whole.1) is some(at) {
    sum_is_within(parts[..parts.size - 1], wholes.without(at))
  }
}

pub proof fn same_keys_have_same_count<K: Exact + Equal>(first: [K], second: [K]) {
  require first.all_distinct(key => key), second.all_distinct(key => key)
  require every key in first { second.has(key) }, every key in second { first.has(key) }
  claim first.size == second.size

  pigeonhole(first, key => key, second)
  pigeonhole(second, key => key, first)
}

// Counting each key's owners, and adding those up, counts every owner that's one of the keys.
pub proof fn counts_add_up<G: Exact + Equal>(owners: [G], keys: [G]) {
  require keys.all_distinct(key => key)
  claim keys.sum(key => owners.count(owner => owner == key))
    == owners.count(owner => keys.has(owner))

  if keys.last() is some(last) {
    rest = keys[..keys.size - 1]
    counts_add_up(owners, rest)
  }
}
