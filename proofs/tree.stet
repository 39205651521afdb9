// The terms of a Tree's claims, and lemmas about them. None of this is compiled.
part of tree

pub spec fn Tree.entries(self) -> [Entry<T, K, C.Summary>] {
  node = @root else return []
  node.left.entries() + [node.entry] + node.right.entries()
}

// The index in `entries` at which a search for a place ends.
pub spec fn Tree.position(self, place: Place<T, K>) -> Int {
  claim 0 <= result <= @entries().size

  node = @root else return 0
  if place.is_before(node.entry.place) { return node.left.position(place) }
  if place == node.entry.place { return node.left.entries().size }
  node.left.entries().size + 1 + node.right.position(place)
}

// Every node's count of rows is up to date, which is all that a lookup needs.
pub spec fn Tree.has_right_rows(self) -> Bool {
  claim if result { @rows() == @entries().sum(entry => entry.rows) }

  node = @root else return true
  node.left.has_right_rows()
    and node.right.has_right_rows()
    and node.rows == node.left.rows() + node.entry.rows + node.right.rows()
}

// Every node is balanced, and its totals are up to date.
pub spec fn Tree.is_sound(self, combiner: C) -> Bool {
  claim if result { @has_right_rows() }

  node = @root else return true
  node.left.is_sound(combiner)
    and node.right.is_sound(combiner)
    and -1 <= node.left.height() - node.right.height() <= 1
    and node.height == max(node.left.height(), node.right.height()) + 1
    and node.rows == node.left.rows() + node.entry.rows + node.right.rows()
    and identical(node.summary, summary_of(node.left, node.entry.summary, node.right, combiner))
}

// A count of rows is small enough to store in a Size. A collection's counts always are, as
// `counts_are_small` in proofs/groups.stet shows.
pub spec fn fits(rows: Int) -> Bool { rows <= Size.largest() }

// A search for a place ends at an entry that has it.
pub spec fn Tree.has_place(self, place: Place<T, K>) -> Bool {
  @entries().get(@position(place)) is some(entry) and entry.place == place
}

// The node's sides are sound, and it's at most one step out of balance.
spec fn Node.can_be_repaired(self, combiner: C) -> Bool {
  @left.is_sound(combiner)
    and @right.is_sound(combiner)
    and -2 <= @left.height() - @right.height() <= 2
    and fits(@left.rows() + @entry.rows + @right.rows())
}

// This tree is sound, and has a node's entries.
spec fn Tree.is_repair_of(self, node: Node<T, K, C>, combiner: C) -> Bool {
  tilt = node.left.height() - node.right.height()
  taller = max(node.left.height(), node.right.height())
  identical(@entries(), node.left.entries() + [node.entry] + node.right.entries())
    and @is_sound(combiner)
    and @rows() == node.left.rows() + node.entry.rows + node.right.rows()
    and (@height() == taller + 1 or (@height() == taller and not -1 <= tilt <= 1))
}

// The entries are in order, and no two have the same key.
pub spec fn Tree.is_sorted(self) -> Bool {
  opaque

  every j in 0..@entries().size {
    every i in 0..j {
      @entries()[i].place.is_before(@entries()[j].place)
        and @entries()[i].place.key != @entries()[j].place.key
    }
  }
}

pub spec fn Tree.is_valid(self, combiner: C) -> Bool { @is_sound(combiner) and @is_sorted() }

pub spec fn Tree.index_of(self, key: K) -> Int? {
  try @entries().find_where(entry => entry.place.key == key)
}

pub spec fn Tree.get(self, key: K) -> Entry<T, K, C.Summary>? {
  opaque

  @entries()[try @index_of(key)]
}

// This tree has `entry` for a key, and what `before` had for every other key.
pub spec fn Tree.is_update_of(
  self,
  before: Tree<T, K, C>,
  key: K,
  entry: Entry<T, K, C.Summary>?,
) -> Bool {
  identical(@get(key), entry) and @keeps_entries_of(before, except: key)
}

pub spec fn Tree.keeps_entries_of(self, before: Tree<T, K, C>, except: K) -> Bool {
  every key: K { key == except or identical(@get(key), before.get(key)) }
}

// The first row of the entry at an index.
pub spec fn Tree.start(self, index: Int) -> Int {
  require 0 <= index <= @entries().size

  @entries()[..index].sum(entry => entry.rows)
}

// The index in `entries` at which a search for a row ends.
pub spec fn Tree.index_at(self, row: Int) -> Int {
  claim 0 <= result <= @entries().size

  node = @root else return 0
  end = node.left.rows() + node.entry.rows
  if row < node.left.rows() { return node.left.index_at(row) }
  if row < end { return node.left.entries().size }
  node.left.entries().size + 1 + node.right.index_at(row - end)
}

// Each two levels at least double the rows, so the height is logarithmic.
pub spec fn Tree.is_shallow(self) -> Bool { (1 << (@height() / 2)) <= @rows() + 1 }

// The longest way down, which is counted here and not read from the nodes.
pub spec fn Tree.levels(self) -> Int {
  node = @root else return 0
  1 + max(node.left.levels(), node.right.levels())
}

// The height of a tree that splits its entries in half at each level.
spec fn levels_for(count: Int) -> Int {
  claim 0 <= result <= max(count, 0)

  if count <= 0 { 0 } else { 1 + levels_for(count / 2) }
}

proof fn levels_grow_slowly(count: Int) {
  require count >= 0
  claim levels_for(count) <= levels_for(count + 1) <= levels_for(count) + 1

  if count > 0 { levels_grow_slowly(count / 2) }
}

pub proof fn sound_tree_is_shallow<T: Ordered + Owned, K: Ordered + Copy + Owned, C: Combiner>(
  tree: Tree<T, K, C>,
  combiner: C,
) {
  require tree.is_sound(combiner)
  claim tree.is_shallow() and tree.levels() == tree.height()

  if tree.root is some(node) {
    sound_tree_is_shallow(node.left, combiner)
    sound_tree_is_shallow(node.right, combiner)
  }
}

// A search ends just after the entries that come before its place.
proof fn position_splits<T: Ordered + Owned, K: Ordered + Copy + Owned, C: Combiner>(
  tree: Tree<T, K, C>,
  place: Place<T, K>,
) {
  require tree.is_sorted()
  claim every i, entry in tree.entries() {
    entry.place.is_before(place) == (i < tree.position(place))
  }

  if tree.root is some(node) {
    position_splits(node.left, place)
    position_splits(node.right, place)
  }
}

// An entry is found by its key, and by its place.
pub proof fn entry_is_found<T: Ordered + Owned, K: Ordered + Copy + Owned, C: Combiner>(
  tree: Tree<T, K, C>,
  index: Int,
) {
  spec entry = tree.entries()[index]

  require tree.is_sorted(), 0 <= index < tree.entries().size

  claim tree.index_of(entry.place.key) == index
    and identical(tree.get(entry.place.key), some(entry))
  claim tree.position(entry.place) == index
}

pub proof fn key_is_found<T: Ordered + Owned, K: Ordered + Copy + Owned, C: Combiner>(
  tree: Tree<T, K, C>,
  key: K,
) {
  require tree.is_sorted()
  claim if tree.get(key) is some(entry) {
    tree.index_of(key) is some(index)
      and 0 <= index < tree.entries().size
      and identical(tree.entries()[index], entry)
      and tree.position(entry.place) == index
  } else {
    tree.index_of(key) is none
  }
}

// An equal place needn't be identical, since a rank may hold either of a float's two zeros.
pub proof fn place_is_found<T: Ordered + Owned, K: Ordered + Copy + Owned, C: Combiner>(
  tree: Tree<T, K, C>,
  place: Place<T, K>,
) {
  require tree.is_sorted(), tree.get(place.key) is some(entry) and entry.place == place
  claim tree.has_place(place) and tree.index_of(place.key) == tree.position(place)

  key_is_found(tree, place.key)
}

pub proof fn keys_are_listed<T: Ordered + Owned, K: Ordered + Copy + Owned, C: Combiner>(
  tree: Tree<T, K, C>,
) {
  require tree.is_sorted()
  claim every entry in tree.entries() { identical(tree.get(entry.place.key), some(entry)) }
  claim every key: K {
    (tree.get(key) is not none) == tree.entries().map(entry => entry.place.key).has(key)
  }
}

proof fn after_insert<T: Ordered + Owned, K: Ordered + Copy + Owned, C: Combiner>(
  before: Tree<T, K, C>,
  after: Tree<T, K, C>,
  entry: Entry<T, K, C.Summary>,
) {
  spec at = before.position(entry.place)

  require before.is_sorted(), before.get(entry.place.key) is none
  require identical(after.entries(), before.entries()[..at] + [entry] + before.entries()[at..])

  claim after.is_sorted() and after.is_update_of(before, entry.place.key, entry)

  position_splits(before, entry.place)
}

proof fn after_remove<T: Ordered + Owned, K: Ordered + Copy + Owned, C: Combiner>(
  before: Tree<T, K, C>,
  after: Tree<T, K, C>,
  at: Int,
) {
  require before.is_sorted(), 0 <= at < before.entries().size
  require identical(after.entries(), before.entries().without(at))
  claim after.is_sorted() and after.is_update_of(before, before.entries()[at].place.key, none)
}

// Leaving some entries out keeps the rest in order.
pub proof fn kept_entries_are_found<T: Ordered + Owned, K: Ordered + Copy + Owned, C: Combiner>(
  all: Tree<T, K, C>,
  kept: Tree<T, K, C>,
  keeps: fn(K) -> Bool,
) {
  require all.is_sorted()
  require identical(kept.entries(), all.entries().filter(entry => keeps(entry.place.key)))

  claim kept.is_sorted()
  claim every key: K {
    identical(kept.get(key), if keeps(key) { all.get(key) } else { none })
  }

  keys_are_listed(kept)
}

// A tree has no more rows than one that has each of its keys, with at least as many rows.
pub proof fn rows_are_within<T: Ordered + Owned, K: Ordered + Copy + Owned, C: Combiner>(
  some_of: Tree<T, K, C>,
  all: Tree<T, K, C>,
) {
  require some_of.is_sorted(), some_of.has_right_rows(), all.is_sorted(), all.has_right_rows()
  require every key: K {
    if some_of.get(key) is some(entry) { all.get(key) is some(whole) and entry.rows <= whole.rows }
  }

  claim some_of.rows() <= all.rows()

  keys_are_listed(some_of)
  prove every entry in some_of.entries() {
    any whole in all.entries() {
      whole.place.key == entry.place.key and entry.rows <= whole.rows
    }
  }

  lists.sum_is_within(
    some_of.entries().map(entry => (entry.place.key, Int(entry.rows))),
    all.entries().map(entry => (entry.place.key, Int(entry.rows))),
  )
}

// A tree with a row for each of some keys of a Map has as many rows as there are such keys.
pub proof fn rows_count_keys<T: Ordered + Owned, K: Key + Ordered + Copy + Owned, C: Combiner, V: Copy + Owned>(
  members: Tree<T, K, C>,
  map: Map<K, V>,
  is_listed: fn(V) -> Bool,
) {
  spec listed = map.entry_list().filter(entry => is_listed(entry.value)).map(entry => entry.key)
  spec keys = members.entries().map(entry => entry.place.key)

  require members.is_sorted(), members.has_right_rows()
  require every key: K {
    members.get(key)?.rows
      == if map.get(key) is some(value) and is_listed(value) { some(1) } else { none }
  }

  claim members.rows() == map.entry_list().count(entry => is_listed(entry.value))

  keys_are_listed(members)
  prove every entry in members.entries() { entry.rows == 1 }
  prove members.rows() == keys.size
  prove every key: K {
    listed.has(key) == (map.get(key) is some(value) and is_listed(value))
  }

  prove keys.all_distinct(key => key)
  prove listed.all_distinct(key => key)
  lists.same_keys_have_same_count(keys, listed)
}

pub spec fn is_associative<C: Combiner>(combiner: C) -> Bool {
  every a: C.Summary {
    every b: C.Summary {
      every c: C.Summary {
        identical(
          combiner.combine(combiner.combine(a, b), c),
          combiner.combine(a, combiner.combine(b, c)),
        )
      }
    }
  }
}

// Combines summaries one at a time, from first to last.
pub spec fn combined<C: Combiner>(summaries: [C.Summary], combiner: C) -> C.Summary? {
  claim (result is none) == summaries.is_empty()

  last = try summaries.last()
  earlier = combined(summaries[..summaries.size - 1], combiner) else return last
  combiner.combine(earlier, last)
}

proof fn runs_combine<C: Combiner>(first: [C.Summary], second: [C.Summary], combiner: C) {
  require is_associative(combiner)
  claim if combined(first, combiner) is some(a) and combined(second, combiner) is some(b) {
    identical(combined(first + second, combiner), some(combiner.combine(a, b)))
  }

  if second.size > 0 {
    rest = second[..second.size - 1]
    runs_combine(first, rest, combiner)
  }
}

// The tree's shape makes no difference to its summary.
pub proof fn summary_is_of_entries<T: Ordered + Owned, K: Ordered + Copy + Owned, C: Combiner>(
  tree: Tree<T, K, C>,
  combiner: C,
) {
  require is_associative(combiner), tree.is_sound(combiner)
  claim identical(tree.summary(), combined(tree.entries().map(entry => entry.summary), combiner))

  if tree.root is some(node) {
    left = node.left.entries().map(entry => entry.summary)
    right = node.right.entries().map(entry => entry.summary)
    prove identical(tree.entries().map(entry => entry.summary), left + [node.entry.summary] + right)
    summary_is_of_entries(node.left, combiner)
    summary_is_of_entries(node.right, combiner)

    // A node combines its left side with its own entry, and then that with its right side.
    runs_combine(left, [node.entry.summary], combiner)
    runs_combine(left + [node.entry.summary], right, combiner)
  }
}
