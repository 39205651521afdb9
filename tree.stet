// A sorted list of entries, each of which spans some rows and has a summary. It's an AVL tree whose
// nodes keep the totals of both, so an edit or a lookup by place or by row takes logarithmic time.
//
// The methods are `internal`, since a `proved require` on a `pub` one would have to be proved again
// by every program that adds this package, for its own types.
import ./order { Place }
import ./proofs/lists

part proofs/tree

// Makes one summary from those of two neighboring runs of entries.
pub trait Combiner {
  type Summary: Copy + Owned
  combine(self, first: Self.Summary, second: Self.Summary) -> Self.Summary uses nothing
}

type Span = Size where it >= 1

pub data Entry<T: Ordered + Owned, K: Ordered + Copy + Owned, S: Copy + Owned> {
  place: Place<T, K>,
  rows: Span,
  summary: S,
}

pub type Tree<T: Ordered + Owned, K: Ordered + Copy + Owned, C: Combiner> {
  root: Box<Node<T, K, C>>?,
}

type Node<T: Ordered + Owned, K: Ordered + Copy + Owned, C: Combiner> {
  left: Tree<T, K, C>,
  entry: Entry<T, K, C.Summary>,
  right: Tree<T, K, C>,
  // These cover the node's entry and all that's below it.
  height: Size,
  rows: Size,
  summary: C.Summary,
}
  // So a height can't overflow if the rows don't.
  claim @height <= @rows

internal fn Tree.new() -> Tree<T, K, C> {
  claim result.is_sorted() and every key: K { result.get(key) is none }

  Tree { root: none }
}

// Makes a tree of entries that are already in order. It works out each node's summary once, where
// inserting them one by one would work out the root's again for every entry.
internal fn Tree.of_sorted<T: Ordered + Copy + Owned, K, C>(
  entries: [Entry<T, K, C.Summary>],
  combiner: C,
) -> Tree<T, K, C> {
  proved require fits(entries.sum(entry => entry.rows))

  claim identical(result.entries(), entries) and result.is_sound(combiner)
  claim result.height() == levels_for(entries.size)
  claim terminates

  if entries.is_empty() { return Tree.new() }
  middle = entries.size / 2

  // allow(deep-input): each call gets at most half of the entries
  left = Tree.of_sorted(entries[..middle], combiner)
  right = Tree.of_sorted(entries[middle + 1..], combiner)
  proof levels_grow_slowly(entries.size - middle - 1)
  Tree.joined(left, entries[middle], right, combiner)
}

internal fn Tree.rows(self) -> Size { @root?.rows else 0 }

fn Tree.height(self) -> Size { @root?.height else 0 }

// Returns all the entries' summaries combined in order, or none if the tree is empty.
internal fn Tree.summary(self) -> read C.Summary? { (try @root).summary }

// Counts the rows of the entries that come before a place.
internal fn Tree.rows_before(self, place: Place<T, K>) -> Size {
  proved require @has_right_rows()
  claim result == @start(@position(place)) and result <= @rows()

  node = @root else return 0
  if place.is_before(node.entry.place) { return node.left.rows_before(place) }
  if place == node.entry.place { return node.left.rows() }
  node.left.rows() + node.entry.rows + node.right.rows_before(place)
}

// Returns the key of the entry that spans a row, and which of that entry's own rows it is.
internal fn Tree.key_at(self, row: Size) -> (read K, Size) {
  spec at = @index_at(row)

  proved require @has_right_rows() and row < @rows()

  claim at < @entries().size
    and result.0 == @entries()[at].place.key
    and result.1 < @entries()[at].rows
    and @start(at) + result.1 == row

  node = @root else panic("the row is in the tree")
  start = node.left.rows()
  end = start + node.entry.rows
  if row < start { return node.left.key_at(row) }
  if row >= end { return node.right.key_at(row - end) }
  (node.entry.place.key, row - start)
}

// Returns every key, in order.
internal fn Tree.keys(self) -> List<K> {
  claim result == @entries().map(entry => entry.place.key)

  var keys = List<K>()
  @push_keys(edit keys)
  keys
}

fn Tree.push_keys(self, edit keys: List<K>) {
  claim keys == old keys + @entries().map(entry => entry.place.key)

  node = @root else return
  node.left.push_keys(edit keys)
  keys.push(node.entry.place.key)
  node.right.push_keys(edit keys)
}

// Adds an entry at a place that has none.
internal fn Tree.insert(edit self, take entry: Entry<T, K, C.Summary>, combiner: C) {
  spec before = (old self).entries()
  spec at = (old self).position((old entry).place)

  proved require @is_sound(combiner) and fits(@rows() + entry.rows)

  claim @is_sound(combiner) and 0 <= @height() - (old self).height() <= 1
  claim @rows() == (old self).rows() + (old entry).rows

  claim if every other in before { other.place != (old entry).place } {
    identical(@entries(), before[..at] + [old entry] + before[at..])
  }

  claim if (old self).is_valid(combiner) and (old self).get((old entry).place.key) is none {
    @is_valid(combiner) and @is_update_of(old self, (old entry).place.key, old entry)
  } by {
    after_insert(old self, self, old entry)
  }

  edit node = @root else {
    self = Tree.joined(Tree.new(), entry, Tree.new(), combiner)
    return
  }

  if entry.place.is_before(node.entry.place) {
    node.left.insert(entry, combiner)
  } else {
    node.right.insert(entry, combiner)
  }

  @repair(combiner)
}

// Removes the entry at a place that has one.
internal fn Tree.remove(edit self, place: Place<T, K>, combiner: C) {
  spec before = (old self).entries()
  spec at = (old self).position(place)

  proved require @is_sound(combiner) and @has_place(place)

  claim @is_sound(combiner) and 0 <= (old self).height() - @height() <= 1
  claim at < before.size and before[at].place == place and identical(@entries(), before.without(at))
  claim @rows() == (old self).rows() - before[at].rows

  claim if (old self).is_valid(combiner) {
    @is_valid(combiner) and @is_update_of(old self, place.key, none)
  } by {
    after_remove(old self, self, at)
  }

  edit node = @root else panic("only an entry that's in the tree is removed")
  if place.is_before(node.entry.place) {
    node.left.remove(place, combiner)
  } else if place != node.entry.place {
    node.right.remove(place, combiner)
  } else if node.right.root is not none {
    node.entry = node.right.remove_first(combiner)
  } else {
    self = replace(edit node.left, Tree.new())
    return
  }

  @repair(combiner)
}

fn Tree.remove_first(edit self, combiner: C) -> Entry<T, K, C.Summary> {
  require @root is not none
  proved require @is_sound(combiner)

  claim identical([result] + @entries(), (old self).entries())
  claim @is_sound(combiner) and 0 <= (old self).height() - @height() <= 1
  claim @rows() == (old self).rows() - result.rows

  edit node = @root else never
  if node.left.root is none {
    Node { entry, right, .. } = take @take_root()
    self = right
    return entry
  }

  first = node.left.remove_first(combiner)
  @repair(combiner)
  first
}

inline fn Tree.take_root(edit self) -> Node<T, K, C> {
  require @root is not none

  root = @root.take() else never
  take root.value
}

// Restores the root's balance and totals, after one of its sides has gained or lost an entry.
fn Tree.repair(edit self, combiner: C) {
  require @root is not none
  proved require @root is some(root) and root.value.can_be_repaired(combiner)
  claim (old @root) is some(damaged) and @is_repair_of(damaged.value, combiner)

  edit node = @root else never
  if node.left.height() > node.right.height() + 1 {
    self = @take_root().rotated_right(combiner)
  } else if node.right.height() > node.left.height() + 1 {
    self = @take_root().rotated_left(combiner)
  } else {
    node.height = max(node.left.height(), node.right.height()) + 1
    node.rows = node.left.rows() + node.entry.rows + node.right.rows()
    node.summary = summary_of(node.left, node.entry.summary, node.right, combiner)
  }
}

fn Node.rotated_right(take self, combiner: C) -> Tree<T, K, C> {
  require @left.height() > @right.height() + 1
  proved require @can_be_repaired(combiner)
  claim result.is_repair_of(old self, combiner)

  var node = self
  var low = node.left.take_root()
  if low.left.height() >= low.right.height() {
    right = Tree.joined(low.right, node.entry, node.right, combiner)
    return Tree.joined(low.left, low.entry, right, combiner)
  }

  middle = low.right.take_root()
  left = Tree.joined(low.left, low.entry, middle.left, combiner)
  right = Tree.joined(middle.right, node.entry, node.right, combiner)
  Tree.joined(left, middle.entry, right, combiner)
}

fn Node.rotated_left(take self, combiner: C) -> Tree<T, K, C> {
  require @right.height() > @left.height() + 1
  proved require @can_be_repaired(combiner)
  claim result.is_repair_of(old self, combiner)

  var node = self
  var high = node.right.take_root()
  if high.right.height() >= high.left.height() {
    left = Tree.joined(node.left, node.entry, high.left, combiner)
    return Tree.joined(left, high.entry, high.right, combiner)
  }

  middle = high.left.take_root()
  left = Tree.joined(node.left, node.entry, middle.left, combiner)
  right = Tree.joined(middle.right, high.entry, high.right, combiner)
  Tree.joined(left, middle.entry, right, combiner)
}

fn Tree.joined(
  take left: Tree<T, K, C>,
  take entry: Entry<T, K, C.Summary>,
  take right: Tree<T, K, C>,
  combiner: C,
) -> Tree<T, K, C> {
  proved require fits(left.rows() + entry.rows + right.rows())

  height = max(left.height(), right.height()) + 1
  rows = left.rows() + entry.rows + right.rows()
  summary = summary_of(left, entry.summary, right, combiner)
  Tree { root: Box.of(Node { left, entry, right, height, rows, summary }) }
}

fn summary_of<T: Ordered + Owned, K: Ordered + Copy + Owned, C: Combiner>(
  left: Tree<T, K, C>,
  middle: C.Summary,
  right: Tree<T, K, C>,
  combiner: C,
) -> C.Summary {
  match (left.summary(), right.summary()) {
    (none, none) => middle
    (some(first), none) => combiner.combine(first, middle)
    (none, some(last)) => combiner.combine(middle, last)
    (some(first), some(last)) => combiner.combine(combiner.combine(first, middle), last)
  }
}
