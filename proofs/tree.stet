// The terms of a Tree's claims, and lemmas about them. None of this is compiled.
part of tree

pub spec fn Tree.entries(self) -> [Entry<T, K, C.Summary>] {
  node = @root else return []
  node.left.entries() + [node.entry] + node.right.entries()
}

// The index in `entries` at which a search for a place ends.
pub spec fn Tree.position(self, place: Place<T, K>) -> Int {
  claim 0 <= result <= @entries().size

  node = @root else return 0
  if place.is_before(node.entry.place) { return node.left.position(place) }
  if place == node.entry.place { return node.left.entries().size }
  node.left.entries().size + 1 + node.right.position(place)
}

// Every node is balanced, and its totals are up to date.
pub spec fn Tree.is_sound(self, combiner: C) -> Bool {
  node = @root else return true
  node.left.is_sound(combiner)
    and node.right.is_sound(combiner)
    and -1 <= node.left.height() - node.right.height() <= 1
    and node.height == max(node.left.height(), node.right.height()) + 1
    and node.rows == node.left.rows() + node.entry.rows + node.right.rows()
    and identical(node.summary, summary_of(node.left, node.entry.summary, node.right, combiner))
}

// This tree has a node's entries, and is sound if the node was at most one step out of balance.
spec fn Tree.is_repair_of(self, node: Node<T, K, C>, combiner: C) -> Bool {
  tilt = node.left.height() - node.right.height()
  taller = max(node.left.height(), node.right.height())
  identical(@entries(), node.left.entries() + [node.entry] + node.right.entries())
    and if node.left.is_sound(combiner) and node.right.is_sound(combiner) and -2 <= tilt <= 2 {
      @is_sound(combiner)
        and (@height() == taller + 1 or (@height() == taller and not -1 <= tilt <= 1))
    }
}
