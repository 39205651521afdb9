// The one order that both groups and their members follow: by rank, and then by key.

// What something is sorted by, and in which direction. `last` is for what has nothing to be sorted
// by, such as a task with no due date. If cases are mixed, they come in the order that's here.
pub type Rank<T> = ascending(T) | descending(T) | last

// Where something belongs. No two things with different keys tie.
pub type Place<T: Ordered + Owned, K: Ordered + Owned> { rank: Rank<T>, pub readonly key: K }
  // Its rank holds no NaN. That says nothing of most types, but the proofs for floats need it.
  claim @rank == @rank

pub fn Place.new(take rank: Rank<T>, take key: K) -> Place<T, K> {
  // A rank that holds a NaN isn't equal to itself, so a search would never find it again.
  Place { rank: if rank == rank { rank } else { :last }, key }
}

pub fn Place.is_before(self, other: Place<T, K>) -> Bool {
  if @rank == other.rank { return @key < other.key }

  match (@rank, other.rank) {
    (:ascending(mine), :ascending(theirs)) => mine < theirs
    (:descending(mine), :descending(theirs)) => theirs < mine
    (:ascending(_), _) | (_, :last) => true
    (_, :ascending(_)) | (:last, _) => false
  }
}
