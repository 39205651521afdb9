// Joining texts shows any summary that's dropped, repeated or combined out of order.
type Joiner {}

Joiner is Combiner {
  fn combine(self, first: Text, second: Text) -> Text { first + second }
}

type Numbers = Tree<Int, Int, Joiner>
type Small = Int where 0 <= it < 24

fn entry_for(n: Int) -> Entry<Int, Int, Text> {
  Entry { place: Place.new(:last, n), rows: 1 + n % 3, summary: "{n} " }
}

// Measures the height, and checks each node's balance on the way.
fn checked_height(tree: Numbers) -> Int {
  node = tree.root else return 0
  left = checked_height(node.left)
  right = checked_height(node.right)
  expect (left - right).abs() <= 1 and node.height == max(left, right) + 1
  node.height
}

fn check_rows(tree: Numbers, model: [Int]) {
  var row = 0
  for n in model {
    expect tree.rows_before(entry_for(n).place) == row
    for own_row in 0..entry_for(n).rows {
      (key, offset) = tree.key_at(row)
      expect key == n and offset == own_row
      row += 1
    }
  }
}

fn check_tree(tree: Numbers, model: [Int]) {
  _ = checked_height(tree)
  expect tree.keys() == model
  expect tree.rows() == model.sum(key => entry_for(key).rows)
  expect (tree.summary() else "") == model.map(key => entry_for(key).summary).join("")
  check_rows(tree, model)
}

// Adds each number that isn't in the tree, and removes each that is.
fn check_toggling(numbers: [Int]) {
  var tree = Numbers.new(), model = List<Int>()
  for n in numbers {
    if model.has(n) {
      tree.remove(entry_for(n).place, Joiner {})
      model.retain(other => other != n)
    } else {
      tree.insert(entry_for(n), Joiner {})
      model.push(n)
      model.sort()
    }

    check_tree(tree, model)
  }
}

test "it agrees with a sorted list" (numbers: List<Small>) {
  check_toggling(numbers.map(n => Int(n)))
}

test "it stays balanced when it's filled and emptied in order, in reverse or scattered" {
  fill = each(1, 100, 37)
  drain = each(1, 100, 59)
  check_toggling(
    List.filled_by(101, i => i * fill % 101) + List.filled_by(101, i => i * drain % 101)
  )
}

test "a sorted list of any size makes a balanced tree" {
  numbers = List.filled_by(each(0..70), n => n)
  check_tree(Numbers.of_sorted(numbers.map(entry_for), Joiner {}), numbers)
}
