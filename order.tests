fn is_in_order(places: [Place<F64, Text>]) -> Bool {
  every i in 0..places.size {
    every j in 0..places.size { places[i].is_before(places[j]) == (i < j) }
  }
}

test "ties are broken by ascending key, whichever way the ranks go" {
  expect is_in_order([
    Place.new(:ascending(1.0), "y"),
    Place.new(:ascending(1.0), "z"),
    Place.new(:ascending(2.0), "x"),
    Place.new(:descending(2.0), "v"),
    Place.new(:descending(2.0), "w"),
    Place.new(:descending(1.0), "u"),
    Place.new(:last, "s"),
    Place.new(:last, "t"),
  ])
}

test "the two zeros tie, and a NaN goes last" {
  nan = 0.0 / 0.0
  expect is_in_order([
    Place.new(:ascending(0.0), "x"),
    Place.new(:ascending(-0.0), "y"),
    Place.new(:ascending(F64.infinity()), "w"),
    Place.new(:descending(nan), "a"),
    Place.new(:last, "b"),
    Place.new(:ascending(nan), "c"),
  ])
}

test "a NaN goes last from inside a tuple too" {
  with_nan = Place<(Int, F64), Int>.new(:ascending((1, 0.0 / 0.0)), 1)
  expect Place<(Int, F64), Int>.new(:ascending((2, 0.0)), 2).is_before(with_nan)
}
