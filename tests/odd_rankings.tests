// Rankings that are awkward on purpose, and aren't ones to copy: ranks that can't be compared, a
// `combine` that isn't associative, and a summary that depends on the members' order. None may lose
// an item or leave a row behind.
import groups { FilterScope, Groups, Rank, Ranking }

// Adding floats with `+` isn't associative, and may give a NaN. tests/float_totals.tests has the
// way to total them that README.md shows.
type HighestPlainSum {}

HighestPlainSum is Ranking {
  fn summarize(self, amount: F64) -> F64 { amount }
  fn combine(self, first: F64, second: F64) -> F64 { first + second }
  fn rank_group(self, total: F64) -> Rank<F64> { :descending(total) }
  fn rank_item(self, amount: F64) -> Rank<F64> { :ascending(amount) }
}

type Totals = Groups<Int, Int, HighestPlainSum>

test "a group whose rank is NaN goes last, until the cause is removed" {
  var totals = Totals.new(HighestPlainSum {})
  totals.put(1, 10, 5.0)
  totals.put(2, 20, -1.0)
  totals.put(0, 10, 0.0 / 0.0)
  expect totals.group_keys() == [20, 10] and totals.member_keys(10) == [1, 0]
  _ = totals.remove(0)
  expect totals.group_keys() == [10, 20] and totals.summary(10) == 5.0
}

const awkward: [F64; 8] = [
  0.0,
  -0.0,
  0.1,
  1e308,
  -1e308,
  F64.infinity(),
  -F64.infinity(),
  F64.nan(),
]

type AmountIndex = Int where 0 <= it < 8

// With so few keys and groups, generated steps often name the same ones.
type ItemKey = Int where 0 <= it < 12
type FloatGroup = Int where 0 <= it < 3

// A put, which may come after a filter with a new limit.
data FloatStep { key: ItemKey, group: FloatGroup, amount: AmountIndex, new_limit: AmountIndex? }

// A NaN matches every limit.
fn is_not_below(amount: F64, limit: F64) -> Bool { not (amount < limit) }

// With no scope, this never sets a filter.
fn check_rows_and_keys(steps: [FloatStep], scope: FilterScope?) {
  var totals = Totals.new(HighestPlainSum {})
  for step in steps {
    if scope is some(chosen) and step.new_limit is some(limit) {
      totals.set_filter(is_not_below(_, awkward[limit]), chosen)
    }

    totals.put(step.key, step.group, awkward[step.amount])
    expect totals.has_filter() or totals.row_count() == totals.item_count() + totals.group_count()
    for row, shown in totals.keys_between(0, totals.row_count()) {
      expect totals.row_of(shown) == row
      if shown is :group(header) { expect (totals.match_count_in(header) else 0) > 0 }
    }
  }

  for key in 0..12 { _ = totals.remove(key) }
  expect totals.row_count() == 0 and totals.group_count() == 0 and totals.match_count() == 0
}

test "rows and keys agree, whatever the floats are" (steps: List<FloatStep>) {
  check_rows_and_keys(steps, none)
}

test "rows and keys agree under a filter, whatever the floats are" (
  scope: FilterScope,
  steps: List<FloatStep>,
) {
  check_rows_and_keys(steps, scope)
}

test "equal groups may not tie on a sum of floats, but do follow the sums that they report" {
  var totals = Totals.new(HighestPlainSum {}), amounts: List<F64> = [0.1, 0.2, 0.3, 0.6]
  for key, amount in amounts { totals.put(key, 10, amount) }

  // The second group gets the same amounts, in each of their 24 orders.
  for key in 4..8 { totals.put(key, 20, amounts.remove(each(0..amounts.size))) }

  first = totals.summary(10) else panic("the group has members")
  second = totals.summary(20) else panic("the group has members")
  expect (first - second).abs() <= F64.epsilon()
  expect totals.group_keys() == if second > first { [20, 10] } else { [10, 20] }
}

data Payment { day: Int, amount: F64 }

// A sum of floats depends on the order of its terms, so this shows whether a summary lists the
// members in their own order or in the order that they were put. It's too slow and inexact for a
// real total.
type HighestSumInOrder {}

HighestSumInOrder is Ranking {
  fn summarize(self, payment: Payment) -> List<F64> { [payment.amount] }
  fn combine(self, first: List<F64>, second: List<F64>) -> List<F64> { first + second }
  fn rank_group(self, amounts: List<F64>) -> Rank<F64> { :descending(amounts.sum()) }
  fn rank_item(self, payment: Payment) -> Rank<Int> { :ascending(payment.day) }
}

test "a summary follows the members' order, whichever order they were put in" {
  var ledger = Groups<Int, Int, HighestSumInOrder>.new(HighestSumInOrder {})
  ledger.put(8, 10, Payment { day: 0, amount: 0.75 })
  ledger.put(9, 30, Payment { day: 0, amount: 1.0 })

  // These add up to 1 from first to last, but to 0 if the last two are added first.
  amounts = [0.0, 1e16, -1e16, 1.0]
  var days: List<Int> = [0, 1, 2, 3]
  while not days.is_empty() {
    day = days.remove(each(0..days.size))
    ledger.put(day, 20, Payment { day, amount: amounts[day] })
  }

  expect ledger.group_keys() == [20, 30, 10]
}

// This `combine` is as far from associative as can be, since it shows how its runs were split.
type Bracketed {}

Bracketed is Ranking {
  fn summarize(self, amount: Int) -> Text { "{amount};" }
  fn combine(self, first: Text, second: Text) -> Text { "({first}{second})" }
  fn rank_group(self, summary: Text) -> Rank<Text> { :ascending(summary) }
  fn rank_item(self, amount: Int) -> Rank<Int> { :ascending(amount) }
}

type Brackets = Groups<Int, Int, Bracketed>

// A step puts an item, or else removes it. Before that it may set a filter, and expand or collapse
// a group.
data Step { key: ItemKey, put: Put?, search: Search?, expansion: Expansion? }
data Put { group: u8, amount: u8 }
data Search { divisor: Divisor, scope: FilterScope }
data Expansion { group: u8, is_expanded: Bool }

type Divisor = Int where 1 <= it <= 4

fn is_multiple(amount: Int, divisor: Int) -> Bool { amount % divisor == 0 }

// Returns the amount that was removed, if any. Fewer groups make for deeper trees, and more groups
// for more lone members.
fn take_step(edit all: Brackets, step: Step, group_count: Int) -> Int? {
  if step.search is some(Search { divisor, scope }) {
    all.set_filter(is_multiple(_, divisor), scope)
  }

  if step.expansion is some(Expansion { group, is_expanded }) {
    _ = all.set_expanded(group % group_count, is_expanded)
  }

  put = step.put else return all.remove(step.key)
  all.put(step.key, put.group % group_count, put.amount)
  none
}

fn Step.unfiltered(self) -> Step { Step { ..self, search: none } }

test "a summary has each current member once and in order, even if combine isn't associative" (
  steps: List<Step>,
) {
  var all = Brackets.new(Bracketed {}), model = Map<Int, Put>()
  for step in steps {
    _ = take_step(edit all, step.unfiltered(), group_count: 2)
    if step.put is some(put) { model[step.key] = put } else { _ = model.swap_remove(step.key) }

    for group in 0..2 {
      amounts = model.values().filter(put => put.group % 2 == group).map(put => put.amount).sorted()
      summary = all.summary(group) else ""
      expect summary.replace("(", "").replace(")", "") == amounts.map(n => "{n};").join("")
    }
  }
}

test "a filter leaves no trace, even on a summary that depends on the order of past edits" (
  steps: List<Step>,
) {
  var plain = Brackets.new(Bracketed {}), filtered = copy plain
  for step in steps {
    removed = take_step(edit plain, step.unfiltered(), group_count: 2)
    expect take_step(edit filtered, step, group_count: 2) == removed
  }

  filtered.clear_filter()
  expect filtered.keys_between(0, 99) == plain.keys_between(0, 99)
  for group in 0..2 {
    expect filtered.summary(group) == plain.summary(group)
    expect filtered.member_keys(group) == plain.member_keys(group)
  }
}

test "dropping headers changes nothing else, even if a summary depends on the order of past edits" (
  steps: List<Step>,
) {
  var plain = Brackets.new(Bracketed {})
  var dropping = Brackets.new(Bracketed {}, drops_lone_headers: true)
  for step in steps {
    _ = take_step(edit plain, step, group_count: 4)
    _ = take_step(edit dropping, step, group_count: 4)

    rows = plain.keys_between(0, 99)
    expect dropping.keys_between(0, 99) == rows.filter(row => {
      :group(group) = row else return true
      rows.count(other => other is :item(item) and plain.group_of(item) == group) != 1
    })

    expect dropping.group_keys() == plain.group_keys()
    expect dropping.shown_group_count() == plain.shown_group_count()
    for group in 0..4 {
      expect dropping.summary(group) == plain.summary(group)
      expect dropping.placing_summary(group) == plain.placing_summary(group)
    }
  }
}
