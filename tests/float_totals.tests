// Totals of floats, made as README.md says to make them. test/readme.sh checks that `HighestTotal`
// is the one in README.md, and test/float_totals.py calls `tenths` and `total_of`.
import big { Integer }
import math { ExactSum }
import random

import groups { FilterScope, Groups, Rank, Ranking }

data Payment { day: Int, amount: F64 }

type HighestTotal {}

HighestTotal is Ranking {
  fn summarize(self, payment: Payment) -> ExactSum {
    var total = ExactSum.new()
    total.add(payment.amount)
    total
  }

  fn combine(self, first: ExactSum, second: ExactSum) -> ExactSum {
    var total = first
    total.merge(second)
    total
  }

  // The total is only rounded when it's read.
  fn rank_group(self, total: ExactSum) -> Rank<F64> { :descending(total.value()) }
  fn rank_item(self, payment: Payment) -> Rank<Int> { :ascending(payment.day) }
}

type Accounts = Groups<Int, Text, HighestTotal>

fn total_of(accounts: Accounts, name: Str) -> F64? { accounts.summary(name)?.value() }

fn placing_total(accounts: Accounts, name: Str) -> F64? { accounts.placing_summary(name)?.value() }

fn pay(edit accounts: Accounts, key: Int, name: Str, amount: F64) {
  accounts.put(key, name, Payment { day: key, amount })
}

fn is_over(payment: Payment, limit: F64) -> Bool { payment.amount > limit }

test "large amounts that cancel don't swallow a small one" {
  var accounts = Accounts.new(HighestTotal {})
  for at, amount in [0.0, 1e16, -1e16, 1.0] { pay(edit accounts, 1 + at, "a", amount) }
  pay(edit accounts, 5, "b", 0.5)
  expect total_of(accounts, "a") == 1.0 and accounts.group_keys() == ["a", "b"]

  _ = accounts.remove(4)
  expect total_of(accounts, "a") == 0.0 and accounts.group_keys() == ["b", "a"]
}

// Both accounts get the same amounts, but b gets them from last to first.
fn twins() -> Accounts {
  amounts = [0.1, 0.2, 0.3, 0.6]
  var accounts = Accounts.new(HighestTotal {})
  for at, amount in amounts { pay(edit accounts, 1 + at, "a", amount) }
  for at, amount in reverse amounts { pay(edit accounts, 11 + at, "b", amount) }
  accounts
}

test "groups with the same amounts tie, and a filter that matches them all doesn't swap them" {
  var accounts = twins()
  expect total_of(accounts, "a") == 1.2 and total_of(accounts, "b") == 1.2
  expect accounts.group_keys() == ["a", "b"]

  accounts.set_filter(is_over(_, 0.0), :matching_members)
  expect placing_total(accounts, "a") == 1.2 and placing_total(accounts, "b") == 1.2
  expect accounts.row_of(:group("a")) == 0 and accounts.row_of(:group("b")) == 5
}

test "a total that isn't a number goes last, and recovers once the member to blame is gone" {
  var accounts = twins()
  pay(edit accounts, 5, "a", F64.nan())
  expect accounts.group_keys() == ["b", "a"]

  _ = accounts.remove(5)
  expect total_of(accounts, "a") == 1.2 and total_of(accounts, "b") == 1.2
  expect accounts.group_keys() == ["a", "b"]
}

test "totals that round to the same float tie, until the difference is large enough to show" {
  var accounts = Accounts.new(HighestTotal {})
  pay(edit accounts, 1, "a", 1e16)
  pay(edit accounts, 2, "b", 1e16)
  pay(edit accounts, 3, "b", 1.0)
  expect total_of(accounts, "a") == 1e16 and total_of(accounts, "b") == 1e16
  expect accounts.group_keys() == ["a", "b"]

  pay(edit accounts, 4, "b", 1.0)
  expect total_of(accounts, "b") == 10_000_000_000_000_002.0 and accounts.group_keys() == ["b", "a"]
}

test "a total that's too large for a float sorts as infinity, and can come back" {
  var accounts = Accounts.new(HighestTotal {})
  pay(edit accounts, 1, "a", F64.max_value())
  pay(edit accounts, 2, "a", F64.max_value())
  pay(edit accounts, 3, "b", F64.infinity())
  expect total_of(accounts, "a") == F64.infinity() and total_of(accounts, "b") == F64.infinity()
  expect accounts.group_keys() == ["a", "b"]

  pay(edit accounts, 4, "a", -F64.max_value())
  expect total_of(accounts, "a") == F64.max_value() and accounts.group_keys() == ["b", "a"]

  pay(edit accounts, 5, "b", -F64.infinity())
  expect total_of(accounts, "b")?.is_nan() == true and accounts.group_keys() == ["a", "b"]
}

fn tenths(count: Int) -> Accounts {
  var accounts = Accounts.new(HighestTotal {})
  for key in 0..count { pay(edit accounts, key, "a", 0.1) }
  accounts
}

test "10,000 tenths total exactly 1,000" { expect total_of(tenths(10_000), "a") == 1000.0 }

// Every finite float is a whole number of 2^-1074ths, so this adds them with no rounding.
fn total_from_scratch(amounts: [F64]) -> F64 {
  unbounded = amounts.filter(amount => not amount.is_finite())
  if not unbounded.is_empty() { return unbounded.sum() }

  var sum = Integer.from_int(0)
  for amount in amounts {
    (fraction, exponent) = amount.frexp()
    digits = Integer.from_float(fraction.ldexp(53)) else panic("the amount is finite")
    sum = sum.add(digits.shl(exponent + 1074).shr(53))
  }

  sum.divide_to_float(Integer.from_int(1).shl(1074)) else (F64(sum.sign()) * F64.infinity())
}

// Between them, these cancel, swallow each other, round to even, overflow and aren't numbers.
const awkward: List<F64> = [
  0.0,
  0.1,
  0.2,
  0.3,
  0.6,
  1.0,
  3.0,
  1e16,
  1e100,
  5e-324,
  F64.epsilon() / 2.0,
  F64.max_value(),
  F64.infinity(),
  F64.nan(),
]

type Key = Int where 0 <= it < 16
type Name = a | b | c

type Step =
  | put(Key, Name, F64)
  | remove(Key)
  | move(Key, Name)
  | filter(F64, FilterScope)
  | clear_filter

data Model { payments: Map<Int, (Text, F64)> = Map(), filter: (F64, FilterScope)? = none }

fn Model.amounts(self, name: Str) -> List<F64> {
  @payments.values().filter(payment => payment.0 == name).map(payment => payment.1)
}

fn Model.placing_amounts(self, name: Str) -> List<F64> {
  (limit, scope) = @filter else return @amounts(name)
  matching = @amounts(name).filter(amount => amount > limit)
  if scope == :whole_groups and not matching.is_empty() { @amounts(name) } else { matching }
}

// Checks the totals and the order of the groups that have some amounts.
fn check_order(order: [Text], reported: fn(Str) -> F64?, amounts_of: fn(Str) -> List<F64>) {
  names = Name.all.map(name => "{name}").filter(name => not amounts_of(name).is_empty())
  for name in names {
    exact = total_from_scratch(amounts_of(name))
    expect reported(name) is some(found) and (found == exact or (found.is_nan() and exact.is_nan()))
  }

  expect order == names.sorted_by(name => {
    exact = total_from_scratch(amounts_of(name))
    if exact.is_nan() { (1, 0.0, name) } else { (0, -exact, name) }
  })
}

fn check_steps(steps: [Step]) {
  var accounts = Accounts.new(HighestTotal {}), model = Model {}
  for step in steps {
    match step {
      :put(key, name, amount) => {
        pay(edit accounts, key, name.name, amount)
        model.payments[key] = (name.name, amount)
      }
      :remove(key) => _ = (accounts.remove(key), model.payments.swap_remove(key))
      :move(key, name) => if accounts.move(key, name.name) { model.payments[key].0 = name.name }
      :filter(limit, scope) => {
        accounts.set_filter(is_over(_, limit), scope)
        model.filter = (limit, scope)
      }
      :clear_filter => {
        accounts.clear_filter()
        model.filter = none
      }
    }

    headers = accounts.keys_between(0, accounts.row_count())
      .filter_map(row => if row is :group(name) { some(name) } else { none })
    check_order(
      accounts.group_keys(),
      name => total_of(accounts, name),
      name => model.amounts(name),
    )
    check_order(headers, name => placing_total(accounts, name), name => model.placing_amounts(name))
  }
}

test "the order is that of exact totals from scratch, whatever the edits" (steps: List<Step>) {
  check_steps(steps)
}

test "it still is after a long run of awkward amounts" (seed: u32) {
  var rng = random.new(seed)

  // Some runs leave out the last few, which would hide the rest.
  usable = awkward.size - rng.below(5)
  check_steps(List.filled_by(100, _ => {
    key = rng.below(16)
    name = Name.all[rng.below(3)]
    amount = awkward[rng.below(usable)] * [1.0, -1.0][rng.below(2)]
    match rng.below(10) {
      0 => Step.remove(key)
      1 => :move(key, name)
      2 => :filter(amount, FilterScope.all[rng.below(2)])
      3 => :clear_filter
      else => :put(key, name, amount)
    }
  }))
}
