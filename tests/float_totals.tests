// Totals of floats, made as README.md says to make them.
import groups { FilterScope, Groups, Rank, Ranking }

data Payment { day: Int, amount: F64 }

type HighestTotal {}

HighestTotal is Ranking {
  fn summarize(self, payment: Payment) -> List<F64> { [payment.amount] }
  fn combine(self, first: List<F64>, second: List<F64>) -> List<F64> { first + second }
  fn rank_group(self, amounts: List<F64>) -> Rank<F64> { :descending(amounts.sum()) }
  fn rank_item(self, payment: Payment) -> Rank<Int> { :ascending(payment.day) }
}

type Accounts = Groups<Int, Text, HighestTotal>

fn total(accounts: Accounts, name: Str) -> F64? { accounts.summary(name)?.sum() }

fn placing_total(accounts: Accounts, name: Str) -> F64? { accounts.placing_summary(name)?.sum() }

fn pay(edit accounts: Accounts, key: Int, name: Str, amount: F64) {
  accounts.put(key, name, Payment { day: key, amount })
}

fn is_over(payment: Payment, limit: F64) -> Bool { payment.amount > limit }

test "large amounts that cancel don't swallow a small one" {
  var accounts = Accounts.new(HighestTotal {})
  for at, amount in [0.0, 1e16, -1e16, 1.0] { pay(edit accounts, 1 + at, "a", amount) }
  pay(edit accounts, 5, "b", 0.5)
  expect total(accounts, "a") == 1.0 and accounts.group_keys() == ["a", "b"]

  _ = accounts.remove(4)
  expect total(accounts, "a") == 0.0 and accounts.group_keys() == ["b", "a"]
}

// Both accounts get the same amounts, but b gets them from last to first.
fn twins() -> Accounts {
  amounts = [0.1, 0.2, 0.3, 0.6]
  var accounts = Accounts.new(HighestTotal {})
  for at, amount in amounts { pay(edit accounts, 1 + at, "a", amount) }
  for at, amount in reverse amounts { pay(edit accounts, 11 + at, "b", amount) }
  accounts
}

test "groups with the same amounts tie, and a filter that matches them all doesn't swap them" {
  var accounts = twins()
  expect total(accounts, "a") == 1.2 and total(accounts, "b") == 1.2
  expect accounts.group_keys() == ["a", "b"]

  accounts.set_filter(is_over(_, 0.0), :matching_members)
  expect placing_total(accounts, "a") == 1.2 and placing_total(accounts, "b") == 1.2
  expect accounts.row_of(:group("a")) == 0 and accounts.row_of(:group("b")) == 5
}

test "a total that isn't a number goes last, and recovers once the member to blame is gone" {
  var accounts = twins()
  pay(edit accounts, 5, "a", F64.nan())
  expect accounts.group_keys() == ["b", "a"]

  _ = accounts.remove(5)
  expect total(accounts, "a") == 1.2 and total(accounts, "b") == 1.2
  expect accounts.group_keys() == ["a", "b"]
}

fn tenths(count: Int) -> Accounts {
  var accounts = Accounts.new(HighestTotal {})
  for key in 0..count { pay(edit accounts, key, "a", 0.1) }
  accounts
}

test "10,000 tenths total exactly 1,000" { expect total(tenths(10_000), "a") == 1000.0 }
