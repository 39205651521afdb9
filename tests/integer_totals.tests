// Nothing overflows if a group's positive amounts fit when they're added up, and so do its negative
// ones, both before an edit and after it.
import random

import groups { FilterScope, Groups, Rank, Ranking }

data Payment { day: Int, amount: i32 }

type HighestIntegerTotal {}

HighestIntegerTotal is Ranking {
  fn summarize(self, payment: Payment) -> i32 { payment.amount }
  fn combine(self, first: i32, second: i32) -> i32 { first + second }
  fn rank_group(self, total: i32) -> Rank<i32> { :descending(total) }
  fn rank_item(self, payment: Payment) -> Rank<Int> { :ascending(payment.day) }
}

type Accounts = Groups<Int, Int, HighestIntegerTotal>

type Query = positive | negative | even_day

fn is_match(payment: Payment, query: Query) -> Bool {
  match query {
    :positive => payment.amount > 0
    :negative => payment.amount < 0
    :even_day => payment.day % 2 == 0
  }
}

test "a group may fill its sum in both directions" {
  var accounts = Accounts.new(HighestIntegerTotal {})
  amounts: [i32; 4] = [2_000_000_000, -2_000_000_000, 147_483_647, -147_483_648]
  for at, amount in amounts { accounts.put(1 + at, 0, Payment { day: at, amount }) }
  expect accounts.summary(0) == -1

  accounts.set_filter(is_match(_, :positive), :matching_members)
  expect accounts.placing_summary(0) == 2_147_483_647

  accounts.set_filter(is_match(_, :negative), :matching_members)
  expect accounts.placing_summary(0) == -2_147_483_648

  expect accounts.update(2, payment => payment.amount = -1_900_000_000)
  accounts.clear_filter()
  expect accounts.summary(0) == 99_999_999
}

// Each key's group and payment.
type Model = Map<Int, (Int, Payment)>

fn payments_in(model: Model, group: Int) -> List<Payment> {
  model.values().filter(held => held.0 == group).map(held => held.1)
}

// Returns the lowest and the highest amounts that the rule lets a group gain.
fn room_in(model: Model, group: Int) -> (Int, Int) {
  amounts = payments_in(model, group).map(payment => Int(payment.amount))
  lowest = Int(i32.min_value()) - amounts.filter(amount => amount < 0).sum()
  highest = Int(i32.max_value()) - amounts.filter(amount => amount > 0).sum()
  (lowest, highest)
}

fn total_of(payments: [Payment]) -> i32? {
  if payments.is_empty() { none } else { i32(payments.sum(payment => Int(payment.amount))) }
}

// A new amount often takes all the room that's left, so counting any member twice would overflow,
// and so would counting an amount beside the one that it replaces.
test "no edit or filter overflows, however full the groups are" (seed: u32, scope: FilterScope) {
  var accounts = Accounts.new(HighestIntegerTotal {}), model = Model(), rng = random.new(seed)
  var query: Query? = none
  for _ in 0..200 {
    key = rng.below(24)
    group = rng.below(2)
    held = model.swap_remove(key)
    (lowest, highest) = room_in(model, group)
    amount = i32([lowest, highest][rng.below(2)] / [1, 2, 9][rng.below(3)])
    payment = Payment { day: rng.below(24), amount }
    match (rng.below(4), held) {
      (0, _) => _ = accounts.remove(key)
      (1, some((_, moved))) if lowest <= moved.amount <= highest => {
        expect accounts.move(key, group)
        model[key] = (group, moved)
      }
      (2, some((current, _))) if current == group => {
        expect accounts.update(key, draft => draft = payment)
        model[key] = (group, payment)
      }
      else => {
        accounts.put(key, group, payment)
        model[key] = (group, payment)
      }
    }

    if rng.below(10) == 0 {
      query = Query.all.get(rng.below(4))
      if query is some(chosen) {
        accounts.set_filter(is_match(_, chosen), scope)
      } else {
        accounts.clear_filter()
      }
    }

    for checked in 0..2 {
      all = payments_in(model, checked)
      matching = all.filter(one => if query is some(chosen) { is_match(one, chosen) } else { true })
      placing = if scope == :whole_groups and not matching.is_empty() { all } else { matching }
      expect accounts.summary(checked) == total_of(all)
      expect accounts.placing_summary(checked) == total_of(placing)
    }
  }
}
