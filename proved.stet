// This file is only here for its proofs, and the package's users can't import it. Generic code is
// proved for the types that it's used with, so this uses all of it as an inbox.
import ./groups { Groups, Rank, Ranking, RowKey }

pub data Message { sent: Int, is_unread: Bool }
pub data Thread { newest: Int, has_unread: Bool }

pub type NewestFirst {}

pub NewestFirst is Ranking {
  fn summarize(self, message: Message) -> Thread {
    Thread { newest: message.sent, has_unread: message.is_unread }
  }

  fn combine(self, first: Thread, second: Thread) -> Thread {
    Thread {
      newest: max(first.newest, second.newest),
      has_unread: first.has_unread or second.has_unread,
    }
  }

  fn rank_group(self, thread: Thread) -> Rank<Int> { :descending(thread.newest) }
  fn rank_item(self, message: Message) -> Rank<Int> { :ascending(message.sent) }
}

pub data Refused {}

pub type Inbox = Groups<Int, Int, NewestFirst>

// Any call of any method, with any arguments.
pub type Call<K: Owned, G: Owned, R: Ranking> =
  | new(R, Bool)
  | put(K, G, R.Item)
  | update(K, R.Item, Refused?)
  | move(K, G)
  | remove(K)
  | set_expanded(G, Bool)
  | count
  | describe_item(K)
  | describe_group(G)
  | group_keys
  | member_keys(G)
  | key_at(Int)
  | keys_between(Int, Int)
  | row_of(RowKey<K, G>)
  | nearest_row(RowKey<K, G>)

// Calling a method here has its claims proved for the types that this is used with.
fn make_call<K: Key + Ordered + Copy + Owned, G: Key + Ordered + Copy + Owned, R: Ranking>(
  edit all: Groups<K, G, R>,
  call: Call<K, G, R>,
) fails Refused {
  match call {
    :new(ranking, starts_expanded) => all = Groups.new(ranking, starts_expanded)
    :put(key, group, item) => all.put(key, group, item)
    :update(key, item, refusal) => _ = all.update(key, stored => {
      stored = item
      if refusal is some(reason) { fail reason }
    })
    :move(key, group) => _ = all.move(key, group)
    :remove(key) => _ = all.remove(key)
    :set_expanded(group, is_expanded) => _ = all.set_expanded(group, is_expanded)
    :count => _ = (all.item_count(), all.group_count(), all.row_count())
    :describe_item(key) => _ = (all.get(key), all.group_of(key))
    :describe_group(group) => _ = (all.summary(group), all.is_expanded(group))
    :group_keys => _ = all.group_keys()
    :member_keys(group) => _ = all.member_keys(group)
    :key_at(row) => _ = all.key_at(row)
    :keys_between(start, end) => _ = all.keys_between(start, end)
    :row_of(key) => _ = all.row_of(key)
    :nearest_row(key) => _ = all.nearest_row(key)
  }
}

// Every call returns, whatever is in the inbox.
pub fn call_inbox(edit inbox: Inbox, call: Call<Int, Int, NewestFirst>) fails Refused {
  claim never panics except ["deep recursion"]
  claim terminates

  make_call(edit inbox, call)
}

// Marking a message read keeps its rank, and is stored all the same.
pub fn mark_read(edit inbox: Inbox, key: Int) {
  claim if (old inbox).get(key) is some(before) {
    inbox.get(key) == Message { sent: before.sent, is_unread: false }
  }

  _ = inbox.update(key, message => message.is_unread = false)
}

// A visible key's row leads back to that key.
pub proof fn key_round_trips(inbox: Inbox, key: RowKey<Int, Int>) {
  claim if inbox.row_of(key) returns some(row) {
    if inbox.key_at(row) returns found { found == key }
  }
}

// Every row has a key, which leads back to that row, so nothing is shown twice.
pub proof fn row_round_trips(inbox: Inbox, row: Int) {
  require 0 <= row < inbox.row_count()
  claim if inbox.key_at(row) returns found {
    found is some(key) and if inbox.row_of(key) returns back { back == row }
  }
}

// A thread is only ever dated by a message that's still in it, and has none that's newer.
pub proof fn summary_is_of_newest_message(inbox: Inbox, group: Int) {
  require inbox.member_keys(group) returns _
  claim if inbox.summary(group) is some(thread) {
    (any key: Int { is_sent_at(inbox, group, key, thread.newest) }) and every key: Int {
      if inbox.group_of(key) == group and inbox.get(key) is some(message) {
        message.sent <= thread.newest
      }
    }
  }

  groups.summary_is_current(inbox, group)
  keys = inbox.member_keys(group)
  parts = inbox.summaries_of(keys)
  combined_is_newest(inbox, parts)
  prove every i, key in keys { is_sent_at(inbox, group, key, parts[i].newest) }
}

spec fn is_sent_at(inbox: Inbox, group: Int, key: Int, sent: Int) -> Bool {
  inbox.group_of(key) == group and inbox.get(key)?.sent == sent
}

proof fn combined_is_newest(inbox: Inbox, parts: [Thread]) {
  claim if inbox.combined(parts) is some(whole) {
    (every part in parts { part.newest <= whole.newest })
      and any part in parts { part.newest == whole.newest }
  }

  if parts.size > 0 { combined_is_newest(inbox, parts[..parts.size - 1]) }
}

// No thread is above one with a newer message, and ties go to the lower key. This doesn't use the
// package's own comparison, so it would show a mistake in that.
pub proof fn newest_thread_is_first(inbox: Inbox, i: Int, j: Int) {
  spec keys = inbox.group_keys()

  require 0 <= i < j < keys.size

  claim inbox.summary(keys[i]) is some(upper)
    and inbox.summary(keys[j]) is some(lower)
    and (upper.newest > lower.newest or (upper.newest == lower.newest and keys[i] < keys[j]))
}

pub proof fn oldest_message_is_first(inbox: Inbox, group: Int, i: Int, j: Int) {
  spec keys = inbox.member_keys(group)

  require 0 <= i < j < keys.size

  claim inbox.get(keys[i]) is some(upper)
    and inbox.get(keys[j]) is some(lower)
    and (upper.sent, keys[i]) < (lower.sent, keys[j])
}
