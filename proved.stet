// This file is only here for its proofs, and the package's users can't import it. Generic code is
// proved for the types that it's used with, so this uses all of it as an inbox.
import ./groups { Groups, Rank, Ranking, RowKey }

pub data Message { sent: Int, is_unread: Bool }
pub data Thread { newest: Int, has_unread: Bool }

pub type NewestFirst {}

pub NewestFirst is Ranking {
  fn summarize(self, message: Message) -> Thread {
    Thread { newest: message.sent, has_unread: message.is_unread }
  }

  fn combine(self, first: Thread, second: Thread) -> Thread {
    Thread {
      newest: max(first.newest, second.newest),
      has_unread: first.has_unread or second.has_unread,
    }
  }

  fn rank_group(self, thread: Thread) -> Rank<Int> { :descending(thread.newest) }
  fn rank_item(self, message: Message) -> Rank<Int> { :ascending(message.sent) }
}

pub data Refused {}

pub type Inbox = Groups<Int, Int, NewestFirst>

// Calling a method here has its claims proved for an Inbox, with any arguments.
pub fn use_every_method(key: Int, group: Int, message: Message) {
  var inbox = Inbox.new(NewestFirst {})
  inbox.put(key, group, message)
  _ = inbox.update(key, stored => {
    stored = message
    if message.is_unread { fail Refused {} }
  })

  _ = inbox.move(key, group)
  _ = inbox.set_expanded(group, false)
  _ = inbox.group_keys()
  _ = inbox.member_keys(group)
  _ = inbox.keys_between(0, inbox.row_count())
  _ = inbox.row_of(:item(key))
  _ = inbox.nearest_row(:item(key))
  _ = inbox.remove(key)
}

// Marking a message read keeps its rank, and is stored all the same.
pub fn mark_read(edit inbox: Inbox, key: Int) {
  claim if (old inbox).get(key) is some(before) {
    inbox.get(key) == Message { sent: before.sent, is_unread: false }
  }

  _ = inbox.update(key, message => message.is_unread = false)
}

// A visible key's row leads back to that key.
pub proof fn key_round_trips(inbox: Inbox, key: RowKey<Int, Int>) {
  claim if inbox.row_of(key) returns some(row) {
    if inbox.key_at(row) returns found { found == key }
  }
}

// Every row has a key, which leads back to that row, so nothing is shown twice.
pub proof fn row_round_trips(inbox: Inbox, row: Int) {
  require 0 <= row < inbox.row_count()
  claim if inbox.key_at(row) returns found {
    found is some(key) and if inbox.row_of(key) returns back { back == row }
  }
}

// A thread is only ever dated by a message that's still in it, and has none that's newer.
pub proof fn summary_is_of_newest_message(inbox: Inbox, group: Int) {
  require inbox.member_keys(group) returns _
  claim if inbox.summary(group) is some(thread) {
    (any key: Int { is_sent_at(inbox, group, key, thread.newest) }) and every key: Int {
      if inbox.group_of(key) == group and inbox.get(key) is some(message) {
        message.sent <= thread.newest
      }
    }
  }

  groups.summary_is_current(inbox, group)
  keys = inbox.member_keys(group)
  parts = inbox.summaries_of(keys)
  combined_is_newest(inbox, parts)
  prove every i, key in keys { is_sent_at(inbox, group, key, parts[i].newest) }
}

spec fn is_sent_at(inbox: Inbox, group: Int, key: Int, sent: Int) -> Bool {
  inbox.group_of(key) == group and inbox.get(key)?.sent == sent
}

proof fn combined_is_newest(inbox: Inbox, parts: [Thread]) {
  claim if inbox.combined(parts) is some(whole) {
    (every part in parts { part.newest <= whole.newest })
      and any part in parts { part.newest == whole.newest }
  }

  if parts.size > 0 { combined_is_newest(inbox, parts[..parts.size - 1]) }
}

// No thread is above one with a newer message, and ties go to the lower key. This doesn't use the
// package's own comparison, so it would show a mistake in that.
pub proof fn newest_thread_is_first(inbox: Inbox, i: Int, j: Int) {
  spec keys = inbox.group_keys()

  require 0 <= i < j < keys.size

  claim inbox.summary(keys[i]) is some(upper)
    and inbox.summary(keys[j]) is some(lower)
    and (upper.newest > lower.newest or (upper.newest == lower.newest and keys[i] < keys[j]))
}

pub proof fn oldest_message_is_first(inbox: Inbox, group: Int, i: Int, j: Int) {
  spec keys = inbox.member_keys(group)

  require 0 <= i < j < keys.size

  claim inbox.get(keys[i]) is some(upper)
    and inbox.get(keys[j]) is some(lower)
    and (upper.sent, keys[i]) < (lower.sent, keys[j])
}
