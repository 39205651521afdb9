// This file is only here for its proofs, and the package's users can't import it. Generic code is
// proved for the types that it's used with, so this uses all of it as an inbox.
import ./groups { Groups, Rank, Ranking, RowKey }

pub data Message { sent: Int, is_unread: Bool }
pub data Thread { newest: Int, has_unread: Bool }

pub type NewestFirst {}

pub NewestFirst is Ranking {
  fn summarize(self, message: Message) -> Thread {
    Thread { newest: message.sent, has_unread: message.is_unread }
  }

  fn combine(self, first: Thread, second: Thread) -> Thread {
    Thread {
      newest: max(first.newest, second.newest),
      has_unread: first.has_unread or second.has_unread,
    }
  }

  fn rank_group(self, thread: Thread) -> Rank<Int> { :descending(thread.newest) }
  fn rank_item(self, message: Message) -> Rank<Int> { :ascending(message.sent) }
}

pub type Inbox = Groups<Int, Int, NewestFirst>

pub fn put(edit inbox: Inbox, key: Int, group: Int, message: Message) {
  inbox.put(key, group, message)
}

// A visible key's row leads back to that key.
pub proof fn key_round_trips(inbox: Inbox, key: RowKey<Int, Int>) {
  claim if inbox.row_of(key) returns some(row) {
    if inbox.key_at(row) returns found { found == key }
  }
}

// Every row has a key, which leads back to that row, so nothing is shown twice.
pub proof fn row_round_trips(inbox: Inbox, row: Int) {
  require 0 <= row < inbox.row_count()
  claim if inbox.key_at(row) returns found {
    found is some(key) and if inbox.row_of(key) returns back { back == row }
  }
}
