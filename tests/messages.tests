// An inbox for the examples, whose threads go newest first and their messages oldest first.
import groups { Groups, Rank, Ranking }

pub data Message { sent: Int, is_unread: Bool = false }
pub data Thread { newest: Int, unread: Int }

pub data NewestFirst {}

pub NewestFirst is Ranking {
  fn summarize(self, message: Message) -> Thread {
    Thread { newest: message.sent, unread: Int(message.is_unread) }
  }

  fn combine(self, first: Thread, second: Thread) -> Thread {
    Thread { newest: max(first.newest, second.newest), unread: first.unread + second.unread }
  }

  fn rank_group(self, thread: Thread) -> Rank<Int> { :descending(thread.newest) }
  fn rank_item(self, message: Message) -> Rank<Int> { :ascending(message.sent) }
}

pub type Inbox = Groups<Int, Text, NewestFirst>

pub fn is_unread(message: Message) -> Bool { message.is_unread }
pub fn is_sent_since(message: Message, start: Int) -> Bool { message.sent >= start }

pub fn mark(edit inbox: Inbox, key: Int, unread: Bool) {
  expect inbox.update(key, message => message.is_unread = unread)
}

// Writes a thread's name for a header, and a message's key for a message.
pub fn rows(inbox: Inbox) -> Text {
  inbox.keys_between(0, inbox.row_count())
    .map(key => match key {
      :group(thread) => "{thread}"
      :item(message) => "{message}"
    })
    .join(", ")
}
