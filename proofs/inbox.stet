// An inbox: Int keys, the newest thread first, and each thread's oldest message first.
part of proved

pub data Message { sent: Int, is_unread: Bool }
pub data Thread { newest: Int, has_unread: Bool }

pub type NewestFirst {}

pub NewestFirst is Ranking {
  fn summarize(self, message: Message) -> Thread {
    Thread { newest: message.sent, has_unread: message.is_unread }
  }

  fn combine(self, first: Thread, second: Thread) -> Thread {
    Thread {
      newest: max(first.newest, second.newest),
      has_unread: first.has_unread or second.has_unread,
    }
  }

  fn rank_group(self, thread: Thread) -> Rank<Int> { :descending(thread.newest) }
  fn rank_item(self, message: Message) -> Rank<Int> { :ascending(message.sent) }
}

pub type Inbox = Groups<Int, Int, NewestFirst>

// Nothing calls this. It makes the proofs cover every filter, as `is_one_of` in proved.stet
// explains.
pub fn store_any_message_test(chosen: Set<Message>) -> fn(Message) -> Bool { is_one_of(_, chosen) }

// Every call returns, whatever is in the inbox.
pub fn call_inbox(edit inbox: Inbox, call: Call<Int, Int, NewestFirst>) fails Refused {
  claim never panics except ["deep recursion"]
  claim terminates

  make_call(edit inbox, call)
}

// Marking a message read keeps its rank, and is stored all the same.
pub fn mark_read(edit inbox: Inbox, key: Int) {
  claim if (old inbox).get(key) is some(before) {
    inbox.get(key) == Message { sent: before.sent, is_unread: false }
  }

  _ = inbox.update(key, message => message.is_unread = false)
}

pub proof fn inbox_rows_round_trip(inbox: Inbox, key: RowKey<Int, Int>, row: Int) {
  claim key_round_trips(inbox, key) and row_round_trips(inbox, row)
}

// A thread is only ever dated by a message that's still in it, and has none that's newer.
pub proof fn summary_is_of_newest_message(inbox: Inbox, group: Int) {
  require inbox.member_keys(group) returns _
  claim if inbox.summary(group) is some(thread) {
    (any key: Int { is_sent_at(inbox, group, key, thread.newest) }) and every key: Int {
      if inbox.group_of(key) == group and inbox.get(key) is some(message) {
        message.sent <= thread.newest
      }
    }
  }

  groups.summary_is_current(inbox, group)
  keys = inbox.member_keys(group)
  parts = inbox.summaries_of(keys)
  combined_is_newest(inbox, parts)
  prove every i, key in keys { is_sent_at(inbox, group, key, parts[i].newest) }
}

spec fn is_sent_at(inbox: Inbox, group: Int, key: Int, sent: Int) -> Bool {
  inbox.group_of(key) == group and inbox.get(key)?.sent == sent
}

proof fn combined_is_newest(inbox: Inbox, parts: [Thread]) {
  claim if inbox.combined(parts) is some(whole) {
    (every part in parts { part.newest <= whole.newest })
      and any part in parts { part.newest == whole.newest }
  }

  if parts.size > 0 { combined_is_newest(inbox, parts[..parts.size - 1]) }
}

// No thread is above one with a newer message, and ties go to the lower key. This doesn't use the
// package's own comparison, so it would show a mistake in that.
pub proof fn newest_thread_is_first(inbox: Inbox, i: Int, j: Int) {
  spec keys = inbox.group_keys()

  require 0 <= i < j < keys.size

  claim inbox.summary(keys[i]) is some(upper)
    and inbox.summary(keys[j]) is some(lower)
    and (upper.newest > lower.newest or (upper.newest == lower.newest and keys[i] < keys[j]))
}

pub proof fn oldest_message_is_first(inbox: Inbox, group: Int, i: Int, j: Int) {
  spec keys = inbox.member_keys(group)

  require 0 <= i < j < keys.size

  claim inbox.get(keys[i]) is some(upper)
    and inbox.get(keys[j]) is some(lower)
    and (upper.sent, keys[i]) < (lower.sent, keys[j])
}

pub fn inbox_filter_loses_nothing(
  inbox: Inbox,
  call: Call<Int, Int, NewestFirst>,
) -> ProofOnly<Bool> {
  claim result

  filter_leaves_no_trace(inbox, call)
}

pub proof fn inbox_rows_follow_filter(inbox: Inbox, group: Int) {
  claim inbox.shows_groups_in_order() and inbox.shows_members_in_order(group)

  groups.shown_groups_are_in_order(inbox)
  groups.shown_keys_are_in_order(inbox, group)
}

// A shown thread is placed by a message that it shows, or would if it were expanded, and none of
// those is newer.
pub proof fn thread_is_placed_by_newest_kept(inbox: Inbox, group: Int) {
  claim if inbox.placing_summary(group) is some(thread) {
    (any key: Int {
      inbox.is_kept(key) and is_sent_at(inbox, group, key, thread.newest)
    })
      and every key: Int {
        if inbox.is_kept(key) and inbox.group_of(key) == group and inbox.get(key) is some(message) {
          message.sent <= thread.newest
        }
      }
  }

  groups.placing_summary_is_current(inbox, group)
  groups.shown_keys_are_in_order(inbox, group)
  keys = inbox.shown_keys(group)
  parts = inbox.summaries_of(keys)
  combined_is_newest(inbox, parts)
  prove every i, key in keys {
    inbox.is_kept(key) and is_sent_at(inbox, group, key, parts[i].newest)
  }
}

fn is_unread(message: Message) -> Bool { message.is_unread }

// "Unread only" never hides an unread message in an expanded thread, and never shows a thread
// that's all read. This doesn't use the package's own terms for what a filter keeps.
pub fn show_unread(edit inbox: Inbox, scope: FilterScope, key: Int, thread: Int) {
  claim if inbox.get(key) is some(message)
      and inbox.group_of(key) == thread
      and inbox.is_expanded(thread) == true
      and inbox.row_of(:item(key)) returns row {
    if message.is_unread { row is not none } else if scope == :matching_members { row is none }
  }

  claim if inbox.row_of(:group(thread)) returns some(_) {
    any other: Int {
      inbox.group_of(other) == thread and inbox.get(other)?.is_unread == true
    }
  }

  inbox.set_filter(is_unread, scope)
  proof match_is_unread(inbox, thread)
}

proof fn match_is_unread(inbox: Inbox, thread: Int) {
  claim if inbox.has_match(thread) {
    any key: Int {
      inbox.group_of(key) == thread and inbox.get(key) is some(message) and inbox.matches(message)
    }
  }
}

pub proof fn inbox_drops_just_lone_headers(inbox: Inbox, group: Int, key: Int) {
  claim has_company(inbox, group, key) and member_stands_in(inbox, group, key)

  only_lone_headers_are_dropped(inbox, group, key)
}
