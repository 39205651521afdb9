// Examples of dropping the header over a single message.
import groups { FilterScope }

import ./messages { Inbox, Message, NewestFirst, is_sent_since, is_unread, mark, rows }

fn filled(take empty: Inbox) -> Inbox {
  var inbox = empty
  inbox.put(1, "lunch", Message { sent: 10, is_unread: true })
  inbox.put(2, "rent", Message { sent: 20, is_unread: true })
  inbox.put(3, "lunch", Message { sent: 30 })
  inbox.put(4, "trip", Message { sent: 40 })
  inbox.put(5, "gym", Message { sent: 5, is_unread: true })
  inbox
}

fn sample() -> Inbox { filled(Inbox.new(NewestFirst {}, drops_lone_headers: true)) }

test "headers aren't dropped unless that's asked for" {
  inbox = filled(Inbox.new(NewestFirst {}))
  expect not inbox.drops_lone_headers() and rows(inbox) == "trip, 4, lunch, 1, 3, rent, 2, gym, 5"
}

test "a thread with one message takes just that message's row" {
  inbox = sample()
  expect inbox.drops_lone_headers() and rows(inbox) == "4, lunch, 1, 3, 2, 5"
  expect inbox.row_of(:item(2)) == 4 and inbox.key_at(6) is none
  expect inbox.row_of(:group("rent")) is none and inbox.nearest_row(:group("rent")) == 4
  expect inbox.shown_group_count() == 4 and inbox.placing_summary("trip")?.newest == 40
}

test "a header comes and goes with its thread's second message" {
  var inbox = sample()
  inbox.put(6, "rent", Message { sent: 50 })
  expect rows(inbox) == "rent, 2, 6, 4, lunch, 1, 3, 5"
  _ = inbox.remove(6)
  expect rows(inbox) == "4, lunch, 1, 3, 2, 5"
  _ = inbox.remove(3)
  expect rows(inbox) == "4, 2, 1, 5"
}

test "a move can drop one header and bring back another" {
  var inbox = sample()
  expect inbox.move(1, "trip")
  expect rows(inbox) == "trip, 1, 4, 3, 2, 5"
  expect inbox.move(5, "lunch")
  expect rows(inbox) == "trip, 1, 4, lunch, 5, 3, 2"
}

test "a thread with one matching member has no header" {
  var inbox = sample()
  inbox.set_filter(is_unread, :matching_members)
  expect rows(inbox) == "2, 1, 5" and inbox.shown_group_count() == 3
  expect inbox.row_of(:item(3)) is none and inbox.nearest_row(:item(3)) == 1
  expect inbox.row_of(:group("lunch")) is none and inbox.nearest_row(:group("lunch")) == 1
  expect inbox.nearest_row(:item(4)) is none and inbox.nearest_row(:group("trip")) is none
  mark(edit inbox, 3, unread: true)
  expect rows(inbox) == "lunch, 1, 3, 2, 5"
}

test "the members that count are those that the scope shows" {
  var inbox = sample()
  inbox.set_filter(is_unread, :whole_groups)
  expect rows(inbox) == "lunch, 1, 3, 2, 5"
  inbox.set_filter(is_sent_since(_, 30), :matching_members)
  expect rows(inbox) == "4, 3"
  inbox.clear_filter()
  expect rows(inbox) == "4, lunch, 1, 3, 2, 5"
}

test "a tie between threads with no headers goes by their keys, and not their messages'" {
  var inbox = sample()
  expect inbox.update(5, message => message.sent = 20)
  expect rows(inbox) == "4, lunch, 1, 3, 5, 2"
  expect inbox.keys_between(3, 9) == [:item(3), :item(5), :item(2)]
}

test "collapsing a thread with one message hides it behind its header" {
  var inbox = sample()
  expect inbox.set_expanded("rent", false)
  expect rows(inbox) == "4, lunch, 1, 3, rent, 5" and inbox.row_of(:group("rent")) == 4
  expect inbox.row_of(:item(2)) is none and inbox.nearest_row(:item(2)) == 4
  expect inbox.set_expanded("rent", true)
  expect rows(inbox) == "4, lunch, 1, 3, 2, 5"
}

test "a collapsed thread stays so when a filter or an edit leaves it one message" {
  var inbox = sample()
  expect inbox.set_expanded("lunch", false)
  inbox.set_filter(is_unread, :matching_members)
  expect rows(inbox) == "2, lunch, 5"
  _ = inbox.remove(3)
  inbox.set_filter(is_unread, each(FilterScope.all))
  expect rows(inbox) == "2, lunch, 5" and inbox.is_expanded("lunch") == false
}

test "threads that start collapsed have headers until they're expanded" {
  var inbox = filled(Inbox.new(NewestFirst {}, starts_expanded: false, drops_lone_headers: true))
  expect rows(inbox) == "trip, lunch, rent, gym"
  expect inbox.set_expanded("trip", true)
  expect rows(inbox) == "4, lunch, rent, gym"
}
