// Examples of filtering an inbox, whose threads go newest first and their messages oldest first.
import groups { FilterScope }

import ./messages { Inbox, Message, NewestFirst, is_sent_since, is_unread, mark, rows }
import ./refused { Refused }

fn filled(take empty: Inbox) -> Inbox {
  var inbox = empty
  inbox.put(1, "lunch", Message { sent: 10, is_unread: true })
  inbox.put(2, "rent", Message { sent: 20, is_unread: true })
  inbox.put(3, "lunch", Message { sent: 30 })
  inbox.put(4, "trip", Message { sent: 40 })
  inbox.put(5, "rent", Message { sent: 15 })
  inbox.put(6, "trip", Message { sent: 5 })
  inbox
}

fn sample() -> Inbox { filled(Inbox.new(NewestFirst {})) }

test "a collection starts with no filter" {
  inbox = sample()
  expect not inbox.has_filter() and rows(inbox) == "trip, 6, 4, lunch, 1, 3, rent, 5, 2"
  expect inbox.match_count() == 6 and inbox.shown_group_count() == 3
  expect inbox.match_count_in("lunch") == 2 and inbox.match_count_in("work") is none
  expect inbox.placing_summary("lunch")?.newest == 30 and inbox.placing_summary("work") is none
}

test "matching members are shown alone, and place their threads" {
  var inbox = sample()
  inbox.set_filter(is_unread, :matching_members)
  expect rows(inbox) == "rent, 2, lunch, 1"
  expect inbox.row_of(:item(3)) is none and inbox.nearest_row(:item(3)) == 2
  expect inbox.row_of(:item(4)) is none and inbox.nearest_row(:item(4)) is none
  expect inbox.row_of(:group("trip")) is none and inbox.nearest_row(:group("trip")) is none
  expect inbox.placing_summary("lunch")?.newest == 10 and inbox.summary("lunch")?.newest == 30
  expect inbox.placing_summary("trip") is none
  expect inbox.match_count() == 2 and inbox.shown_group_count() == 2
  expect inbox.match_count_in("lunch") == 1 and inbox.match_count_in("trip") == 0
  expect inbox.match_count_in("work") is none
  expect inbox.item_count() == 6 and inbox.group_count() == 3
  expect inbox.group_keys() == ["trip", "lunch", "rent"]
}

test "a whole thread comes and goes with its matching message" {
  var inbox = sample()
  inbox.set_filter(is_unread, :whole_groups)
  expect rows(inbox) == "lunch, 1, 3, rent, 5, 2"
  expect inbox.placing_summary("lunch")?.newest == 30 and inbox.match_count() == 2
  mark(edit inbox, 6, unread: true)
  mark(edit inbox, 1, unread: false)
  expect rows(inbox) == "trip, 6, 4, rent, 5, 2"
}

test "a hidden thread can be collapsed, and stays so" {
  var inbox = sample()
  inbox.set_filter(is_unread, :matching_members)
  expect inbox.set_expanded("trip", false)
  inbox.put(7, "trip", Message { sent: 12, is_unread: true })
  expect rows(inbox) == "rent, 2, trip, lunch, 1"
  expect inbox.match_count() == 3 and inbox.nearest_row(:item(7)) == 2
  _ = inbox.remove(7)
  inbox.clear_filter()
  expect rows(inbox) == "trip, lunch, 1, 3, rent, 5, 2"
}

test "a collapsed thread comes back collapsed, and a failed edit changes nothing" {
  var inbox = sample()
  expect inbox.set_expanded("rent", false)
  inbox.set_filter(is_unread, :matching_members)
  mark(edit inbox, 2, unread: false)
  expect rows(inbox) == "lunch, 1"

  expect inbox.update(1, message => {
    message.is_unread = false
    fail Refused {}
  }) fails Refused {}

  expect rows(inbox) == "lunch, 1"
  mark(edit inbox, 5, unread: true)
  expect rows(inbox) == "rent, lunch, 1" and inbox.is_expanded("rent") == false
  expect inbox.placing_summary("rent")?.newest == 15
}

test "ties and moves work under a filter" {
  var inbox = sample()
  inbox.set_filter(is_unread, :matching_members)
  expect inbox.update(1, message => message.sent = 20)
  expect rows(inbox) == "lunch, 1, rent, 2"
  expect inbox.move(2, "trip")
  expect rows(inbox) == "lunch, 1, trip, 2"
  inbox.clear_filter()
  expect rows(inbox) == "trip, 6, 2, 4, lunch, 1, 3, rent, 5"
}

test "a filter can carry a value, and be replaced by one that nothing matches" {
  var inbox = sample()
  inbox.set_filter(is_sent_since(_, 30), :matching_members)
  expect rows(inbox) == "trip, 4, lunch, 3"
  inbox.set_filter(is_sent_since(_, 41), :matching_members)
  expect inbox.row_count() == 0 and inbox.key_at(0) is none and inbox.has_filter()
  expect inbox.remove(4) == Message { sent: 40 }
  inbox.clear_filter()
  expect rows(inbox) == "lunch, 1, 3, rent, 5, 2, trip, 6" and not inbox.has_filter()
  expect inbox.match_count() == 5 and inbox.shown_group_count() == 3
}

test "a filter outlasts every item" {
  var inbox = sample()
  inbox.set_filter(is_unread, each(FilterScope.all))
  for key in 1..=6 { _ = inbox.remove(key) }
  inbox.put(1, "lunch", Message { sent: 10 })
  inbox.put(2, "rent", Message { sent: 20, is_unread: true })
  expect rows(inbox) == "rent, 2"
}

test "a message that doesn't match places its thread only if whole threads are shown" {
  var inbox = sample()
  inbox.set_filter(is_unread, :whole_groups)
  expect inbox.update(5, message => message.sent = 50)
  expect rows(inbox) == "rent, 2, 5, lunch, 1, 3" and inbox.placing_summary("rent")?.newest == 50
  inbox.set_filter(is_unread, :matching_members)
  expect rows(inbox) == "rent, 2, lunch, 1" and inbox.placing_summary("rent")?.newest == 20
}

test "a hidden thread that's emptied forgets that it was collapsed" {
  var inbox = sample()
  expect inbox.set_expanded("trip", false)
  inbox.set_filter(is_unread, :matching_members)
  expect inbox.move(4, "rent") and inbox.move(6, "rent")
  expect inbox.match_count_in("trip") is none
  expect inbox.move(4, "trip")
  expect inbox.match_count_in("trip") == 0
  inbox.clear_filter()
  expect rows(inbox) == "trip, 4, lunch, 1, 3, rent, 6, 5, 2"
}

test "one put can move a message and stop it from matching" {
  var inbox = sample()
  inbox.set_filter(is_unread, :matching_members)
  inbox.put(2, "trip", Message { sent: 60 })
  expect rows(inbox) == "lunch, 1" and inbox.nearest_row(:item(2)) is none
  expect inbox.match_count() == 1 and inbox.item_count() == 6 and inbox.shown_group_count() == 1
  expect inbox.group_keys() == ["trip", "lunch", "rent"]
}

test "a thread that's hidden by losing a message comes back without its lone header" {
  var inbox = filled(Inbox.new(NewestFirst {}, starts_expanded: false, drops_lone_headers: true))
  inbox.set_filter(is_sent_since(_, 30), :whole_groups)
  expect inbox.set_expanded("lunch", true)
  expect rows(inbox) == "trip, lunch, 1, 3"
  _ = inbox.remove(3)
  expect rows(inbox) == "trip"
  inbox.clear_filter()
  expect rows(inbox) == "trip, rent, 1"
  expect inbox.row_of(:group("lunch")) is none and inbox.nearest_row(:group("lunch")) == 2
}

test "a copy has its own items and its own filter" {
  var original = sample()
  original.set_filter(is_unread, :matching_members)
  var inbox = copy original
  _ = inbox.remove(2)
  expect inbox.set_expanded("lunch", false)
  expect rows(inbox) == "lunch"
  inbox.clear_filter()
  expect rows(inbox) == "trip, 6, 4, lunch, rent, 5"
  expect original.has_filter() and original.item_count() == 6
  expect rows(original) == "rent, 2, lunch, 1"
}
