// Examples of each rule, on an inbox.
import ./messages { Inbox, Message, NewestFirst, Thread }
import ./refused { Refused }

fn sample() -> Inbox {
  var inbox = Inbox.new(NewestFirst {})
  inbox.put(1, "lunch", Message { sent: 10, is_unread: true })
  inbox.put(2, "rent", Message { sent: 20 })
  inbox.put(3, "lunch", Message { sent: 30, is_unread: true })
  inbox
}

test "a new message lifts its thread to the top" {
  var inbox = sample()
  expect inbox.group_keys() == ["lunch", "rent"]
  expect inbox.summary("lunch") == Thread { newest: 30, unread: 2 }
  inbox.put(4, "rent", Message { sent: 40 })
  expect inbox.group_keys() == ["rent", "lunch"] and inbox.member_keys("rent") == [2, 4]
}

test "removing the newest message drops its thread" {
  var inbox = sample()
  expect inbox.remove(3) == Message { sent: 30, is_unread: true }
  expect inbox.group_keys() == ["rent", "lunch"]
  expect inbox.summary("lunch") == Thread { newest: 10, unread: 1 }
}

test "a thread disappears with its last message" {
  var inbox = sample()
  _ = inbox.remove(2)
  expect inbox.group_keys() == ["lunch"] and inbox.group_count() == 1
  expect inbox.summary("rent") is none and inbox.member_keys("rent").is_empty()
  expect inbox.remove(2) is none
}

test "a key is only ever in one thread" {
  var inbox = sample()
  inbox.put(2, "lunch", Message { sent: 5 })
  expect inbox.group_keys() == ["lunch"] and inbox.member_keys("lunch") == [2, 1, 3]
  expect inbox.item_count() == 3
}

test "ties are broken by key, and not by which came first" {
  sent = each(Int.min_value(), 0, Int.max_value())
  var inbox = Inbox.new(NewestFirst {})
  for (key, thread) in [(3, "b"), (4, "c"), (1, "b"), (5, ""), (2, "b")] {
    inbox.put(key, thread, Message { sent })
  }

  expect inbox.group_keys() == ["", "b", "c"] and inbox.member_keys("b") == [1, 2, 3]
}

test "editing a message refreshes its thread's summary and place" {
  var inbox = sample()
  expect inbox.update(1, message => message.is_unread = false)
  expect inbox.summary("lunch") == Thread { newest: 30, unread: 1 }
  expect inbox.update(3, message => message.sent = 5)
  expect inbox.group_keys() == ["rent", "lunch"] and inbox.member_keys("lunch") == [3, 1]
}

test "an edit that fails halfway changes nothing" {
  var inbox = sample()
  expect inbox.update(3, message => {
    message.sent = 0
    fail Refused {}
  }) fails Refused {}

  expect inbox.get(3)?.sent == 30 and inbox.group_keys() == ["lunch", "rent"]
}

test "moving a message repositions both threads" {
  var inbox = sample()
  expect inbox.move(3, "trip")
  expect inbox.group_keys() == ["trip", "rent", "lunch"]
  expect not inbox.move(9, "nowhere") and inbox.group_count() == 3
}

test "each thread has a row for its header, and then one for each message" {
  inbox = sample()
  expect inbox.keys_between(0, 5) == [:group("lunch"), :item(1), :item(3), :group("rent"), :item(2)]
  expect inbox.row_of(:group("rent")) == 3 and inbox.row_of(:item(2)) == 4
  expect inbox.row_of(:group("trip")) is none and inbox.row_of(:item(9)) is none
}

test "there's nothing at a row that's out of range" {
  inbox = sample()
  expect inbox.key_at(each(Int.min_value(), -1, 5, Int.max_value())) is none
  expect inbox.keys_between(Int.min_value(), 1) == [:group("lunch")]
  expect inbox.keys_between(4, Int.max_value()) == [:item(2)]
  expect inbox.keys_between(3, 1).is_empty()
}

test "collapsing a thread hides its messages behind its header" {
  var inbox = sample()
  expect inbox.set_expanded("lunch", false)
  expect inbox.keys_between(0, 9) == [:group("lunch"), :group("rent"), :item(2)]
  expect inbox.row_of(:item(3)) is none and inbox.nearest_row(:item(3)) == 0
  expect inbox.nearest_row(:item(2)) == 2 and inbox.nearest_row(:item(9)) is none
}

test "a thread stays collapsed when its only message is edited, replaced or moved onto it" {
  var inbox = sample()
  expect inbox.set_expanded("rent", false)
  expect inbox.update(2, message => message.sent = 50)
  inbox.put(2, "rent", Message { sent: 60 })
  expect inbox.move(2, "rent")
  expect inbox.is_expanded("rent") == false
}

test "a thread that disappears forgets that it was collapsed" {
  var inbox = sample()
  expect inbox.set_expanded("rent", false)
  _ = inbox.remove(2)
  expect inbox.is_expanded("rent") is none and not inbox.set_expanded("rent", false)
  inbox.put(2, "rent", Message { sent: 20 })
  expect inbox.is_expanded("rent") == true
}
