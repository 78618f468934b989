test "ending one session leaves the others open" {
  var sessions = Sessions("monday")
  first = sessions.begin()
  second = sessions.begin()
  sessions.end(first)
  expect sessions.has_ended(first) and not sessions.has_ended(second)
}

test "a session from before a restart has ended, though its number is in use again" {
  var earlier = Sessions("monday"), later = Sessions("tuesday")
  id = earlier.begin()
  expect later.begin().number == id.number
  expect later.has_ended(id)
}

test "a snapshot doesn't take a newer session for one that has ended" {
  var sessions = Sessions("monday")
  snapshot = sessions.snapshot()
  expect not snapshot.has_ended(sessions.begin())
}

test "ending a session from before a restart leaves the one with its number open" {
  var earlier = Sessions("monday"), later = Sessions("tuesday")
  id = later.begin()
  later.end(earlier.begin())
  expect not later.has_ended(id)
}
