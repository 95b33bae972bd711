fn track_of(positions: [Size]) -> Track {
  var track = Track()
  for position in positions { track.add(position) }
  track
}

test "ranks and positions lead to each other" {
  track = track_of([3, 4, 9])
  expect track.position_at(2) == 9 and track.count_before(9) == 2
  expect track.count_before(5) == 2 and track.count_before(10) == 3
  expect track.position_at(-1) is none and track.position_at(3) is none
}

test "forgetting a position leaves the other ranks alone" {
  var track = track_of([3, 4, 9])
  track.forget(2)
  expect track.position_at(0) == 3
  track.forget(3)
  expect track.position_at(0) is none and track.position_at(1) == 4
  expect track.count() == 3 and track.count_before(9) == 2
}

test "removing a position closes up the ranks" {
  var track = track_of([3, 4, 9])
  track.forget(3)
  track.remove(4)
  expect track.count() == 2 and track.position_at(1) == 9
}

test "inserting a position opens up the ranks" {
  var track = track_of([3, 4, 9])
  track.forget(3)
  track.insert(6)
  expect track.count() == 4 and track.kept() == [4, 6, 9] and track.position_at(3) == 9
}
