fn across(x: F64) -> Point { Point { x, y: 100.0 } }

fn pressed_at(x: F64) -> Hand {
  var hand = Hand()
  hand.move(:pointer(1), across(x), :flame)
  hand.press(:pointer(1))
  hand
}

test "a stroke that's over within one frame leaves no gaps" {
  var hand = pressed_at(100.0)
  hand.move(:pointer(1), across(124.0), :flame)
  hand.release(:pointer(1))
  hand.move(:pointer(1), across(200.0), :flame)
  expect hand.take_places(:flame) == [100.0, 106.0, 112.0, 118.0, 124.0].map(across)
  expect hand.take_places(:flame) == []
}

test "a tool that's held still goes on pouring, whatever a second finger does" {
  var hand = pressed_at(100.0)
  hand.move(:pointer(2), across(300.0), :flame)
  hand.press(:pointer(2))
  hand.release(:pointer(2))
  for _ in 0..2 { expect hand.take_places(:flame) == [across(100.0)] }
}

test "lace that's held still is laid only once" {
  var hand = pressed_at(100.0)
  expect hand.take_places(:lace) == [across(100.0)]
  expect hand.take_places(:lace) == []
}
