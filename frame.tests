test "a mirrored stretch starts at the image of its last position" {
  frame = Frame.new(Circle { period: 24 }).mirrored(0)
  expect frame.keys_of(Stretch { start: 22, width: 8 }) == Stretch { start: 19, width: 8 }
}

test "a stretch's slots are those of its keys, however the frame is turned" {
  circle = Circle { period: 4 }
  turned = Frame.new(circle).rotated(each(0..4))
  frame = if each(false, true) { turned.mirrored(0) } else { turned }
  keys = Stretch { start: each(0..4), width: each(1..=4) }
  slots = frame.slots_of(keys)
  expect frame.keys_of(slots) == keys
  for key in 0..4 {
    expect circle.is_inside(key, keys) == circle.is_inside(frame.slot_of(key), slots)
  }
}
