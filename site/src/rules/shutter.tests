test "the shutter is open for as long as it's held" {
  var shutter = Shutter()
  expect shutter.open_for() is none
  shutter.press(:key("KeyS"), 1000.0)
  expect shutter.open_for() == 1
  shutter.release(:key("KeyS"), 1250.0)
  expect shutter.open_for() is none
  shutter.press(:key("KeyS"), 2000.0)
  expect shutter.open_for() == 2
}

test "a tap locks it open, and the next one closes it" {
  var shutter = Shutter()
  shutter.press(:pointer(1), 1000.0)
  shutter.release(:pointer(1), 1249.0)
  expect shutter.is_locked() and shutter.open_for() == 1
  shutter.press(:pointer(1), 5000.0)
  shutter.release(:pointer(1), 5050.0)
  expect not shutter.is_open()
}

test "a second hand neither restarts the exposure nor ends it" {
  var shutter = Shutter()
  shutter.press(:key("KeyS"), 0.0)
  shutter.press(:pointer(1), 1000.0)
  shutter.release(:pointer(1), 2000.0)
  expect shutter.open_for() == 1 and not shutter.is_locked()
}

test "a touch ends a locked exposure as it lifts, and not if it's interrupted" {
  var shutter = Shutter()
  shutter.toggle()
  shutter.press(:touch(1), 1000.0)
  shutter.interrupt(:touch(1))
  shutter.press(:touch(2), 2000.0)
  expect shutter.is_locked() and shutter.open_for() == 1
  shutter.release(:touch(2), 2050.0)
  expect not shutter.is_open()
}
