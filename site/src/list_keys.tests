fn is_stepping_after(presses: [KeyEvent]) -> Bool {
  var keys = ListKeys()
  for key in presses {
    keys.release()
    keys.press(key)
  }

  keys.is_stepping
}

test "arrows, letters and the keys that jump step through a closed list, until they're let go" {
  var keys = ListKeys()
  keys.press(KeyEvent { key: each("ArrowDown", "ArrowLeft", "Home", "End", "PageUp", "s", "2") })
  expect keys.is_stepping
  keys.release()
  expect not keys.is_stepping
}

test "a key that opens a list doesn't step through it" {
  expect not is_stepping_after([KeyEvent { key: each("Enter", " ", "F4") }])
  expect not is_stepping_after([KeyEvent { key: "ArrowDown", alt: true }])
}

test "a space steps through a list only within a second of a letter" {
  letter = KeyEvent { key: "s", time_stamp: 5000.0 }
  expect is_stepping_after([letter, KeyEvent { key: " ", time_stamp: 5999.0 }])
  expect not is_stepping_after([letter, KeyEvent { key: " ", time_stamp: 6000.0 }])
}
