import test_tabs { css, role, wait }
import ./watcher {
  album_caption, curtain_count, draw_level, has_hem_at, is_shutter_open, is_stirred, latest_caption,
  open_night, start_sweep, sweep,
}

with test_tabs

test "holding S exposes, through key repeats and a flick of the wind" {
  tab = open_night()
  draw_level(tab, 280.0)
  tab.press("w")
  tab.key_down("s")
  wait(300ms)
  tab.key_repeat("s")
  sweep(tab, [(250.0, 280.0), (400.0, 280.0)])
  wait(500ms)
  tab.key_up("s")
  expect latest_caption(tab) == ["1.0 s · 10 frames"]
  expect is_stirred(tab, 280.0)
}

test "letting go of S closes the shutter even if a dialog has opened" {
  tab = open_night()
  tab.key_down("s")
  wait(400ms)
  tab.press("a")
  tab.key_up("s")
  wait(300ms)
  expect album_caption(tab) == ["0.4 s · 4 frames"]
}

test "Escape drops a stroke, and a change of tool doesn't" {
  tab = open_night()
  start_sweep(tab, [(150.0, 280.0), (650.0, 280.0)])
  tab.press("escape")
  tab.pointer_up()
  expect curtain_count(tab) == 0
  start_sweep(tab, [(150.0, 280.0), (650.0, 280.0)])
  tab.press("e")
  tab.pointer_up()
  expect curtain_count(tab) == 1 and tab.attribute("Erase", "aria-pressed") == "true"
}

test "the keyboard alone can fill the sky, clear it, undo and redo" {
  tab = open_night()
  tab.press("g")
  expect tab.is_visible("The wind needs a curtain to stir. Draw one first.")
  for (key, count) in [("n", 2), ("c", 0), ("ctrl+z", 2), ("ctrl+shift+z", 0)] {
    tab.press(key)
    expect curtain_count(tab) == count
  }

  tab.press("?")
  expect tab.has_text(role(:dialog, "Guide"), "Send a gust somewhere")
  expect tab.has_text(role(:dialog, "Guide"), "the arrow keys move it")
}

test "G sends a gust" {
  tab = open_night()
  draw_level(tab, 280.0)
  expect has_hem_at(tab, 400.0, 280.0)
  tab.press("g")
  wait(1500ms)
  expect is_stirred(tab, 280.0)
}

test "each press of G stirs just one of two curtains" {
  set_time_limit(120s)
  tab = open_night()
  levels = [120.0, 320.0]
  for y in levels { draw_level(tab, y) }
  var stirred = List<F64>()

  // G picks at random, so this goes on until each has had a turn.
  while not levels.all(y => stirred.has(y)) {
    expect stirred.size < 20
    tab.press("g")
    wait(1500ms)
    hit = levels.filter(y => is_stirred(tab, y))
    expect hit.size == 1
    stirred += hit

    // A hidden tab paints nothing, so the wait for calm is quick.
    tab.hide()
    wait(7s)
    tab.show()
  }
}

test "Enter or Space holds the focused shutter, and their repeats take no extra photos" {
  tab = open_night()
  key = each("enter", "space")
  tab.focus("Shutter")
  tab.key_down(key)
  for _ in 0..3 {
    wait(200ms)
    tab.key_repeat(key)
  }

  tab.key_up(key)
  expect latest_caption(tab) == ["0.6 s · 6 frames"]
  expect tab.texts("Album") == ["1"] and not is_shutter_open(tab)
}

test "letting go of Enter or Space closes the shutter, though the focus has moved off it" {
  tab = open_night()
  key = each("enter", "space")
  tab.focus("Shutter")
  tab.key_down(key)
  wait(400ms)
  draw_level(tab, 280.0)
  expect not tab.is_focused("Shutter")
  tab.key_up(key)
  expect latest_caption(tab) == ["0.6 s · 6 frames"]
}

test "only the key that's holding the shutter lets go of it" {
  tab = open_night()
  tab.key_down("s")
  wait(400ms)
  tab.press_in("Shutter", "enter")
  wait(300ms)
  tab.key_up("s")
  expect latest_caption(tab) == ["0.7 s · 7 frames"]
}

test "a dialog that opens in the middle of a press leaves nothing stuck" {
  tab = open_night()
  start_sweep(tab, [(150.0, 280.0), (400.0, 280.0)])
  tab.press("a")
  tab.pointer_up()
  tab.click("Close")
  tab.point_at(css("canvas"), 700.0, 280.0)
  wait(200ms)
  expect not has_hem_at(tab, 550.0, 280.0)

  tab.hover("Shutter")
  tab.pointer_down()
  wait(400ms)
  tab.press("a")
  tab.pointer_up()
  tab.click("Close")
  expect not is_shutter_open(tab)
}
