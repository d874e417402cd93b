import test_tabs { BrowserTab, wait }
import ./watcher {
  choose_at, curtain_count, draw_level, draw_slope, has_choice, has_hem_at, is_marked,
  is_slope_marked, is_stirred, mark, open_another_tab, open_still_night, reload, sky, snapshot,
  start_sweep, step_count, store_sky, stored_sky, sweep,
}

with test_tabs

test "a drag moves the nearest curtain in one step, and Erase goes by the moved line" {
  set_time_limit(120s)
  tab = open_still_night()
  draw_level(tab, 300.0)
  draw_slope(tab)
  before = snapshot(tab)
  tab.click("Shape")
  sweep(tab, List.filled_by(11, i => (400.0 + 5.0 * F64(i), 310.0 + 4.0 * F64(i))))
  expect is_marked(tab, (200.0, 340.0), (700.0, 340.0))
  expect has_hem_at(tab, 450.0, 340.0) and has_hem_at(tab, 400.0, 175.0)
  tab.click("Undo")
  expect snapshot(tab) == before and is_marked(tab, (150.0, 300.0), (650.0, 300.0))
  tab.click("Redo")
  tab.click("Erase")
  expect not has_choice(tab)
  sweep(tab, [(400.0, 250.0)])
  expect curtain_count(tab) == 1 and has_hem_at(tab, 450.0, 340.0)
}

test "a curtain stops unbent at the horizon, and a drag that comes to nothing keeps Redo" {
  tab = open_still_night()
  draw_slope(tab)
  tab.press("v")
  sweep(tab, [(400.0, 175.0), (430.0, 500.0)])
  expect is_marked(tab, (230.0, 358.0), (630.0, 408.0))
  tab.click("Undo")
  sweep(tab, [(400.0, 175.0), (100.0, 590.0), (400.0, 175.0)])
  expect tab.is_enabled("Redo")
  start_sweep(tab, [(400.0, 175.0), (450.0, 250.0)])
  expect is_marked(tab, (250.0, 225.0), (650.0, 275.0))
  tab.press("escape")
  tab.point_at(sky(), 460.0, 260.0)
  tab.pointer_up()
  expect is_slope_marked(tab) and tab.is_enabled("Redo")
  tab.press("escape")
  expect not has_choice(tab)
}

test "a curtain can't be dragged wholly out of the window" {
  tab = open_still_night()
  draw_level(tab, 300.0)
  tab.press("v")
  sweep(tab, [(10.0, 300.0), (790.0, 200.0)])
  expect is_marked(tab, (797.5, 200.0), (1297.5, 200.0))
  sweep(tab, [(10.0, 300.0), (790.0, 300.0)])
  expect step_count(tab) == 2
}

test "an interrupted touch drops a drag, and a second finger doesn't disturb it" {
  tab = open_still_night()
  draw_level(tab, 300.0)
  draw_slope(tab)
  tab.press("v")
  tab.finger_down(sky(), 400.0, 175.0)
  tab.finger_down(sky(), 400.0, 300.0, finger: 2)
  tab.finger_up(finger: 2)
  tab.finger_move(sky(), 400.0, 125.0)
  expect is_marked(tab, (200.0, 100.0), (600.0, 150.0))
  tab.cancel_touch()
  expect is_slope_marked(tab) and step_count(tab) == 2
}

test "Undo drops a drag, but a key that leaves the drawn sky alone doesn't" {
  set_time_limit(120s)
  (key, y) = each(("ctrl+z", 175.0), ("ctrl+shift+z", 100.0), ("w", 100.0))
  tab = open_still_night()
  draw_slope(tab)
  draw_level(tab, 300.0)
  tab.press("v")
  start_sweep(tab, [(400.0, 175.0), (400.0, 140.0)])
  tab.press(key)
  tab.point_at(sky(), 400.0, 100.0)
  tab.pointer_up()
  reload(tab)
  expect has_hem_at(tab, 400.0, y) and not has_choice(tab)
}

test "a dialog that opens in the middle of a drag leaves nothing stuck" {
  tab = open_still_night()
  draw_level(tab, 300.0)
  tab.press("v")
  start_sweep(tab, [(400.0, 300.0), (400.0, 250.0)])
  tab.press("a")
  tab.pointer_up()
  tab.click("Close")
  tab.point_at(sky(), 400.0, 100.0)
  expect mark(tab)[0] == (150.0, 250.0) and step_count(tab) == 2
}

test "a change that the tab didn't hear of drops a drag too" {
  tab = open_still_night()
  draw_slope(tab)
  slope_alone = stored_sky(tab)
  draw_level(tab, 300.0)
  tab.press("v")
  start_sweep(tab, [(400.0, 175.0), (400.0, 100.0)])
  store_sky(tab, slope_alone, is_heard: false)
  tab.pointer_up()
  expect curtain_count(tab) == 1 and is_slope_marked(tab) and step_count(tab) == 1
}

test "the choice follows its curtain as another tab moves it, and ends for good when it's gone" {
  set_time_limit(120s)
  first = open_still_night()
  draw_level(first, 300.0)
  choose_at(first, 400.0, 300.0)
  second = open_another_tab()
  expect not has_choice(second) and step_count(first) == 1
  second.press("v")
  sweep(second, [(400.0, 300.0), (400.0, 200.0)])
  expect is_marked(first, (150.0, 200.0), (650.0, 200.0))
  second.click("Clear")
  second.click("Undo")
  expect curtain_count(first) == 1 and not has_choice(first)
}

test "Shape on an empty sky gets a word of help" {
  tab = open_still_night()
  choose_at(tab, 400.0, 300.0)
  expect tab.is_visible("There’s no curtain to shape. Draw one first.")
}

test "keys choose a curtain, move it under its gust, and erase it" {
  set_time_limit(180s)
  tab = open_still_night()
  draw_slope(tab)
  draw_level(tab, 300.0)
  for (key, is_slope) in [("k", false), ("k", true), ("k", false)] {
    tab.press(key)
    expect is_slope_marked(tab) == is_slope and tab.attribute("Shape", "aria-pressed") == "true"
  }

  for _ in 0..10 { tab.press("up") }
  expect is_marked(tab, (150.0, 259.0), (650.0, 259.0)) and step_count(tab) == 12
  tab.press("g")
  wait(1s)
  tab.press("up")
  for pause in [100ms, 900ms] {
    wait(pause)
    expect is_stirred(tab, 255.0)
  }

  wait(5s)
  expect not is_stirred(tab, 255.0) and is_marked(tab, (150.0, 255.0), (650.0, 255.0))
  tab.press("delete")
  wait(100ms)
  expect curtain_count(tab) == 1 and has_hem_at(tab, 400.0, 175.0) and not has_choice(tab)
}

test "with none chosen, arrows and Backspace do nothing, and J takes the last curtain" {
  tab = open_still_night()
  draw_slope(tab)
  draw_level(tab, 300.0)
  for key in ["down", "backspace", "j"] { tab.press(key) }
  expect is_slope_marked(tab) and step_count(tab) == 2
  for key in ["down", "left", "left", "left", "right"] { tab.press(key) }
  expect mark(tab)[0] == (191.8, 154.1)
  tab.press("backspace")
  expect curtain_count(tab) == 1
}

test "an arrow that repeats is one step, however its press ends" {
  set_time_limit(120s)
  tab = open_still_night()
  draw_level(tab, 300.0)
  draw_slope(tab)
  tab.press("k")
  tab.key_down("up")
  for _ in 0..9 { tab.key_repeat("up") }
  match each("release", "hide", "choose", "pick a tool", "undo") {
    "release" => tab.key_up("up")
    "hide" => {
      tab.hide()
      tab.show()
    }
    "choose" => {
      tab.press("k")
      tab.key_repeat("up")
      expect is_slope_marked(tab)
    }
    "pick a tool" => tab.press("d")
    else => for button in ["Undo", "Redo"] { tab.click(button) }
  }

  wait(100ms)
  expect step_count(tab) == 3 and has_hem_at(tab, 400.0, 259.0)
}

test "Escape drops a held arrow's move for good, and keeps the choice" {
  tab = open_still_night()
  draw_level(tab, 300.0)
  tab.press("k")
  tab.key_down("up")
  for _ in 0..9 { tab.key_repeat("up") }
  expect is_marked(tab, (150.0, 259.0), (650.0, 259.0))
  tab.press("escape")
  tab.key_repeat("up")
  tab.key_up("up")
  expect is_marked(tab, (150.0, 300.0), (650.0, 300.0))
  tab.click("Undo")
  expect curtain_count(tab) == 0
}

test "an arrow that can't move its curtain is no step, and keeps Redo" {
  tab = open_still_night()
  sweep(tab, [(150.0, 408.0), (650.0, 408.0)])
  for key in ["k", "up", "ctrl+z", "down"] { tab.press(key) }
  expect mark(tab)[0] == (150.0, 408.0) and tab.is_enabled("Redo")
}

// The level curtain's rays shine over the other's hem, so this erases it in mid-gust to see the
// other by itself.
test "G stirs the chosen curtain alone, even if another hangs on the same line" {
  set_time_limit(180s)
  tab = open_still_night()
  is_twin = each(false, true)
  if is_twin { draw_level(tab, 300.0) } else { draw_slope(tab) }
  other_alone = snapshot(tab)
  draw_level(tab, 300.0)
  for key in [if is_twin { "j" } else { "k" }, "g", "g", "g", "up"] { tab.press(key) }
  wait(1s)
  expect snapshot(tab) != snapshot(tab)
  tab.press("delete")
  expect snapshot(tab) == other_alone
}
