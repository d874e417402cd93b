import test_tabs { BrowserTab, wait }
import ./watcher {
  choose_at, curtain_count, draw_a, draw_b, has_choice, has_hem_at, is_marked, mark,
  open_another_tab, open_still_night, reload, sky, snapshot, start_sweep, step_count, sweep,
}

with test_tabs

fn is_b_marked(tab: BrowserTab) -> Bool { is_marked(tab, (200.0, 150.0), (600.0, 200.0)) }

test "a drag moves the nearest curtain in one step, and Erase goes by the moved line" {
  set_time_limit(120s)
  tab = open_still_night()
  draw_a(tab)
  draw_b(tab)
  before = snapshot(tab)
  tab.click("Shape")
  sweep(tab, List.filled_by(11, i => (400.0 + 5.0 * F64(i), 310.0 + 4.0 * F64(i))))
  expect is_marked(tab, (200.0, 340.0), (700.0, 340.0))
  expect has_hem_at(tab, 450.0, 340.0) and has_hem_at(tab, 400.0, 175.0)
  tab.click("Undo")
  expect snapshot(tab) == before and is_marked(tab, (150.0, 300.0), (650.0, 300.0))
  tab.click("Redo")
  tab.click("Erase")
  expect not has_choice(tab)
  sweep(tab, [(400.0, 250.0)])
  expect curtain_count(tab) == 1 and has_hem_at(tab, 450.0, 340.0)
}

test "a curtain stops unbent at the horizon, and a drag that comes to nothing keeps Redo" {
  tab = open_still_night()
  draw_b(tab)
  tab.press("v")
  sweep(tab, [(400.0, 175.0), (430.0, 500.0)])
  expect is_marked(tab, (230.0, 358.0), (630.0, 408.0))
  tab.click("Undo")
  sweep(tab, [(400.0, 175.0), (100.0, 590.0), (400.0, 175.0)])
  expect tab.is_enabled("Redo")
  start_sweep(tab, [(400.0, 175.0), (450.0, 250.0)])
  expect is_marked(tab, (250.0, 225.0), (650.0, 275.0))
  tab.press("escape")
  tab.point_at(sky(), 460.0, 260.0)
  tab.pointer_up()
  expect is_b_marked(tab) and tab.is_enabled("Redo")
  tab.press("escape")
  expect not has_choice(tab)
}

test "a curtain can't be dragged wholly out of the window" {
  tab = open_still_night()
  draw_a(tab)
  tab.press("v")
  sweep(tab, [(10.0, 300.0), (790.0, 200.0)])
  expect is_marked(tab, (797.5, 200.0), (1297.5, 200.0))
  sweep(tab, [(10.0, 300.0), (790.0, 300.0)])
  expect step_count(tab) == 2
}

test "an interrupted touch drops a drag, and a second finger doesn't disturb it" {
  tab = open_still_night()
  draw_a(tab)
  draw_b(tab)
  tab.press("v")
  tab.finger_down(sky(), 400.0, 175.0)
  tab.finger_down(sky(), 400.0, 300.0, finger: 2)
  tab.finger_up(finger: 2)
  tab.finger_move(sky(), 400.0, 125.0)
  expect is_marked(tab, (200.0, 100.0), (600.0, 150.0))
  tab.cancel_touch()
  expect is_b_marked(tab) and step_count(tab) == 2
}

test "Undo drops a drag, but a key that leaves the drawn sky alone doesn't" {
  set_time_limit(120s)
  (key, y) = each(("ctrl+z", 175.0), ("ctrl+shift+z", 100.0), ("w", 100.0))
  tab = open_still_night()
  draw_b(tab)
  draw_a(tab)
  tab.press("v")
  start_sweep(tab, [(400.0, 175.0), (400.0, 140.0)])
  tab.press(key)
  tab.point_at(sky(), 400.0, 100.0)
  tab.pointer_up()
  reload(tab)
  expect has_hem_at(tab, 400.0, y) and not has_choice(tab)
}

test "a dialog that opens in the middle of a drag leaves nothing stuck" {
  tab = open_still_night()
  draw_a(tab)
  tab.press("v")
  start_sweep(tab, [(400.0, 300.0), (400.0, 250.0)])
  tab.press("a")
  tab.pointer_up()
  tab.click("Close")
  tab.point_at(sky(), 400.0, 100.0)
  expect mark(tab)[0] == (150.0, 250.0) and step_count(tab) == 2
}

test "a change that the tab didn't hear of drops a drag too" {
  tab = open_still_night()
  draw_b(tab)
  only_b = tab.stored(:unsent, "curtains")
  draw_a(tab)
  tab.press("v")
  start_sweep(tab, [(400.0, 175.0), (400.0, 100.0)])
  tab.store(:unsent, "curtains", only_b, is_heard: false)
  tab.pointer_up()
  expect curtain_count(tab) == 1 and is_b_marked(tab) and step_count(tab) == 1
}

test "the choice follows its curtain as another tab moves it, and ends for good when it's gone" {
  set_time_limit(120s)
  first = open_still_night()
  draw_a(first)
  choose_at(first, 400.0, 300.0)
  second = open_another_tab()
  expect not has_choice(second) and step_count(first) == 1
  second.press("v")
  sweep(second, [(400.0, 300.0), (400.0, 200.0)])
  expect is_marked(first, (150.0, 200.0), (650.0, 200.0))
  second.click("Clear")
  second.click("Undo")
  expect curtain_count(first) == 1 and not has_choice(first)
}

test "Shape on an empty sky gets a word of help" {
  tab = open_still_night()
  choose_at(tab, 400.0, 300.0)
  expect tab.is_visible("There’s no curtain to shape. Draw one first.")
}
