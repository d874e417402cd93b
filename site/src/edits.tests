import test_tabs { BrowserTab, TabStorageArea, css, wait }
import ./watcher {
  curtain_count, draw_level, has_hem_at, open_another_tab, open_first_visit, open_night,
  open_on_phone, open_still_night, reload, sky, sky_key, start_sweep, sweep,
}

with test_tabs

const levels = [120.0, 220.0, 320.0]

// The drawn line that's nearest to each of these levels, as the eraser outlines it.
fn lines_in(tab: BrowserTab, heights: [F64]) -> List<Text> {
  tab.press("e")
  heights.map(y => {
    tab.point_at(sky(), 400.0, y)
    tab.attribute(css(".aim"), "points") else panic("the outline has no points")
  })
}

test "Undo takes back a curtain, an erasure and a clearing, in turn" {
  tab = open_night()
  expect tab.is_disabled("Undo") and tab.is_disabled("Clear")
  draw_level(tab, 120.0)
  draw_level(tab, 320.0)
  tab.click("Erase")
  sweep(tab, [(400.0, 120.0)])
  tab.click("Clear")
  for expected in [0, 1, 2] {
    expect curtain_count(tab) == expected
    tab.click("Undo")
  }

  wait(100ms)
  expect has_hem_at(tab, 400.0, 120.0) and not has_hem_at(tab, 400.0, 320.0)
}

test "clearing an empty sky, or erasing in it, is no step, and keeps Redo" {
  tab = open_still_night()
  draw_level(tab, 300.0)
  for key in ["ctrl+z", "c", "e"] { tab.press(key) }
  sweep(tab, [(400.0, 300.0)])
  expect tab.is_disabled("Undo")
  tab.click("Redo")
  wait(100ms)
  expect curtain_count(tab) == 1 and has_hem_at(tab, 400.0, 300.0)
}

test "a phone can redo, until something else is drawn" {
  tab = open_on_phone()
  expect tab.is_disabled("Redo")
  draw_by_finger(tab, 250.0)
  tab.tap("Undo")
  expect curtain_count(tab) == 0
  tab.tap("Redo")
  wait(100ms)
  expect curtain_count(tab) == 1 and has_hem_at(tab, 160.0, 250.0)
  tab.tap("Undo")
  draw_by_finger(tab, 150.0)
  expect curtain_count(tab) == 1 and tab.is_disabled("Redo")
  reload(tab)
  expect tab.is_disabled("Redo") and tab.is_enabled("Undo")
}

fn draw_by_finger(tab: BrowserTab, y: F64) {
  tab.finger_down(sky(), 40.0, y)
  tab.finger_move(sky(), 280.0, y)
  tab.finger_up()
}

test "the sky is still there after a reload" {
  tab = open_night()
  draw_level(tab, 280.0)
  reload(tab)
  expect curtain_count(tab) == 1 and has_hem_at(tab, 400.0, 280.0)
}

test "a full sky refuses another curtain, and loses none" {
  set_time_limit(120s)
  tab = open_night()
  for i in 0..12 {
    sweep(tab, [(60.0 * F64(i) + 20.0, 150.0), (60.0 * F64(i) + 70.0, 150.0)])
  }

  draw_level(tab, 320.0)
  expect tab.is_visible("The sky holds 12 curtains. Erase one to make room.")
  expect curtain_count(tab) == 12 and not has_hem_at(tab, 400.0, 320.0)
}

test "a stroke is refused if another tab fills the sky while it's being drawn" {
  set_time_limit(120s)
  first = open_still_night()
  for i in 0..11 {
    sweep(first, [(60.0 * F64(i) + 20.0, 150.0), (60.0 * F64(i) + 70.0, 150.0)])
  }

  start_sweep(first, [(150.0, 300.0), (650.0, 300.0)])
  draw_level(open_another_tab(), 220.0)
  first.pointer_up()
  expect first.is_visible("The sky holds 12 curtains. Erase one to make room.")
  expect curtain_count(first) == 12
  first.click("Undo")
  expect curtain_count(first) == 11
}

test "two tabs share one sky, and either can undo or redo the other's work" {
  set_time_limit(120s)
  first = open_night()
  second = open_another_tab()
  draw_level(first, 120.0)
  draw_level(second, 320.0)
  expect curtain_count(first) == 2 and curtain_count(second) == 2
  first.click("Undo")
  wait(100ms)
  for tab in [first, second] {
    expect curtain_count(tab) == 1 and has_hem_at(tab, 400.0, 120.0)
  }

  second.click("Redo")
  wait(100ms)
  for tab in [first, second] {
    expect curtain_count(tab) == 2 and has_hem_at(tab, 400.0, 320.0)
    expect tab.is_disabled("Redo")
  }
}

test "Surprise can still be undone after a reload, and redone after another" {
  set_time_limit(120s)
  tab = open_night()
  for y in levels { draw_level(tab, y) }
  drawn = lines_in(tab, levels)
  for _ in 0..2 { tab.click("Surprise") }
  reload(tab)
  expect tab.is_enabled("Undo")
  for _ in 0..2 { tab.click("Undo") }
  expect curtain_count(tab) == 3 and lines_in(tab, levels) == drawn
  tab.click("Undo")
  expect curtain_count(tab) == 2 and lines_in(tab, levels[..2]) == drawn[..2]
  reload(tab)
  tab.click("Redo")
  expect curtain_count(tab) == 3 and lines_in(tab, levels) == drawn
}

test "Clear can be undone from another tab, after its own has closed" {
  set_time_limit(120s)
  first = open_night()
  for y in levels { draw_level(first, y) }
  drawn = lines_in(first, levels)
  second = open_another_tab()
  second.click("Clear")
  second.close()
  expect curtain_count(first) == 0 and first.is_enabled("Undo")
  first.click("Undo")
  expect curtain_count(first) == 3 and lines_in(first, levels) == drawn
}

test "a saved sky that has been damaged doesn't stop the page" {
  tab = open_night()
  (area, key, text) = each(
    (TabStorageArea.local, "drawing", `{"hems":[{"points":[{"x":0,"y":0}]}]}`),
    (TabStorageArea.unsent, "sky", `{"hems":[{"points":[{"x":0,"y":0}]}]}`),
    (TabStorageArea.unsent, "curtains", `{"designs":[{"id":1,"hem":{"points":[]},"seed":0}]}`),
    (TabStorageArea.local, sky_key, `{"designs":[{"id":1,"hem":{"points":[]},"seed":0}]}`),
  )
  tab.store(area, key, text)
  reload(tab)
  before = curtain_count(tab)
  draw_level(tab, 280.0)
  expect curtain_count(tab) == before + 1
}

test "a first visit opens on an aurora, but a sky that was cleared stays dark" {
  tab = open_first_visit()
  expect curtain_count(tab) == 2
  tab.click("Clear")
  reload(tab)
  expect curtain_count(tab) == 0
}

test "a surprise replaces the sky, and Undo brings back what was drawn" {
  tab = open_night()
  draw_level(tab, 280.0)
  tab.click("Surprise")
  expect curtain_count(tab) == 2
  tab.click("Undo")
  wait(100ms)
  expect curtain_count(tab) == 1 and has_hem_at(tab, 400.0, 280.0)
}
