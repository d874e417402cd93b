import test_tabs { BrowserTab, css, wait }
import ./png_reader { read_png }
import ./watcher {
  choose_at, curtain_count, draw_level, draw_slope, has_choice, has_hem_at, is_marked,
  is_slope_marked, open_another_tab, open_on_phone, open_still_night, reload, sky, snapshot,
  start_sweep, step_count, sweep,
}

with test_tabs

fn settings(tab: BrowserTab) -> Text {
  figures = tab.texts(css(".panel b"))
  expect figures == ["Brightness", "Height"].map(slider => "{tab.value(slider)}%")
  (figures + tab.texts(css(".panel [aria-pressed=true]"))).join(" ")
}

fn set(tab: BrowserTab, slider: Str, percent: Int) {
  tab.type(slider, "{percent}")
  wait(100ms)
}

test "two curtains at half brightness give the light of one" {
  set_time_limit(120s)
  tab = open_still_night()
  draw_level(tab, 300.0)
  (noted, whole) = (tab.color_at(sky(), 400.0, 294.0), read_png(snapshot(tab)).bytes)
  choose_at(tab, 400.0, 300.0)
  expect settings(tab) == "100% 100% Classic"
  set(tab, "Brightness", 50)
  half = read_png(snapshot(tab))
  expect half.color_at(400, 294).g < noted.g
  expect every i in 0..whole.size { half.bytes[i] <= whole[i] }
  tab.press("d")
  draw_level(tab, 300.0)
  tab.press("k")
  set(tab, "Brightness", 50)
  both = tab.color_at(sky(), 400.0, 294.0)
  expect [both.r - noted.r, both.g - noted.g, both.b - noted.b].all(gap => gap.abs() <= 2)
}

// How many pixels the green glow reaches above a hem at y = 350.
fn reach(tab: BrowserTab) -> Int {
  expect has_hem_at(tab, 400.0, 350.0)
  picture = read_png(snapshot(tab))
  var rise = 5
  while picture.color_at(400, 350 - rise).g > 70 { rise += 1 }
  rise
}

test "Height and Color change the picture above the same hem, and can be changed back exactly" {
  set_time_limit(180s)
  tab = open_still_night()
  draw_level(tab, 350.0)
  (first, usual) = (snapshot(tab), reach(tab))
  choose_at(tab, 400.0, 350.0)
  set(tab, "Height", 50)
  expect 42 <= 100 * reach(tab) / usual <= 58
  set(tab, "Height", 150)
  expect 100 * reach(tab) / usual >= 135
  tab.click("Crimson")
  wait(100ms)
  low = tab.color_at(sky(), 400.0, 340.0)
  expect low.r > low.g + 50
  set(tab, "Height", 100)
  tab.click("Classic")
  expect snapshot(tab) == first
}

fn shape(tab: BrowserTab, y: F64, color: Str, slider: Str, percent: Int) {
  choose_at(tab, 400.0, y)
  tab.click(color)
  set(tab, slider, percent)
}

test "curtains drawn and shaped in the other order save the same file, and outlast a reload" {
  set_time_limit(180s)
  tab = open_still_night()
  draw_level(tab, 300.0)
  draw_slope(tab)
  shape(tab, 300.0, "Crimson", "Brightness", 150)
  shape(tab, 175.0, "Violet", "Height", 50)
  photo = snapshot(tab)
  tab.click("Clear")
  tab.click("Draw")
  draw_slope(tab)
  draw_level(tab, 300.0)
  shape(tab, 175.0, "Violet", "Height", 50)
  shape(tab, 300.0, "Crimson", "Brightness", 150)
  expect snapshot(tab) == photo
  reload(tab)
  for expected in ["150% 100% Crimson", "100% 100% Crimson"] {
    choose_at(tab, 400.0, 175.0)
    expect settings(tab) == "100% 50% Violet"
    choose_at(tab, 400.0, 300.0)
    expect settings(tab) == expected
    tab.click("Undo")
  }
}

test "two tabs share a curtain's settings, and one's change drops the other's drag" {
  set_time_limit(180s)
  first = open_still_night()
  draw_level(first, 300.0)
  draw_slope(first)
  choose_at(first, 400.0, 175.0)
  second = open_another_tab()
  second.click("Erase")
  sweep(second, [(400.0, 300.0)])
  expect curtain_count(first) == 1 and is_slope_marked(first)
  choose_at(second, 400.0, 175.0)
  first.click("Green")
  for tab in [first, second] { expect settings(tab) == "100% 100% Green" }

  start_sweep(first, [(400.0, 175.0), (450.0, 250.0)])
  second.click("Clear")
  first.pointer_up()
  for tab in [first, second] {
    expect curtain_count(tab) == 0 and tab.count(css(".panel")) == 0
  }

  first.click("Undo")
  choose_at(first, 400.0, 175.0)
  expect is_slope_marked(first) and settings(first) == "100% 100% Green"
}

fn open_with_choice() -> BrowserTab {
  tab = open_still_night()
  draw_level(tab, 300.0)
  choose_at(tab, 400.0, 300.0)
  tab
}

type Ending = lifted | brought_back | escaped | undone | under_dialog

test "a drag of a slider is one step, or none if it comes back or is dropped" {
  set_time_limit(120s)
  ending = each(Ending.all)
  tab = open_with_choice()
  for color in ["Green", "Violet"] { tab.click(color) }
  if ending != :undone { tab.click("Undo") }
  middle = tab.bounding_box("Height").width / 2.0
  tab.point_at("Height", middle, 30.0)
  tab.pointer_down()
  for x in [middle - 30.0, middle + 30.0, middle + 300.0] { tab.point_at("Height", x, -100.0) }
  expect settings(tab).starts_with("100% 150%")
  match ending {
    :lifted => {}
    :brought_back => tab.point_at("Height", middle, 30.0)
    :escaped => tab.press("escape")
    :undone => tab.press("ctrl+z")
    :under_dialog => tab.press("a")
  }

  if ending is :escaped | :undone { tab.point_at("Height", 0.0, 30.0) }
  tab.pointer_up()
  if ending == :under_dialog { tab.click("Close") }
  if ending is :lifted | :under_dialog {
    expect settings(tab) == "100% 150% Green" and tab.is_disabled("Redo")
    tab.click("Undo")
  }

  expect settings(tab) == "100% 100% Green" and tab.is_enabled("Redo") and step_count(tab) == 3
}

test "choosing another curtain ends a slider's drag as a step, and the rest of it does nothing" {
  set_time_limit(120s)
  tab = open_still_night()
  for y in [300.0, 150.0] { draw_level(tab, y) }
  choose_at(tab, 400.0, 300.0)
  middle = tab.bounding_box("Height").width / 2.0
  tab.point_at("Height", middle, 30.0)
  tab.pointer_down()
  tab.point_at("Height", 2.0 * middle, 30.0)
  expect settings(tab) == "100% 150% Classic"
  tab.press("k")
  tab.point_at("Height", 0.0, 30.0)
  tab.pointer_up()
  expect is_marked(tab, (150.0, 150.0), (650.0, 150.0)) and settings(tab) == "100% 100% Classic"
  tab.press("k")
  expect is_marked(tab, (150.0, 300.0), (650.0, 300.0)) and settings(tab) == "100% 150% Classic"
  tab.click("Undo")
  expect settings(tab) == "100% 100% Classic" and curtain_count(tab) == 2
}

test "a finger's drag of a slider is one step unless it's interrupted, whatever brushes the sky" {
  set_time_limit(120s)
  tab = open_with_choice()
  tab.finger_down("Brightness", 70.0, 30.0)
  tab.finger_move("Brightness", 2.0, 30.0)
  tab.finger_down(sky(), 400.0, 200.0, finger: 2)
  tab.finger_up(finger: 2)
  expect settings(tab) == "10% 100% Classic"
  if each(false, true) {
    tab.cancel_touch()
    expect settings(tab) == "100% 100% Classic" and step_count(tab) == 1
  } else {
    tab.finger_up()
    expect settings(tab) == "10% 100% Classic" and step_count(tab) == 2
  }
}

test "a key that repeats on a slider is one step, which the sky shows as it goes" {
  tab = open_with_choice()
  usual = tab.color_at(sky(), 400.0, 294.0)
  tab.focus("Brightness")
  tab.key_down("left")
  for _ in 0..4 { tab.key_repeat("left") }
  wait(100ms)
  expect tab.color_at(sky(), 400.0, 294.0).g < usual.g - 20
  tab.key_up("left")
  expect settings(tab) == "50% 100% Classic" and step_count(tab) == 2
  expect is_marked(tab, (150.0, 300.0), (650.0, 300.0))
}

test "picking the same color, and closing the panel, are no steps" {
  tab = open_with_choice()
  tab.click("Classic")
  tab.click("Close settings")
  expect not has_choice(tab) and tab.count(css(".panel")) == 0 and step_count(tab) == 1
}

test "the tap that opens the panel doesn't land on it" {
  set_time_limit(120s)
  tab = open_on_phone()
  sweep(tab, [(40.0, 340.0), (280.0, 340.0)])
  tab.tap("Shape")
  tab.finger_down(sky(), 190.0, each(350.0, 395.0))
  tab.finger_up()
  wait(500ms)
  expect settings(tab) == "100% 100% Classic"
}
