import test_tabs { BrowserTab, css, wait }
import ./watcher {
  draw_level, has_hem_at, is_stirred, latest_caption, open_another_tab, open_still_night, sky,
  snapshot,
}

with test_tabs

fn open_resting_curtain() -> BrowserTab {
  tab = open_still_night()
  draw_level(tab, 300.0)
  wait(5s)
  tab
}

test "Erase, Undo, Redo, Clear and Surprise each end a rest in the next frame" {
  set_time_limit(120s)
  tab = open_resting_curtain()
  tab.press("k")

  // These take the curtain down and bring it back, by turns.
  for i, key in ["delete", "ctrl+z", "ctrl+shift+z", "ctrl+z", "c", "ctrl+z", "n"] {
    wait(2s)
    tab.press(key)
    wait(100ms)
    expect has_hem_at(tab, 400.0, 300.0) == (i % 2 == 1)
  }
}

test "a curtain that's dragged after a rest follows in the next frame, and goes back on Escape" {
  tab = open_resting_curtain()
  tab.press("v")
  tab.point_at(sky(), 400.0, 300.0)
  tab.pointer_down()
  wait(2s)
  tab.point_at(sky(), 400.0, 200.0)
  wait(100ms)
  expect has_hem_at(tab, 400.0, 200.0) and not has_hem_at(tab, 400.0, 300.0)
  wait(2s)
  tab.press("escape")
  wait(100ms)
  expect has_hem_at(tab, 400.0, 300.0) and not has_hem_at(tab, 400.0, 200.0)
}

test "a resting tab shows what changed while it was hidden" {
  tab = open_resting_curtain()
  tab.hide()
  open_another_tab().press("c")
  tab.resize(1000, 600)
  wait(1s)
  tab.show()
  wait(100ms)
  expect tab.attribute(sky(), "width") == "1000" and not has_hem_at(tab, 500.0, 300.0)
}

test "a gust that ends a rest still dies away while its tab is hidden" {
  tab = open_resting_curtain()
  tab.press("g")
  (pause, is_running) = each((1s, true), (7s, false))
  tab.hide()
  wait(pause)
  tab.show()
  wait(100ms)
  expect is_stirred(tab, 300.0) == is_running
}

test "a resting sky's photo is its picture, and a size that the exposure held back comes after it" {
  set_time_limit(120s)
  tab = open_resting_curtain()
  picture = snapshot(tab)
  wait(5s)
  tab.click("Shutter")
  wait(300ms)
  tab.resize(1000, 600)
  wait(2s)
  expect tab.attribute(sky(), "width") == "800"
  if each(false, true) {
    tab.click("Shutter")
  } else {
    tab.hide()
    tab.show()
  }

  expect latest_caption(tab) == ["2.3 s · 23 frames"]
  tab.click("Save")
  expect tab.downloads()[1].body == picture
  expect tab.attribute(sky(), "width") == "1000"
}

test "a gust leaves a still night on a dense screen as sharp as it was" {
  set_time_limit(120s)
  tab = open_still_night()
  tab.resize(390, 844, pixel_ratio: 3.0)
  tab.press("n")
  wait(1s)
  (width, picture) = (tab.attribute(sky(), "width"), snapshot(tab))
  tab.press("g")
  wait(9s)
  expect tab.attribute(sky(), "width") == width
  expect snapshot(tab) == picture
}

test "the page holds no more memory as its rests come and go" {
  set_time_limit(120s)
  tab = open_still_night()
  tab.resize(160, 120)
  used = [40, 100].map(presses => {
    for _ in 0..presses {
      tab.press("p")
      wait(200ms)
    }

    tab.memory()
  })

  expect used[1] - used[0] < 10_000
}
