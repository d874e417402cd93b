import test_tabs { BrowserTab, TestColor, css, role, wait }
import ./png_reader { Png, read_png }
import ./watcher {
  album_caption, change_rate, draw_level, is_green, is_shutter_open, latest_caption, open_night,
  real_screens, sky, sweep,
}

with test_tabs

fn saved_photo(tab: BrowserTab) -> Png {
  wait(300ms)
  tab.click("Save")
  read_png((tab.downloads().last() else panic("nothing was saved")).body)
}

fn mean_of(colors: [TestColor]) -> TestColor {
  count = colors.size
  TestColor {
    r: (colors.sum(color => color.r) + count / 2) / count,
    g: (colors.sum(color => color.g) + count / 2) / count,
    b: (colors.sum(color => color.b) + count / 2) / count,
    a: 255,
  }
}

test "the saved file is the average of just the frames that showed while the shutter was open" {
  set_time_limit(120s)
  (rate, gap, caption) = each(
    (10, 100ms, "1.3 s · 13 frames"),
    (60, 16ms, "0.2 s · 13 frames"),
    (120, 8ms, "0.1 s · 13 frames"),
  )
  tab = open_night()
  draw_level(tab, 280.0)
  tab.click("Wind")
  sweep(tab, [(250.0, 280.0), (400.0, 280.0)])
  change_rate(tab, rate)

  // Two places that the curls sweep over, and one in their reflection.
  probes = [(260, 290), (330, 270), (330, 512)]
  var seen = List.filled(probes.size, List<TestColor>())
  tab.press_in("Shutter", "enter")
  for _ in 0..13 {
    wait(gap)
    for i, (x, y) in probes { seen[i].push(tab.color_at(sky(), F64(x), F64(y))) }
  }

  expect tab.texts(role(:timer)) == [caption]
  tab.press("enter")
  photo = saved_photo(tab)
  expect (photo.width, photo.height) == (800, 600)
  for i, (x, y) in probes {
    expect seen[i][0] != seen[i][12]
    expect photo.color_at(x, y) == mean_of(seen[i])
  }

  expect is_green(photo.color_at(500, 512))
  expect tab.downloads()[0].name.starts_with("aurora-2027-03-01-0900")
}

test "holding the shutter exposes until it's let go, even off the button" {
  tab = open_night()
  tab.hover("Shutter")
  tab.pointer_down()
  wait(1200ms)
  expect is_shutter_open(tab) and tab.has_text(css(".hint"), "Let go to finish")
  tab.point_at(sky(), 100.0, 100.0)
  tab.pointer_up()
  expect not is_shutter_open(tab)
  expect latest_caption(tab) == ["1.2 s · 12 frames"]
  tab.click("Put away")
  expect latest_caption(tab) == []
}

test "a held shutter takes in every frame of a real screen" {
  set_time_limit(120s)
  (rate, gap) = each(real_screens)
  tab = open_night()
  tab.resize(320, 240)
  change_rate(tab, rate)
  tab.key_down("s")
  wait(gap * 125)
  tab.key_up("s")
  expect latest_caption(tab) == ["{gap.ms() / 8}.0 s · 125 frames"]
}

test "a click locks the shutter open, and a second click closes it" {
  tab = open_night()
  tab.click("Shutter")
  wait(2s)
  expect is_shutter_open(tab) and tab.has_text(css(".hint"), "Press the shutter again to finish")
  tab.click("Shutter")
  expect latest_caption(tab) == ["2.0 s · 20 frames"] and not is_shutter_open(tab)
}

test "an exposure that no frame fell in makes no photo" {
  tab = open_night()
  tab.click("Shutter")
  tab.click("Shutter")
  expect latest_caption(tab) == [] and not is_shutter_open(tab)
}

test "a touch that's interrupted, or a hidden tab, ends the exposure and keeps it" {
  tab = open_night()
  tab.finger_down("Shutter", 20.0, 20.0)
  wait(500ms)
  tab.cancel_touch()
  expect latest_caption(tab) == ["0.5 s · 5 frames"]

  tab.click("Shutter")
  wait(700ms)
  tab.hide()
  wait(1m)
  tab.show()
  expect latest_caption(tab) == ["0.7 s · 7 frames"] and not is_shutter_open(tab)
}

test "an exposure that ends as its tab is hidden is kept, though the tab is never shown again" {
  tab = open_night()
  tab.click("Shutter")
  wait(400ms)

  // The shutter may have been closed already, too late for a frame to follow.
  if each(false, true) { tab.click("Shutter") }
  tab.hide()
  wait(1s)
  tab.close()
  later = open_night()
  later.click("Album")
  expect album_caption(later) == ["0.4 s · 4 frames"]
}

test "the browser asks before a reload in the middle of an exposure" {
  tab = open_night()
  tab.click("Shutter")
  wait(400ms)
  tab.reload()
  expect tab.browser_messages() == ["Leave site?"]
}

// Tabbing back from the page's first control takes the focus out of the window.
fn leave_window(tab: BrowserTab) {
  tab.press_in("Still the night", "shift+tab")
  expect tab.count(css(":focus")) == 0
}

test "a shutter that's held by its key closes when the window loses the focus" {
  tab = open_night()
  tab.key_down("s")
  wait(400ms)
  leave_window(tab)
  expect not is_shutter_open(tab)
  expect latest_caption(tab) == ["0.4 s · 4 frames"]
}

test "a locked shutter stays open when the window loses the focus" {
  tab = open_night()
  tab.click("Shutter")
  wait(400ms)
  leave_window(tab)
  wait(300ms)
  tab.click("Shutter")
  expect latest_caption(tab) == ["0.7 s · 7 frames"]
}

test "an exposure carries on at its first size when the window changes" {
  set_time_limit(120s)
  tab = open_night()
  tab.click("Shutter")
  wait(300ms)
  tab.resize(500, 700)
  wait(300ms)
  tab.click("Shutter")
  expect latest_caption(tab) == ["0.6 s · 6 frames"]
  photo = saved_photo(tab)
  expect (photo.width, photo.height) == (800, 600)
  expect tab.attribute(sky(), "width") == "500"
}

test "a shutter that's forgotten closes itself after five minutes" {
  set_time_limit(120s)
  tab = open_night()
  tab.resize(320, 240)
  tab.set_frame_rate(1)

  // Frames now fall on whole seconds, and this waits for one.
  wait(1700ms)
  tab.click("Shutter")
  wait(302s)
  expect tab.is_visible("The shutter closed itself after 5 minutes.")
  expect latest_caption(tab) == ["300.0 s · 300 frames"]
}

test "a bare click, as from a screen reader, opens the shutter and closes it" {
  tab = open_night()
  tab.fire_event("Shutter", "click")
  wait(600ms)
  tab.fire_event("Shutter", "click")
  expect latest_caption(tab) == ["0.6 s · 6 frames"]
}

test "one finger can hold the shutter while another draws" {
  tab = open_night()
  tab.finger_down("Shutter", 20.0, 20.0)
  wait(200ms)
  tab.finger_down(sky(), 150.0, 280.0, finger: 2)
  tab.finger_move(sky(), 650.0, 280.0, finger: 2)
  tab.finger_up(finger: 2)
  wait(600ms)
  tab.finger_up()
  expect latest_caption(tab) == ["0.8 s · 8 frames"] and not is_shutter_open(tab)
  expect is_green(saved_photo(tab).color_at(400, 274))
}

test "two taps of a finger open the shutter and close it" {
  tab = open_night()
  tab.tap("Shutter")
  wait(600ms)
  tab.tap("Shutter")
  expect latest_caption(tab) == ["0.6 s · 6 frames"] and not is_shutter_open(tab)
}

test "an interrupted touch doesn't end an exposure that S is holding" {
  tab = open_night()
  tab.key_down("s")
  wait(1s)
  tab.finger_down("Shutter", 20.0, 20.0)
  wait(500ms)
  tab.cancel_touch()
  wait(1500ms)
  tab.key_up("s")
  expect latest_caption(tab) == ["3.0 s · 30 frames"] and tab.texts("Album") == ["1"]
}

type Holder = key | space_on_button | mouse | finger | lock

// Some browsers send a touch that lands just beside a button to it as a bare click.
type Stray = interrupted | lifted | bare_click

// `cancel_touch` interrupts every finger, and a whole tap or click is meant to end a lock.
table can_stray(holder: Holder, stray: Stray) -> Bool {
  :finger | :interrupted => false
  :lock   | :interrupted => true
  :lock   | _            => false
  _       | _            => true
}

test "whatever holds the shutter, no stray touch on its button ends the exposure" {
  set_time_limit(240s)
  (holder, stray) = (each(Holder.all), each(Stray.all))
  if not can_stray(holder, stray) { return }
  tab = open_night()
  tab.focus("Shutter")
  tab.hover("Shutter")
  match holder {
    :key => tab.key_down("s")
    :space_on_button => tab.key_down("space")
    :mouse => tab.pointer_down()
    :finger => tab.finger_down("Shutter", 30.0, 30.0)
    :lock => tab.tap("Shutter")
  }

  wait(300ms)
  if stray is not :bare_click { tab.finger_down("Shutter", 20.0, 20.0, finger: 2) }
  wait(200ms)
  match stray {
    :interrupted => tab.cancel_touch()
    :lifted => tab.finger_up(finger: 2)
    :bare_click => tab.fire_event("Shutter", "click")
  }

  wait(200ms)
  expect is_shutter_open(tab)
  match holder {
    :key => tab.key_up("s")
    :space_on_button => tab.key_up("space")
    :mouse => tab.pointer_up()
    :finger => tab.finger_up()
    :lock => tab.tap("Shutter")
  }

  expect latest_caption(tab) == ["0.7 s · 7 frames"] and tab.texts("Album") == ["1"]
  expect not is_shutter_open(tab)
}
