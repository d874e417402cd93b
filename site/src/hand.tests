import test_tabs { BrowserTab, TestColor, css, wait }
import ./watcher {
  change_rate, curtain_count, draw_level, has_hem_at, is_shutter_open, is_stirred, open_night,
  real_screens, reload, sky, snapshot, start_sweep, sweep,
}

with test_tabs

test "a flick stirs the nearest curtain alone, which settles back on its line" {
  tab = open_night()
  draw_level(tab, 120.0)
  draw_level(tab, 320.0)
  expect not is_stirred(tab, 120.0) and not is_stirred(tab, 320.0)
  tab.click("Wind")
  sweep(tab, [(250.0, 280.0), (400.0, 280.0)])
  wait(1s)
  expect is_stirred(tab, 320.0) and not is_stirred(tab, 120.0)
  wait(6s)
  expect not is_stirred(tab, 320.0) and curtain_count(tab) == 2
}

test "a flick stirs the curtain that it began beside, though it ends on another" {
  tab = open_night()
  draw_level(tab, 120.0)
  draw_level(tab, 320.0)
  tab.click("Wind")
  (from, to) = each((320.0, 120.0), (120.0, 320.0))
  sweep(tab, [(250.0, from), (400.0, to)])
  wait(1s)
  expect is_stirred(tab, from) and not is_stirred(tab, to)
}

test "a flick that begins in the lake aims at the curtain that's nearest to the pointer" {
  tab = open_night()
  sweep(tab, [(100.0, 280.0), (250.0, 280.0)])
  sweep(tab, [(400.0, 380.0), (650.0, 380.0)])
  tab.click("Wind")

  // The lower curtain is the nearer, though from the horizon above here the upper one would be.
  start_sweep(tab, [(250.0, 490.0)])
  expect (tab.attribute(css(".aim"), "points") else "").starts_with("400.0,380.0 ")
}

// A level line on the screen, in pixels.
data Level { left: F64, right: F64, y: F64 }

fn Level.distance(self, x: F64, y: F64) -> F64 { (x - x.clamp(@left, @right)).hypot(y - @y) }

test "anywhere on the screen, a tool reaches the line that a ruler finds nearest" {
  set_time_limit(180s)
  tab = open_night()
  levels = [
    Level { left: 100.0, right: 250.0, y: 280.0 },
    Level { left: 400.0, right: 550.0, y: 380.0 },
    Level { left: 620.0, right: 760.0, y: 230.0 },
  ]
  for level in levels { sweep(tab, [(level.left, level.y), (level.right, level.y)]) }
  tab.press("e")
  for y in [90.0, 330.0, 440.0, 485.0, 590.0] {
    for x in [20.0, 165.0, 260.0, 680.0, 780.0] {
      // The toolbar is here.
      if y > 500.0 and 170.0 < x < 630.0 { continue }
      nearest = levels.min_by(level => level.distance(x, y)) else panic("there are three")
      start = "{nearest.left.to_fixed(1)},{nearest.y.to_fixed(1)} "
      tab.point_at(sky(), x, y)
      expect (tab.attribute(css(".aim"), "points") else "").starts_with(start)
    }
  }

  // Both tools then do what the dotted line said.
  tab.press("w")
  sweep(tab, [(260.0, 485.0), (400.0, 485.0)])
  wait(1s)
  expect has_hem_at(tab, 175.0, 280.0)
  expect [440.0, 475.0, 510.0].any(x => not has_hem_at(tab, x, 380.0))
  tab.press("e")
  sweep(tab, [(260.0, 485.0)])
  expect curtain_count(tab) == 2 and has_hem_at(tab, 175.0, 280.0)
}

test "a gust runs on while another curtain is drawn, and doesn't spread to it" {
  tab = open_night()
  draw_level(tab, 320.0)
  tab.click("Wind")
  sweep(tab, [(250.0, 320.0), (400.0, 320.0)])
  tab.click("Draw")
  draw_level(tab, 120.0)
  wait(1s)
  expect is_stirred(tab, 320.0) and not is_stirred(tab, 120.0)
}

test "a gust dies away while its tab is hidden" {
  tab = open_night()
  draw_level(tab, 320.0)
  tab.click("Wind")
  sweep(tab, [(250.0, 320.0), (400.0, 320.0)])
  wait(500ms)
  expect is_stirred(tab, 320.0)
  tab.hide()
  wait(7s)
  tab.show()
  wait(100ms)
  expect not is_stirred(tab, 320.0)
}

// The colors just above the hem of the small window's curtain.
fn colors_along_hem(tab: BrowserTab) -> List<TestColor> {
  List.filled_by(10, i => tab.color_at(sky(), 70.0 + 20.0 * F64(i), 106.0))
}

// Those colors as a flick lands, while its curls run, and seven seconds after it.
fn course_of_gust(tab: BrowserTab) -> List<List<TestColor>> {
  start_sweep(tab, [(100.0, 110.0), (160.0, 110.0)])
  tab.pointer_up()
  [0ms, 800ms, 1600ms, 4600ms].map(pause => {
    wait(pause)
    colors_along_hem(tab)
  })
}

test "on a real screen, a gust runs the same course as on a slow one, and ends on time" {
  set_time_limit(180s)
  (rate, _) = each(real_screens)
  tab = open_night()
  tab.resize(320, 240)
  wait(200ms)
  tab.press("p")
  sweep(tab, [(60.0, 110.0), (260.0, 110.0)])
  tab.press("w")
  on_slow_screen = course_of_gust(tab)
  [calm, early, later, settled] = on_slow_screen else panic("there are four moments")
  expect early != calm and later != calm and later != early and settled == calm

  change_rate(tab, rate)
  expect course_of_gust(tab) == on_slow_screen
}

test "the dotted line shows which curtain the wind would reach" {
  tab = open_night()
  draw_level(tab, 120.0)
  draw_level(tab, 320.0)
  expect tab.count(css(".aim")) == 0
  tab.click("Wind")
  tab.point_at(sky(), 400.0, 210.0)
  expect (tab.attribute(css(".aim"), "points") else "").starts_with("150.0,120.0 ")
  tab.point_at(sky(), 400.0, 230.0)
  expect (tab.attribute(css(".aim"), "points") else "").starts_with("150.0,320.0 ")

  // A flick keeps the curtain that it began beside.
  start_sweep(tab, [(400.0, 230.0), (500.0, 100.0)])
  expect (tab.attribute(css(".aim"), "points") else "").starts_with("150.0,320.0 ")
  expect tab.attribute(css(".trail"), "points") == "400.0,230.0 500.0,100.0"
}

test "the eraser takes down the nearest curtain" {
  tab = open_night()
  draw_level(tab, 120.0)
  draw_level(tab, 320.0)
  tab.click("Erase")
  sweep(tab, [(400.0, 150.0)])
  expect curtain_count(tab) == 1
  expect has_hem_at(tab, 400.0, 320.0) and not has_hem_at(tab, 400.0, 120.0)
}

test "a second finger's tap leaves the eraser's dotted line showing" {
  tab = open_night()
  draw_level(tab, 120.0)
  tab.click("Erase")
  tab.finger_down(sky(), 400.0, 150.0)
  tab.finger_down(sky(), 600.0, 300.0, finger: 2)
  tab.finger_up(finger: 2)
  expect tab.count(css(".aim")) == 1
}

// The points of the dotted line and of the flick's trail, where they show.
fn guides(tab: BrowserTab) -> List<Text?> {
  [".aim", ".trail"]
    .filter(line => tab.count(css(line)) > 0)
    .map(line => tab.attribute(css(line), "points"))
}

test "nothing that another pointer does changes where a tool is aimed" {
  set_time_limit(120s)
  tab = open_night()
  draw_level(tab, 120.0)
  draw_level(tab, 320.0)
  tab.click(each("Wind", "Erase"))
  tab.finger_down(sky(), 300.0, 150.0)
  tab.finger_move(sky(), 400.0, 150.0)
  before = guides(tab)
  expect not before.is_empty()
  always(
    () => guides(tab) == before,
    () => {
      tab.finger_down(sky(), 600.0, 300.0, finger: 2)
      tab.finger_move(sky(), 500.0, 330.0, finger: 2)
      tab.finger_up(finger: 2)
      sweep(tab, [(200.0, 330.0), (300.0, 330.0)])
      tab.hover("Shutter")
    },
  )
}

test "a dab, and a flick at an empty sky, each get a word of help" {
  tab = open_night()
  sweep(tab, [(400.0, 200.0), (405.0, 200.0)])
  expect tab.is_visible("Sweep a longer line to hang a curtain.")
  tab.click("Wind")
  sweep(tab, [(250.0, 280.0), (400.0, 280.0)])
  expect tab.is_visible("The wind needs a curtain to stir. Draw one first.")
  expect curtain_count(tab) == 0
}

test "a sweep may dip into the lake and over the toolbar, and come back" {
  tab = open_night()
  sweep(tab, [(150.0, 280.0), (330.0, 280.0), (400.0, 560.0), (470.0, 280.0), (650.0, 280.0)])
  expect curtain_count(tab) == 1 and has_hem_at(tab, 250.0, 280.0) and has_hem_at(tab, 560.0, 280.0)
  expect not is_shutter_open(tab)
}

test "a scribble that runs out of hem is hung as far as it got, with a word why" {
  tab = open_night()
  sweep(tab, List.filled_by(7, i => (if i % 2 == 0 { 50.0 } else { 750.0 }, 100.0 + 30.0 * F64(i))))
  expect curtain_count(tab) == 1 and tab.is_visible("That’s as long as one curtain can be.")
}

test "curls set out from where the flick began, and run its way" {
  tab = open_night()
  draw_level(tab, 280.0)
  tab.click("Wind")
  sweep(tab, [(450.0, 300.0), (200.0, 300.0)])
  wait(2500ms)
  expect has_hem_at(tab, 560.0, 280.0) and has_hem_at(tab, 600.0, 280.0)
  expect [200.0, 240.0, 280.0].any(x => not has_hem_at(tab, x, 280.0))
}

test "a slow flick and a quick one along the same line make different curls" {
  set_time_limit(120s)
  tab = open_night()
  tab.click("Still the night")
  draw_level(tab, 280.0)
  tab.click("Wind")
  pictures = [0s, 1s, 1s].map(pause => {
    start_sweep(tab, [(250.0, 300.0), (400.0, 300.0)])
    wait(pause)
    tab.pointer_up()
    wait(1s)
    picture = snapshot(tab)
    wait(6s)
    picture
  })

  expect pictures[0] != pictures[1] and pictures[1] == pictures[2]
}

test "the other mouse button erases nothing" {
  tab = open_night()
  draw_level(tab, 280.0)
  tab.click("Erase")
  tab.right_click(sky())
  expect curtain_count(tab) == 1
}

test "each tool's hint goes once that tool has done its job, until a reload" {
  set_time_limit(120s)
  tab = open_night()
  for tool in Tool.all {
    tab.click(tool.label)
    sweep(tab, [(400.0, 280.0)])
  }

  for tool in [Tool.draw, :wind, :shape, :erase] {
    tab.click(tool.label)
    expect tab.texts(css(".hint")) == [tool.hint]
    draw_level(tab, 280.0)
    expect tab.count(css(".hint")) == 0
  }

  tab.click("Draw")
  expect tab.count(css(".hint")) == 0
  reload(tab)
  expect tab.texts(css(".hint")) == [Tool.draw.hint]
}
