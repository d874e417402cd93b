import test_tabs { BrowserTab, css, wait }
import ./png_reader { read_png }
import ./watcher {
  choose_at, curtain_count, draw_level, expose, has_hem_at, is_green, latest_caption,
  open_first_visit, open_night, open_on_phone, sky, snapshot, start_sweep, sweep,
}

with test_tabs

test "a sweep hangs a curtain on its line, green below and red above" {
  tab = open_night()
  expect not has_hem_at(tab, 400.0, 280.0)
  draw_level(tab, 280.0)
  expect curtain_count(tab) == 1
  expect [250.0, 400.0, 550.0].all(x => has_hem_at(tab, x, 280.0))
  expect not has_hem_at(tab, 100.0, 280.0) and not has_hem_at(tab, 700.0, 280.0)
  high = tab.color_at(sky(), 400.0, 150.0)
  expect high.r > high.g + 10 and high.r > high.b
}

test "a curtain shines while it's still being drawn" {
  tab = open_night()
  start_sweep(tab, [(150.0, 280.0), (650.0, 280.0)])
  wait(200ms)
  expect has_hem_at(tab, 400.0, 280.0) and curtain_count(tab) == 0
}

test "a sweep that's interrupted leaves nothing, and the next one works" {
  tab = open_night()
  tab.finger_down(sky(), 150.0, 280.0)
  tab.finger_move(sky(), 650.0, 280.0)
  tab.cancel_touch()
  wait(200ms)
  expect curtain_count(tab) == 0 and not has_hem_at(tab, 400.0, 280.0)
  draw_level(tab, 280.0)
  expect curtain_count(tab) == 1
}

test "a second finger doesn't spoil the line" {
  tab = open_night()
  tab.finger_down(sky(), 150.0, 280.0)
  tab.finger_down(sky(), 400.0, 150.0, finger: 2)
  tab.finger_move(sky(), 600.0, 150.0, finger: 2)
  tab.finger_up(finger: 2)
  tab.finger_move(sky(), 650.0, 280.0)
  tab.finger_up()
  wait(200ms)
  expect curtain_count(tab) == 1 and has_hem_at(tab, 400.0, 280.0)
}

test "a curtain keeps its place in the sky when the window changes" {
  tab = open_night()
  draw_level(tab, 280.0)
  tab.resize(700, 900)
  wait(200ms)
  expect has_hem_at(tab, 350.0, 420.0)
}

test "the lake reflects a curtain, more dimly, and only beneath it" {
  tab = open_night()
  expect not is_green(tab.color_at(sky(), 250.0, 510.0))
  sweep(tab, [(100.0, 280.0), (380.0, 280.0)])
  reflection = tab.color_at(sky(), 250.0, 510.0)
  expect is_green(reflection) and reflection.g < tab.color_at(sky(), 250.0, 274.0).g
  expect not is_green(tab.color_at(sky(), 550.0, 510.0))
}

test "curtains drawn in the other order give the very same picture" {
  set_time_limit(120s)
  tab = open_night()
  tab.click("Still the night")
  one = [(150.0, 300.0), (500.0, 200.0), (400.0, 160.0)]
  other = [(650.0, 320.0), (200.0, 180.0)]
  sweep(tab, one)
  alone = snapshot(tab)
  sweep(tab, other)
  together = snapshot(tab)
  tab.click("Clear")
  sweep(tab, other)
  sweep(tab, one)
  expect snapshot(tab) == together and together != alone
}

// Twelve short lines, each with its own patch of sky.
fn short_lines() -> List<List<(F64, F64)>> {
  List.filled_by(12, i => {
    (x, y) = (40.0 + 190.0 * F64(i % 4), 130.0 + 105.0 * F64(i / 4))
    [(x, y), (x + 150.0, y)]
  })
}

test "a full sky shows every curtain, and the same picture when it's drawn backward" {
  set_time_limit(120s)
  tab = open_night()
  tab.click("Still the night")
  pictures = [short_lines(), short_lines().reversed()].map(lines => {
    tab.press("c")
    for line in lines { sweep(tab, line) }
    for line in lines { expect has_hem_at(tab, line[0].0 + 75.0, line[0].1) }
    snapshot(tab)
  })

  expect pictures[0] == pictures[1]
}

test "the last curtain that fits shines among the others while it's being drawn" {
  set_time_limit(120s)
  tab = open_night()
  lines = short_lines()
  for line in lines[..11] { sweep(tab, line) }
  start_sweep(tab, lines[11])
  wait(200ms)
  expect curtain_count(tab) == 11
  for line in lines { expect has_hem_at(tab, line[0].0 + 75.0, line[0].1) }
}

test "after a gust, a still night is pixel for pixel as it was, and a moving one isn't" {
  set_time_limit(120s)
  tab = open_night()
  tab.click("Still the night")
  draw_level(tab, 280.0)
  before = snapshot(tab)
  tab.click("Wind")
  sweep(tab, [(250.0, 280.0), (400.0, 280.0)])
  expect snapshot(tab) != before
  wait(7s)
  expect snapshot(tab) == before
  tab.click("Still the night")
  expect snapshot(tab) != before
}

test "the night starts still for someone who asks for less motion" {
  tab = open_night()
  expect tab.attribute("Still the night", "aria-pressed") == "false"
  tab.set_reduced_motion(true)
  tab.reload()
  expect tab.attribute("Still the night", "aria-pressed") == "true"
}

test "a dense screen gets a sharper picture, with the line still under the pointer" {
  tab = open_night()
  tab.resize(600, 400, pixel_ratio: 2.0)
  wait(200ms)
  sweep(tab, [(100.0, 180.0), (550.0, 180.0)])
  expect tab.attribute(sky(), "width") == "1200" and has_hem_at(tab, 400.0, 180.0)
}

test "the controls and a new photo fit in the window, clear of each other" {
  set_time_limit(120s)
  tab = open_night()
  (width, height) = each(
    (320, 320),
    (320, 568),
    (390, 800),
    (421, 800),
    (461, 800),
    (800, 380),
    (1090, 600),
    (1141, 600),
    (1201, 600),
  )
  tab.resize(width, height)
  expose(tab, 200ms)
  wait(1s)
  expect_apart(tab, [".bar", ".hint", ".latest", "nav", "h1"], width, height)

  // A curtain's settings open, and the timer takes the hint's place.
  tab.press("n")
  choose_at(tab, 100.0, 90.0)
  tab.click("Shutter")
  var parts: List<Str> = [".bar", ".panel", ".hint", "nav", "h1"]
  if height > 360 { parts.push(".latest") } else { expect not tab.is_visible("Save") }
  expect_apart(tab, parts, width, height)
}

fn expect_apart(tab: BrowserTab, parts: [Str], width: Int, height: Int) {
  boxes = parts.map(part => tab.bounding_box(css(part)))
  for i, box in boxes {
    expect box.x >= 0.0 and box.x + box.width <= F64(width)
    expect box.y >= 0.0 and box.y + box.height <= F64(height)
    expect not boxes[..i].any(other => other.overlaps(box))
  }
}

fn expect_easy_to_tap(tab: BrowserTab, selector: Str, width: Int) {
  boxes = tab.bounding_boxes(css(selector))
  for i, box in boxes {
    expect box.width >= 44.0 and box.height >= 44.0
    expect box.x >= 0.0 and box.x + box.width <= F64(width)
    expect box.y >= 0.0 and box.y + box.height <= 568.0
    expect not boxes[..i].any(other => other.overlaps(box))
  }

  expect not tab.overflows_horizontally(css(selector))
}

test "in a narrow window, every control shows whole and is easy to tap" {
  set_time_limit(120s)
  (has_touch, width) = each((true, 320), (false, 320), (true, 421), (true, 461))
  tab = if has_touch { open_on_phone() } else { open_night() }
  tab.resize(width, 568)
  expose(tab, 200ms)
  tab.press("g")
  wait(1s)
  expect_easy_to_tap(tab, "button", width)
  tab.press("n")
  choose_at(tab, 100.0, 200.0)
  expect tab.count(css("input")) == 2
  expect_easy_to_tap(tab, "button, input", width)
  tab.click("Dismiss")
  for dialog in ["Album", "Guide"] {
    tab.click(dialog)
    wait(1s)
    expect_easy_to_tap(tab, "dialog button", width)
    tab.click("Close")
  }
}

test "a phone can shape a curtain during an exposure, whose photo has no mark or panel" {
  set_time_limit(180s)
  tab = open_on_phone()
  tab.tap("Still the night")
  tab.finger_down(sky(), 40.0, 200.0)
  tab.finger_move(sky(), 280.0, 200.0)
  tab.finger_up()
  expect tab.count(css(".hint")) == 0
  classic = read_png(snapshot(tab)).bytes
  tab.tap("Shape")
  tab.finger_down(sky(), 160.0, 200.0)
  tab.finger_up()
  expect_easy_to_tap(tab, "button, input", 320)
  expect tab.bounding_box(css(".panel")).y >= 386.0 * 2.0 / 3.0

  for button in ["Shutter", "Crimson", "Shutter"] {
    tab.tap(button)
    wait(500ms)
  }

  expect latest_caption(tab) == ["1.0 s · 10 frames"]
  tab.tap("Save")
  photo = read_png(tab.downloads()[1].body).bytes
  tab.tap("Close settings")
  crimson = read_png(snapshot(tab)).bytes
  expect crimson != classic
  expect every i in 0..classic.size { photo[i] == (Int(classic[i]) + crimson[i] + 1) / 2 }
}

test "the page holds no more memory as its frames go by" {
  set_time_limit(120s)
  tab = open_night()
  tab.resize(160, 120)
  tab.set_frame_rate(120)
  wait(10s)
  before = tab.memory()
  wait(8s)
  expect tab.memory() - before < 10_000
}

test "the page survives random use" {
  set_time_limit(180s)
  tab = open_first_visit()
  tab.resize(400, 400)
  tab.set_frame_rate(2)
  tab.run_random_steps(60)
  expect tab.title() == "Curtains of Northern Light"
}
