// What the page tests do and look at, in a window that's small enough to paint quickly.
import test_tabs { BrowserTab, TestColor, css, open_blank_tab, wait }

pub fn sky() -> Text { css("canvas.sky") }

pub fn open_first_visit() -> BrowserTab { visit_in(open_blank_tab()) }

// Opens the page on an empty sky.
pub fn open_night() -> BrowserTab {
  tab = open_blank_tab()
  tab.store(:local, "drawing", `{"hems":[]}`)
  visit_in(tab)
}

// The same, on the smallest phone's touch screen.
pub fn open_on_phone() -> BrowserTab {
  tab = open_blank_tab()
  tab.add_touch_screen()
  tab.store(:local, "drawing", `{"hems":[]}`)
  visit_in(tab, width: 320, height: 568)
}

pub fn open_another_tab() -> BrowserTab { visit_in(open_blank_tab()) }

pub fn reload(tab: BrowserTab) {
  tab.reload()
  wait(300ms)
}

// The horizon of the usual window is at y = 408.
fn visit_in(tab: BrowserTab, width: Int = 800, height: Int = 600) -> BrowserTab {
  tab.resize(width, height)
  tab.set_frame_rate(10)
  tab.visit("/")
  wait(300ms)
  tab
}

// A real screen's rates, each with the time between its frames on a test's clock.
pub const real_screens: [(Int, Duration)] = [(60, 16ms), (120, 8ms)]

// A wait that ends between two frames gets an extra one, so this goes on to a moment at which every
// rate has a frame.
pub fn change_rate(tab: BrowserTab, per_second: Int) {
  tab.set_frame_rate(per_second)
  wait(Duration.from_ms(400 - Clock.now().ms() % 400))
}

pub fn start_sweep(tab: BrowserTab, corners: [(F64, F64)]) {
  for i, (x, y) in corners {
    tab.point_at(sky(), x, y)
    if i == 0 { tab.pointer_down() }
  }
}

pub fn sweep(tab: BrowserTab, corners: [(F64, F64)]) {
  start_sweep(tab, corners)
  tab.pointer_up()
  wait(200ms)
}

pub fn draw_level(tab: BrowserTab, y: F64) { sweep(tab, [(150.0, y), (650.0, y)]) }

// This line is high in the sky, and slopes down to the right.
pub fn draw_slope(tab: BrowserTab) { sweep(tab, [(200.0, 150.0), (600.0, 200.0)]) }

pub fn is_green(color: TestColor) -> Bool { color.g > color.r + 30 and color.g > color.b + 25 }

// Whether a hem hangs here, with green just above it and much less below.
pub fn has_hem_at(tab: BrowserTab, x: F64, y: F64) -> Bool {
  above = tab.color_at(sky(), x, y - 6.0)
  is_green(above) and above.g > 100 and above.g > tab.color_at(sky(), x, y + 8.0).g + 40
}

pub fn curtain_count(tab: BrowserTab) -> Int {
  tab.name_of(sky()).words().list().filter_map(word => word.to_int()).first()
    else panic("the sky's label has no count")
}

// Whether the hem along this level has been moved off its line anywhere.
pub fn is_stirred(tab: BrowserTab, y: F64) -> Bool {
  any step in 0..9 { not has_hem_at(tab, 200.0 + 50.0 * F64(step), y) }
}

pub fn is_shutter_open(tab: BrowserTab) -> Bool {
  pressed = tab.attribute("Shutter", "aria-pressed")
  expect pressed == "true" or pressed == "false"
  pressed == "true"
}

// The caption on the latest photo's card, if there is one once a photo has had time to develop.
pub fn latest_caption(tab: BrowserTab) -> List<Text> {
  wait(300ms)
  tab.texts(css(".latest .caption"))
}

// The caption of the photo that the album is open on, if there is one.
pub fn album_caption(tab: BrowserTab) -> List<Text> { tab.texts(css(".album .caption")) }

// Holds the shutter open by clicking it twice.
pub fn expose(tab: BrowserTab, time: Duration) {
  tab.click("Shutter")
  wait(time)
  tab.click("Shutter")
  wait(300ms)
}

// The whole picture, as the file of a one-frame exposure.
pub fn snapshot(tab: BrowserTab) -> List<u8> {
  expose(tab, 100ms)
  tab.click("Save")
  tab.click("Put away")
  (tab.downloads().last() else panic("nothing was saved")).body
}

// Opens the page on an empty sky, with the night stilled.
pub fn open_still_night() -> BrowserTab {
  tab = open_night()
  tab.press("p")
  tab
}

pub fn choose_at(tab: BrowserTab, x: F64, y: F64) {
  tab.press("v")
  sweep(tab, [(x, y)])
}

pub fn has_choice(tab: BrowserTab) -> Bool { tab.count(css(".mark")) == 1 }

// The points of the chosen curtain's mark.
pub fn mark(tab: BrowserTab) -> List<(F64, F64)> {
  points = tab.attribute(css(".mark"), "points") else panic("the mark has no points")
  numbers = points.replace(",", " ").words().list().filter_map(word => word.to_float())
  numbers.chunks(2).map(pair => (pair[0], pair[1]))
}

// Whether the mark runs straight between these places. A hem ends within three pixels of its
// stroke.
pub fn is_marked(tab: BrowserTab, from: (F64, F64), to: (F64, F64)) -> Bool {
  points = mark(tab)
  slope = (to.1 - from.1) / (to.0 - from.0)
  (points[0].0 - from.0).abs() < 0.5
    and (points[points.size - 1].0 - to.0).abs() < 3.0
    and points.all(((x, y)) => (from.1 + slope * (x - from.0) - y).abs() < 0.5)
}

pub fn is_slope_marked(tab: BrowserTab) -> Bool { is_marked(tab, (200.0, 150.0), (600.0, 200.0)) }

// This isn't taken from the page's code, so that the tests notice if the key there changes.
pub const sky_key = "history"

pub fn stored_sky(tab: BrowserTab) -> Text? { tab.stored(:local, sky_key) }

// Replaces the sky in local storage, as another tab would.
pub fn store_sky(tab: BrowserTab, text: Str?, is_heard: Bool = true) {
  tab.store(:local, sky_key, text, is_heard: is_heard)
}

// How many steps are stored, for Undo and Redo together. The drawing and the number have a line
// each.
pub fn step_count(tab: BrowserTab) -> Int {
  (stored_sky(tab) else panic("nothing is stored")).lines().size - 2
}
