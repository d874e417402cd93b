import random
import test_tabs { BrowserTab, becomes_true, css, open_tab, wait }
import ./png_reader { read_png }
import ./watcher {
  album_caption, draw_level, expose, is_green, open_night, open_still_night, reload, snapshot,
}

with test_tabs

fn confirm_deletion(tab: BrowserTab) { tab.click(css(".confirm button", text: "Delete")) }

test "an empty album says how to take a photo" {
  tab = open_night()
  tab.click("Album")
  expect tab.has_text(css(".album"), "No photos yet.")
  tab.click("Close")
  expect tab.count(css(".album")) == 0
}

test "photos outlast a reload, and Save gives the one that's chosen" {
  set_time_limit(120s)
  tab = open_night()
  draw_level(tab, 280.0)
  expose(tab, 400ms)
  tab.click("Clear")
  expose(tab, 700ms)
  reload(tab)
  expect tab.texts("Album") == ["2"]
  tab.click("Album")
  expect album_caption(tab) == ["0.7 s · 7 frames"]
  tab.click("Save")
  tab.click("0.4 s · 4 frames")
  expect album_caption(tab) == ["0.4 s · 4 frames"]
  tab.click("Save")
  expect tab.downloads().map(file => is_green(read_png(file.body).color_at(400, 274)))
    == [false, true]
  expect tab.downloads()
    .all(file => file.name.starts_with("aurora-") and file.name.ends_with(".png"))
}

test "a photo is deleted only after a yes, and stays deleted" {
  set_time_limit(120s)
  tab = open_night()
  expose(tab, 400ms)
  expose(tab, 700ms)
  tab.click("See it in the album")
  tab.click("Delete photo")
  tab.click("Cancel")
  expect album_caption(tab) == ["0.7 s · 7 frames"]
  tab.click("Delete photo")
  confirm_deletion(tab)
  expect album_caption(tab) == ["0.4 s · 4 frames"]
  reload(tab)
  expect tab.texts("Album") == ["1"]
}

test "a photo that can't be stored can still be saved" {
  tab = open_night()
  tab.set_storage_full(true)
  expose(tab, 400ms)
  expect tab.is_visible("This browser couldn’t keep that photo. Save it before you leave.")
  tab.click("Save")
  expect tab.downloads().size == 1
}

test "once a photo that couldn't be stored is deleted, a reload asks nothing" {
  tab = open_still_night()
  tab.set_storage_full(true)
  expose(tab, 400ms)
  expect tab.is_visible("This browser couldn’t keep that photo. Save it before you leave.")
  tab.click("Album")
  tab.click("Delete photo")
  confirm_deletion(tab)
  expect tab.has_text(css(".album"), "No photos yet.")
  reload(tab)
  expect tab.browser_messages() == []
}

test "a photo from another tab turns up in this one's album" {
  first = open_night()
  second = open_tab("/")
  second.resize(400, 300)
  second.set_frame_rate(10)
  expose(first, 400ms)
  expect becomes_true(1s, () => second.texts("Album") == ["1"])
}

test "two windows that are hidden together each keep their photo" {
  set_time_limit(120s)
  windows = [open_night(), open_night()]
  for tab in windows { tab.click("Shutter") }
  wait(400ms)
  for tab in windows { tab.hide() }
  wait(1s)
  expect open_night().texts("Album") == ["2"]
}

// Each of these windows takes a photo, and they all finish at the same moment.
fn expose_together(count: Int, stagger: Duration) {
  windows = List.filled_by(count, _ => open_night())
  for tab in windows {
    tab.resize(160, 120)
    tab.press("s")
    wait(stagger)
  }

  wait(200ms)
  for tab in windows { tab.hide() }
  wait(1s)
}

test "each photo is listed, chosen and deleted by itself, whatever it shares with another" {
  set_time_limit(180s)
  expose_together(3, each(0ms, 100ms))
  tab = open_night()
  tab.click("Album")
  for left in reverse 1..=3 {
    expect tab.count(css(".strip button")) == left
    for position in 1..=left {
      thumbnail = ".strip button:nth-child({position})"
      tab.click(css(thumbnail))
      expect tab.count(css(".strip [aria-pressed=true]")) == 1
      expect tab.attribute(css(thumbnail), "aria-pressed") == "true"
    }

    tab.click("Delete photo")
    confirm_deletion(tab)
  }

  reload(tab)
  expect tab.texts("Album") == [""]
}

test "a photo whose key has no random word is still shown, and can be deleted" {
  set_time_limit(120s)
  tab = open_night()
  key = "photo/1800000000000-4-400"
  tab.store_file(key, snapshot(tab))
  tab.reload()
  tab.click("Album")
  tab.click("0.4 s · 4 frames")
  tab.click("Delete photo")
  confirm_deletion(tab)
  expect tab.stored_file(key) is none and album_caption(tab) == ["0.1 s · 1 frame"]
}

test "the arrow keys page through the album, from the newest photo" {
  set_time_limit(120s)
  tab = open_night()
  for time in [300ms, 400ms, 500ms] { expose(tab, time) }
  tab.click("Album")
  for (key, caption) in [
    ("right", "0.4 s · 4 frames"),
    ("right", "0.3 s · 3 frames"),
    ("right", "0.3 s · 3 frames"),
    ("left", "0.4 s · 4 frames"),
  ] {
    tab.press_in(css(".zoomable-frame"), key)
    expect album_caption(tab) == [caption]
  }
}

test "a photo from another window doesn't take the place of the one that's being deleted" {
  set_time_limit(120s)
  (first, second) = (open_still_night(), open_still_night())
  expose(first, 5s)
  first.click("Album")
  first.click("Delete photo")
  expose(second, 1s)
  expect first.count(css(".strip button")) == 2 and album_caption(first) == ["5.0 s · 50 frames"]

  second.click("Album")
  second.click("5.0 s · 50 frames")
  second.click("Delete photo")
  confirm_deletion(second)
  wait(100ms)

  // The question has nothing left to ask about.
  expect first.count(css(".confirm")) == 0
  for tab in [first, second] {
    expect tab.count(css(".strip button")) == 1 and album_caption(tab) == ["1.0 s · 10 frames"]
    reload(tab)
    expect tab.texts("Album") == ["1"]
  }
}

// What can happen to an album. `arrive` and `vanish` are another window's doing.
type Event = arrive | vanish | pick | reopen | press_a | ask | cancel | accept

// In these tests a photo is known by its count of frames, and more is newer.
fn key_of(photo: Int) -> Text { "photo/{1_800_000_000_000 + photo}-{photo}-1000" }

fn caption_of(photo: Int) -> Text { "1.0 s · {photo} frames" }

test "an open album stays on its photo, and Delete removes no other, whatever happens meanwhile" {
  set_time_limit(240s)
  var rng = random.new(each(1, 2, 3))
  tab = open_still_night()
  tab.resize(400, 500)
  tab.click("Album")
  var photos = List<Int>(), next = 2, shown: Int? = none, is_asking = false
  events = Event.all[..] + [Event.arrive, :ask]
  for _ in 0..80 {
    event = events[rng.below(events.size)]
    some_photo = photos.get(rng.below(max(photos.size, 1)))
    var gone: Int? = none
    match (event, some_photo, is_asking) {
      (:arrive, _, _) => {
        tab.store_file(key_of(next), "a picture".bytes)
        photos.push(next)
        next += 1
      }
      (:vanish, some(photo), _) => {
        tab.store_file(key_of(photo), none)
        gone = photo
      }
      (:pick, some(photo), false) => {
        tab.click(caption_of(photo))
        shown = photo
      }
      (:reopen, _, false) => {
        for button in ["Close", "Album"] { tab.click(button) }
        shown = photos.last()
      }
      (:press_a, _, _) => tab.press("a")
      (:ask, some(_), false) => {
        tab.click("Delete photo")
        is_asking = true
      }
      (:cancel, _, true) => {
        tab.click("Cancel")
        is_asking = false
      }
      (:accept, _, true) => {
        confirm_deletion(tab)
        gone = shown
      }
      else => continue
    }

    photos.retain(photo => photo != gone)
    if shown is none or shown == gone { (shown, is_asking) = (photos.last(), false) }
    wait(100ms)
    expected: List<Text> = if shown is some(photo) { [caption_of(photo)] } else { [] }
    expect album_caption(tab) == expected
    expect tab.is_visible("Delete this photo?") == is_asking
    expect tab.count(css(".strip button")) == photos.size
  }

  for photo in 2..next {
    expect (tab.stored_file(key_of(photo)) is not none) == photos.has(photo)
  }
}
