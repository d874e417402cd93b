import test_tabs { wait }
import ../rules/samples { drawing_of, old_hem, old_history }
import ../watcher { curtain_count, draw_level, has_hem_at, open_night, open_still_night, reload }

with test_tabs

// Two level lines, as the page used to store them. They're 280 and 120 pixels down a test's window.
fn old_sky() -> Text { `{"hems":[` + old_hem(3137) + "," + old_hem(7059) + "]}" }

test "a sky that an earlier version stored opens with nothing to undo, until it's changed" {
  tab = open_night()
  tab.store(:local, "drawing", old_sky())
  wait(100ms)
  for _ in 0..2 {
    expect curtain_count(tab) == 2 and tab.is_disabled("Undo")
    expect has_hem_at(tab, 400.0, 280.0) and has_hem_at(tab, 400.0, 120.0)
    reload(tab)
  }

  tab.click("Clear")
  reload(tab)
  expect curtain_count(tab) == 0
}

test "the steps that an earlier version stored still work, and its own sky is left alone" {
  set_time_limit(120s)
  tab = open_night()
  tab.store(:unsent, "sky", old_history())
  reload(tab)
  expect curtain_count(tab) == 1 and has_hem_at(tab, 400.0, 280.0)
  tab.click("Undo")
  reload(tab)
  expect curtain_count(tab) == 2 and has_hem_at(tab, 400.0, 120.0)
  expect tab.stored(:unsent, "sky") == old_history()

  // A tab that's still running that version clears its sky.
  tab.store(:unsent, "sky", `{"hems":[]}`)
  for count in [1, 2] {
    tab.click("Redo")
    expect curtain_count(tab) == count
  }
}

test "a sky from before there was a backup opens with its steps, and is left alone" {
  tab = open_night()
  var earlier = History {}
  for count in 1..=2 { _ = earlier.change(drawing_of([3137, 7059][..count])) }
  tab.store(:unsent, "curtains", history_text.write(earlier))
  for count in [2, 1, 0] {
    reload(tab)
    expect curtain_count(tab) == count
    tab.press("ctrl+z")
  }

  expect tab.stored(:unsent, "curtains") == history_text.write(earlier)
}

test "of the skies that earlier versions stored, the latest that can be read opens" {
  tab = open_still_night()
  three = History { drawing: drawing_of([2000, 4000, 6000]) }
  tab.store(:local, "drawing", `{"hems":[` + old_hem(3137) + "]}")
  tab.store(:unsent, "sky", old_sky())
  tab.store(:unsent, "curtains", history_text.write(three))
  reload(tab)
  expect curtain_count(tab) == 3
  for (key, count) in [("curtains", 2), ("sky", 1)] {
    tab.store(:unsent, key, "junk")
    reload(tab)
    expect curtain_count(tab) == count
  }
}

test "a first change carries on from an earlier version's sky, though the tab didn't hear of it" {
  tab = open_still_night()
  (key, text) = each(
    ("sky", old_sky()),
    ("curtains", history_text.write(History { drawing: drawing_of([3137, 7059]) })),
  )
  tab.store(:unsent, key, text, is_heard: false)
  expect curtain_count(tab) == 0
  draw_level(tab, 200.0)
  expect curtain_count(tab) == 3
}
