import test_tabs { BrowserTab, wait }
import ../watcher {
  curtain_count, draw_level, open_another_tab, open_still_night, reload, store_sky, stored_sky,
}

with test_tabs

fn backed_up_sky(tab: BrowserTab) -> Text? { tab.stored_file(key)?.text() }

// Opens the page as it is after a kill, with local storage as it was some changes ago.
fn reopen_with(tab: BrowserTab, stale: Str?) {
  store_sky(tab, stale, is_heard: false)
  reload(tab)
}

test "the backup brings back a sky that local storage has lost, with its steps" {
  tab = open_still_night()
  draw_level(tab, 340.0)
  earlier = stored_sky(tab)
  for y in [260.0, 180.0] { draw_level(tab, y) }
  reopen_with(tab, each(earlier, none, some("junk")))
  for count in [3, 2, 1, 0] {
    expect curtain_count(tab) == count
    tab.press("ctrl+z")
  }
}

test "a backup that's behind, or damaged, gives way to local storage, and is brought up to date" {
  tab = open_still_night()
  draw_level(tab, 340.0)
  earlier = backed_up_sky(tab) else panic("nothing was backed up")
  draw_level(tab, 260.0)
  tab.store_file(key, each(earlier, "junk").bytes)
  reload(tab)
  expect curtain_count(tab) == 2
  wait(1s)
  expect backed_up_sky(tab) == stored_sky(tab)
}

test "a change whose tab was closed at once is backed up by another" {
  tab = open_still_night()
  draw_level(tab, 340.0)
  cleared = edition.write(Edition { number: Clock.now().ms() })
  store_sky(tab, cleared)
  wait(1500ms)
  expect backed_up_sky(tab) == cleared
}

test "two tabs that change the sky by turns leave its latest edition in the backup" {
  tabs = [open_still_night(), open_another_tab()]
  for turn in 0..9 {
    tabs[turn % 2].press(if turn % 3 == 1 { "c" } else { "n" })
  }

  wait(2s)
  expect backed_up_sky(tabs[0]) == stored_sky(tabs[0]) and curtain_count(tabs[1]) > 0
  expect tabs.all(tab => not tab.screen().contains("keep the sky"))
}
