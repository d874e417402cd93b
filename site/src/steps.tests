// The steps of Undo and Redo belong to the sky, whatever tabs and reloads come between.
import random
import test_tabs { BrowserTab }
import ./watcher {
  curtain_count, open_another_tab, open_night, reload, store_sky, stored_sky, sweep,
}

with test_tabs

type Move = draw | erase | clear | surprise | nudge | dim | undo | redo | reload | reopen

// How many curtains a tab shows, and every point of the sky that a new one would open.
fn look_at(tab: BrowserTab) -> (Int, Text) {
  stored = stored_sky(tab) else `{"designs":[]}`
  (curtain_count(tab), stored.lines()[0])
}

// These tests don't look at the picture, so they paint it seldom.
fn slowed(tab: BrowserTab) -> BrowserTab {
  tab.set_frame_rate(1)
  tab
}

test "two tabs move along one list of the skies that have hung" {
  set_time_limit(240s)
  var rng = random.new(each(1, 2, 3))
  var tabs = [slowed(open_night()), slowed(open_another_tab())]
  var skies: List<(Int, Text)> = [look_at(tabs[0])], now = 0
  var moves: List<Move> = [:draw, :draw, :draw, :undo, :undo, :redo] + Move.all + Move.all
  rng.shuffle(edit moves)
  for turn, move in moves {
    which = rng.below(2)
    tab = tabs[which]
    match move {
      :draw => {
        tab.press("d")
        sweep(tab, [(300.0, 100.0 + 10.0 * F64(turn)), (400.0, 200.0)])
      }
      :erase => {
        tab.press("e")
        sweep(tab, [(300.0, 100.0 + F64(rng.below(200)))])
      }
      :clear => tab.press("c")
      :surprise => tab.press("n")
      :nudge => for key in ["k", "left"] { tab.press(key) }
      :dim => if skies[now].0 > 0 {
        tab.press("j")
        tab.press_in("Brightness", "left")
        tab.click("Close settings")
      }
      :undo => {
        tab.press("ctrl+z")
        now = max(now - 1, 0)
      }
      :redo => {
        tab.press("ctrl+shift+z")
        now = min(now + 1, skies.size - 1)
      }
      :reload => reload(tab)
      :reopen => {
        tab.close()
        tabs[which] = slowed(open_another_tab())
      }
    }

    if move is :draw | :surprise or (move is :erase | :clear | :nudge | :dim and skies[now].0 > 0) {
      expect look_at(tab) != skies[now]
      skies = skies[..=now] + [look_at(tab)]
      now += 1
    }

    for other in tabs {
      expect look_at(other) == skies[now] and other.is_enabled("Undo") == (now > 0)
      expect other.is_enabled("Redo") == (now < skies.size - 1)
    }
  }
}

test "a tab that missed another's change carries on from it" {
  set_time_limit(120s)
  tab = slowed(open_night())
  tab.press("n")
  behind = stored_sky(tab)
  sweep(tab, [(300.0, 100.0), (400.0, 100.0)])
  sweep(tab, [(300.0, 200.0), (400.0, 200.0)])
  tab.press("ctrl+z")
  ahead = stored_sky(tab)
  store_sky(tab, behind)
  store_sky(tab, ahead, is_heard: false)
  expect curtain_count(tab) == 2

  (key, count, way_back) = each(
    ("d", 4, "ctrl+z"),
    ("e", 2, "ctrl+z"),
    ("c", 0, "ctrl+z"),
    ("n", 2, "ctrl+z"),
    ("ctrl+z", 2, "ctrl+shift+z"),
    ("ctrl+shift+z", 4, "ctrl+z"),
  )
  tab.press(key)
  if key is "d" | "e" { sweep(tab, [(300.0, 300.0), (400.0, 300.0)]) }
  expect curtain_count(tab) == count
  tab.press(way_back)
  expect curtain_count(tab) == 3
}

test "a hundred steps outlast a reload, and a lone tab has them even if nothing can be stored" {
  set_time_limit(240s)
  tab = slowed(open_night())
  is_full = each(false, true)
  tab.set_storage_full(is_full)
  for _ in 0..50 {
    tab.press("n")
    tab.press("c")
  }

  expect tab.is_visible("Your changes couldn't be saved on this device.") == is_full
  if not is_full { reload(tab) }
  for step in 1..=100 {
    tab.press("ctrl+z")
    expect curtain_count(tab) == 2 * (step % 2)
  }

  expect tab.is_disabled("Undo")
}

test "a sky whose steps are damaged opens with those that can be read" {
  tab = slowed(open_night())
  for y in [100.0, 200.0, 300.0] { sweep(tab, [(300.0, y), (400.0, y)]) }
  stored = stored_sky(tab) else panic("nothing was stored")
  store_sky(tab, stored.replace(`"place":-2,`, "\"junk"))
  reload(tab)
  expect curtain_count(tab) == 3
  tab.click("Undo")
  expect curtain_count(tab) == 2 and tab.is_disabled("Undo")
}
