// The steps of Undo and Redo belong to the sky, whatever tabs and reloads come between.
import random
import test_tabs { BrowserTab }
import ./watcher { curtain_count, open_another_tab, open_night, reload, sweep }

with test_tabs

type Move = draw | erase | clear | surprise | undo | redo | reload | reopen

// How many curtains a tab shows, and every point of the sky that a new one would open.
fn look_at(tab: BrowserTab) -> (Int, Text) {
  stored = tab.stored(:unsent, "sky") else `{"hems":[]}`
  (curtain_count(tab), stored.lines()[0])
}

// These tests don't look at the picture, so they paint it seldom.
fn slowed(tab: BrowserTab) -> BrowserTab {
  tab.set_frame_rate(1)
  tab
}

test "two tabs move along one list of the skies that have hung" {
  set_time_limit(240s)
  var rng = random.new(each(1, 2, 3))
  var tabs = [slowed(open_night()), slowed(open_another_tab())]
  var skies: List<(Int, Text)> = [look_at(tabs[0])], now = 0
  var moves: List<Move> = [:draw, :draw, :draw, :undo, :undo, :redo] + Move.all + Move.all
  rng.shuffle(edit moves)
  for turn, move in moves {
    which = rng.below(2)
    tab = tabs[which]
    match move {
      :draw => {
        tab.press("d")
        sweep(tab, [(300.0, 100.0 + 10.0 * F64(turn)), (400.0, 200.0)])
      }
      :erase => {
        tab.press("e")
        sweep(tab, [(300.0, 100.0 + F64(rng.below(200)))])
      }
      :clear => tab.press("c")
      :surprise => tab.press("n")
      :undo => {
        tab.press("ctrl+z")
        now = max(now - 1, 0)
      }
      :redo => {
        tab.press("ctrl+shift+z")
        now = min(now + 1, skies.size - 1)
      }
      :reload => reload(tab)
      :reopen => {
        tab.close()
        tabs[which] = slowed(open_another_tab())
      }
    }

    if move is :draw | :surprise or (move is :erase | :clear and skies[now].0 > 0) {
      expect look_at(tab) != skies[now]
      skies = skies[..=now] + [look_at(tab)]
      now += 1
    }

    for other in tabs {
      expect look_at(other) == skies[now] and other.is_enabled("Undo") == (now > 0)
    }
  }
}
