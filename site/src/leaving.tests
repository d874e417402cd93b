// Whatever the watcher has made has to outlast a reload, unless the browser asks first.
import test_tabs { BrowserTab, wait }
import ./watcher { curtain_count, draw_level, expose, is_shutter_open, open_night, reload }

with test_tabs

type Step = draw | take_photo | press_shutter | let_frames_pass | hide | fill_storage | free_storage

// What a later visit should find.
data Work { curtains: Int = 0, photos: Int = 0 }

fn work_in(tab: BrowserTab) -> Work {
  Work { curtains: curtain_count(tab), photos: tab.texts("Album")[0].to_int() else 0 }
}

fn make(tab: BrowserTab, steps: [Step]) -> Work {
  var work = Work {}
  for step in steps {
    match step {
      :draw => {
        draw_level(tab, 280.0 - 60.0 * F64(work.curtains))
        work.curtains += 1
      }
      :take_photo => {
        expose(tab, 200ms)
        work.photos += 1
      }
      :press_shutter => {
        tab.click("Shutter")
        if is_shutter_open(tab) { work.photos += 1 }
      }
      :let_frames_pass => wait(200ms)
      :hide => {
        tab.hide()
        wait(1s)
        tab.show()
      }
      :fill_storage => tab.set_storage_full(true)
      :free_storage => tab.set_storage_full(false)
    }
  }

  work
}

test "the browser asks before a reload while anything isn't stored" {
  set_time_limit(180s)
  steps: List<Step> = each(
    [:press_shutter, :let_frames_pass],
    [:press_shutter, :let_frames_pass, :press_shutter],
    [:fill_storage, :take_photo],
    [:fill_storage, :take_photo, :free_storage, :take_photo],
    [:fill_storage, :draw],
  )
  tab = open_night()
  _ = make(tab, steps)
  tab.reload()
  expect tab.browser_messages() == ["Leave site?"]
}

test "once it's all stored, a reload asks nothing and loses nothing" {
  set_time_limit(180s)
  steps: List<Step> = each(
    [:draw, :take_photo],
    [:press_shutter, :let_frames_pass, :hide],
    [:fill_storage, :draw, :free_storage, :draw],
  )
  tab = open_night()
  made = make(tab, steps)
  reload(tab)
  expect tab.browser_messages() == [] and work_in(tab) == made
}
