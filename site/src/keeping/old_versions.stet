// The sky as earlier versions of the page kept it in local storage.
//
// Each version has its own key, so that a tab with an older one can't strip a later one's sky.
import storage
import ../rules/drawing { Drawing }
import ../rules/history { History }
import ../rules/history_text
import ../rules/old_sky { DrawingV1 }

// Version 1 kept hems, version 2 added their steps, and version 3 added their settings.
const v1_key = "drawing"
const v2_key = "sky"
const v3_key = "curtains"

pub helper old_versions(on.change) {
  // Steps may run to megabytes, so those versions are left as text unless they're needed. Each has
  // a call of its own, since Stet only guards a slot whose key is a constant there.
  live v1 = storage.slot(v1_key, DrawingV1 {}, on.outside_change: on.change())
  live v2 = storage.slot(v2_key, "", read_raw, write_raw, :unsent, on.outside_change: on.change())
  live v3 = storage.slot(v3_key, "", read_raw, write_raw, :unsent, on.outside_change: on.change())

  // The latest version's sky that can be read.
  pub fn read() -> History? {
    if history_text.read(@v3.value) is some(found) { return found }
    if old_sky.read_v2(@v2.value) is some(found) { return found }
    History { drawing: Drawing((try @v1.found).hems) }
  }

  pub fn read_again() {
    @v3.read_again()
    @v2.read_again()
  }

  // Their steps were taken over with their sky, so they needn't take up room twice.
  pub fn drop_steps() {
    for key in [v3_key, v2_key] { _ = Storage.set(:unsent, "{key}.replaced", none) }
    read_again()
    keep_first_line(@v3)
    keep_first_line(@v2)
  }
}

// That line is the drawing, and the rest are its steps.
fn keep_first_line(slot: storage.slot<Text>) {
  if slot.value.cut('\n') is (drawing, some(_)) { slot.set("{drawing}") }
}

fn read_raw(text: Str) -> Text? { text }

fn write_raw(text: Text) -> Text { text }
