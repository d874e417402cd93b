// The controls along the bottom of the window.
import icons { Icon }
import ./animation
import ./edits
import ./exposure
import ./hand { Tool }
import ./keeping/keeper
import ./night
import ./panel { Panel }
import ./rules/shutter { Grip }

pub view Toolbar() {
  <footer class="dock">
    if exposure.shutter.is_open() {
      <Readout/>
    } else if hand.needs_hint {
      <p class="hint">{hand.tool.hint}</p>
    }
    <Panel/>
    <div class="bar">
      <div class="cluster" role="group" aria-label="Tools">
        for tool in Tool.all {
          <button class="plain tool" aria-pressed={hand.tool == tool} on.click={hand.pick(tool)}>
            <Icon name={icon_of(tool)}/>
            {tool.label}
          </button>
        }
      </div>
      <ShutterButton/>
      <div class="cluster">
        <button class="plain tool" disabled={not keeper.can_undo} on.click={edits.step_back()}>
          <Icon name={icons.undo_2}/>
          "Undo"
        </button>
        <button class="plain tool" disabled={not keeper.can_redo} on.click={edits.step_forward()}>
          <Icon name={icons.redo_2}/>
          "Redo"
        </button>
        <button class="plain tool" disabled={night.count == 0} on.click={edits.clear()}>
          <Icon name={icons.moon}/>
          "Clear"
        </button>
        <button class="plain tool" on.click={edits.surprise(animation.lens.half_width())}>
          <Icon name={icons.sparkles}/>
          "Surprise"
        </button>
      </div>
    </div>
  </footer>
}

view Readout() {
  <p class="hint">
    <span class="timer" role="timer">{exposure.describe(exposure.span)}</span>
    " "
    if exposure.shutter.is_locked() {
      "Press the shutter again to finish"
    } else {
      "Let go to finish"
    }
  </p>
}

// With a handler for moves, the button follows a pointer that slides off it, and hears it lift.
view ShutterButton() {
  var lifted_at: F64? = none

  fn lift(event: PointerEvent) {
    @lifted_at = event.time_stamp
    exposure.release(grip_of(event), event.time_stamp)
  }

  // A click that follows a pointer has been dealt with, but a screen reader's may come alone.
  fn click(event: PointerEvent) {
    if @lifted_at.take() is some(time) and event.time_stamp - time < 1000.0 { return }
    exposure.toggle()
  }

  <button
    class="plain shutter"
    aria-label="Shutter"
    aria-pressed={exposure.shutter.is_open()}
    data-tip="Hold for a long exposure"
    data-tip-keys="S"
    on.pointerdown={if event.button == 0 { exposure.press(grip_of(event), event.time_stamp) }}
    on.pointermove={}
    on.pointerup={lift(event)}
    on.pointercancel={exposure.interrupt(grip_of(event))}
    on.contextmenu.prevent={}
    on.keydown={
      if take_key(event) and not event.repeat { exposure.press(:key(event.code), event.time_stamp) }
    }
    on.keyup={_ = take_key(event)}
    on.click={click(event)}
  >
    <Icon name={icons.aperture}/>
  </button>
}

fn grip_of(event: PointerEvent) -> Grip {
  if event.touch or event.pen { :touch(event.id) } else { :pointer(event.id) }
}

// Whether this is a key that would click the button. It holds the shutter instead, until
// `keys.release` hears it come up.
fn take_key(event: KeyEvent) -> Bool {
  if event.key is not ("Enter" | " ") { return false }
  event.prevent_default()
  true
}

table icon_of(tool: Tool) -> icons.Drawing {
  :draw  => icons.spline
  :wind  => icons.wind
  :erase => icons.eraser
  :shape => icons.move
}
