// The settings of the chosen curtain.
import icons { Icon }
import ./rules/look { Color, Setting }
import ./shaping { Handle }

pub view Panel() {
  settings = shaping.chosen?.look else return

  <section class="panel" aria-label="Curtain settings">
    <Slider scale={:brightness} percent={settings.brightness}/>
    <Slider scale={:height} percent={settings.height}/>
    <div class="colors" role="group" aria-label="Color">
      for color in Color.all {
        <button
          class="plain color color-{color.name}"
          aria-pressed={settings.color == color}
          on.click={shaping.adjust_at_once(:color(color))}
        >
          {color.label}
        </button>
      }
    </div>
    <button class="ghost icon close" aria-label="Close settings" on.click={shaping.end_choice()}>
      <Icon name={icons.x}/>
    </button>
  </section>
}

table Scale  | label: Str   | least: Int | most: Int {
  brightness | "Brightness" | 10         | 200
  height     | "Height"     | 50         | 150
}

// The browser's slider reports a change for each repeat of a key, and goes on following a pointer
// whose drag has been dropped. So this keeps track of what's pressing it.
view Slider(scale: Scale, percent: Int) {
  var pointer: Handle? = none
  var key: Handle? = none

  fn press(event: PointerEvent) {
    if event.button != 0 or @pointer is not none { return }
    @pointer = :slider(event.id)
    shaping.take_hold(:slider(event.id))
  }

  fn lift(event: PointerEvent) {
    if @pointer == :slider(event.id) { @pointer = none }
    shaping.let_go(:slider(event.id))
  }

  fn lose(event: PointerEvent) {
    shaping.drop(:slider(event.id))
    lift(event)
  }

  fn press_key(event: KeyEvent) {
    if not (event.key.starts_with("Arrow") or event.key is "Home" | "End" | "PageUp" | "PageDown") {
      return
    }

    event.stop_propagation()
    @key = :key(event.code)
    if not event.repeat { shaping.take_hold(:key(event.code)) }
  }

  fn slide(to: Int) {
    setting: Setting = if scale == :brightness { :brightness(to) } else { :height(to) }
    match @key else @pointer {
      some(handle) => shaping.adjust(handle, setting)
      none => shaping.adjust_at_once(setting)
    }
  }

  <div class="slider">
    <div class="reading" aria-hidden="true">{scale.label}<b>"{percent}%"</b></div>
    <input
      type="range"
      aria-label={scale.label}
      aria-valuetext="{percent}%"
      min={scale.least}
      max={scale.most}
      step="10"
      value={percent}
      on.input={slide(value)}
      on.pointerdown={press(event)}
      on.pointerup={lift(event)}
      on.pointercancel={lose(event)}
      on.keydown={press_key(event)}
      on.keyup={@key = none}
      on.blur={@key = none}
    />
  </div>
}
