// The page's own instructions.
import icons { Icon }
import widgets/dialog
import widgets/shortcuts
import ./keys

pub var is_open = false

pub fn open() { @is_open = true }

pub view Guide() {
  <dialog.Dialog class="guide" aria-label="Guide" on.close={@is_open = false}>
    <header>
      <h2>"Watching the lights"</h2>
      <button class="ghost icon" aria-label="Close" on.click={@is_open = false}>
        <Icon name={icons.x}/>
      </button>
    </header>
    <div class="parts">
      <div class="topics">
        <Topic icon={icons.spline} title="Draw">
          "Your line becomes the hem of a curtain, 100 km up. The lower you draw, the further off it "
          "hangs. Double back, and the fold glows where you see it edge-on."
        </Topic>
        <Topic icon={icons.wind} title="Wind">
          "Flick beside a hem, and curls run along it the way that you flicked. Only the nearest "
          "curtain stirs, and it always settles back on your line."
        </Topic>
        <Topic icon={icons.move} title="Shape">
          "Press near a curtain to choose it, and drag to move it. Its panel sets its brightness, "
          "height and color. "
          <kbd>"J"</kbd>
          " and "
          <kbd>"K"</kbd>
          " choose too. Then the arrow keys move it, "
          <kbd>"G"</kbd>
          " stirs it alone, and "
          <kbd>"Delete"</kbd>
          " or "
          <kbd>"Backspace"</kbd>
          " erases it."
        </Topic>
        <Topic icon={icons.aperture} title="Shutter">
          "Hold the round button, or "
          <kbd>"S"</kbd>
          ", for a long exposure. A quick tap locks it open "
          "while you stir the sky. The photo is the average of every frame until it closes."
        </Topic>
      </div>
      <shortcuts.Sheet class="keys" commands={keys.commands}/>
    </div>
  </dialog.Dialog>
}

view Topic(icon: icons.Drawing, title: Str, children: view()) {
  <section class="topic">
    <h3><Icon name={icon}/>{title}</h3>
    <p>children()</p>
  </section>
}
