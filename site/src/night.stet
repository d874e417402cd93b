// The sky that the page shows, and the ways in which it changes.
import widgets/toasts
import ./keeping/keeper
import ./rules/design { Design, Id }
import ./rules/drawing { Drawing }
import ./rules/forms { Form }
import ./rules/gust { Flick }
import ./rules/hem { Hem, Point, Spot }
import ./rules/sky { Sky, most_curtains }

const opening_seed = 9

// This shows the history's drawing, apart from a change to one curtain that's being tried out.
pub var sky = Sky {}

// The form of the last sky that the page drew by itself.
var form = Form.river

// Milliseconds of the night so far, which move the rays' shimmer, the stars and the ripples. They
// don't pass while the night is still, though a gust still runs its course.
pub var time = 0
pub var is_still = Window.matches_media("(prefers-reduced-motion: reduce)")

pub live count = @sky.curtains.size

// Opens the latest sky, which for a first visit is an aurora that's already up. `half_width` is the
// view's, in sky units.
pub fn begin(half_width: F64) {
  is_first_visit = await keeper.open(() => Drawing(forms.compose(@form, opening_seed, half_width)))
  if is_first_visit { welcome_breeze() }
}

pub fn show(drawing: Drawing) { @sky.hang(drawing.designs) }

// Makes a step, unless `designs_after` gives the curtains that there are already.
fn redraw(designs_after: fn(Drawing) -> List<Design>) -> ignorable Bool {
  keeper.change(history => history.change(Drawing { designs: designs_after(history.drawing) }))
}

// Whether there's room for another curtain. If there isn't, this says so.
pub fn check_for_room() -> Bool {
  if @count < most_curtains { return true }
  toasts.show("The sky holds {most_curtains} curtains. Erase one to make room.")
  false
}

pub fn hang(hem: Hem) {
  redraw(drawing => {
    if check_for_room() { drawing.designs + drawing.newcomers([hem]) } else { drawing.designs }
  })
}

pub fn take_down(near: Spot) { redraw(drawing => without(drawing, @sky.nearest(near))) }

pub fn erase(id: Id) { redraw(drawing => without(drawing, @sky.position_of(id))) }

fn without(drawing: Drawing, position: Size?) -> List<Design> {
  var designs = copy drawing.designs
  if position is some(found) { _ = designs.remove(found) }
  designs
}

// Shows a curtain in another place or with other settings, without making a step.
pub fn try_out(design: Design) { @sky.reshape(design) }

pub fn keep_trial() { redraw(_ => @sky.designs()) }

pub fn drop_trial() { show(keeper.drawing) }

pub fn clear() { redraw(_ => []) }

pub fn surprise(half_width: F64) {
  if redraw(drawing => drawing.newcomers(next_surprise(half_width))) { welcome_breeze() }
}

fn next_surprise(half_width: F64) -> List<Hem> {
  @form = Form.all[(Int(@form) + 1) % Form.all.size]
  forms.compose(@form, Random.below(1_000_000), half_width)
}

pub fn step_back() { keeper.change(history => history.undo()) }

pub fn step_forward() { keeper.change(history => history.redo()) }

pub fn blow(flick: Flick) {
  claim if not (old @sky.curtains).is_empty() { @sky.is_blown_from(old @sky, flick) }

  if check_for_curtain() { @sky.blow(flick) }
}

pub fn blow_somewhere() {
  if not check_for_curtain() { return }
  @sky.blow(random_breeze(@sky.curtains[Random.below(@count)].design.hem))
}

pub fn blow_along(design: Design) {
  position = @sky.position_of(design.id) else return
  @sky.blow_along(position, random_breeze(design.hem))
}

fn random_breeze(hem: Hem) -> Flick {
  points = hem.points
  position = Random.below(points.size)

  // The gust heads for the far end, to give it room.
  toward = points[if position < points.size / 2 { position + 1 } else { position - 1 }]
  breeze(points[position], toward)
}

// A sky that the page draws arrives with a gust, unless the watcher has asked for stillness.
fn welcome_breeze() {
  if @is_still { return }
  points = @sky.curtains[0].design.hem.points
  @sky.blow(breeze(points[points.size / 4], points[points.size / 4 + 1]))
}

fn breeze(at: Point, toward: Point) -> Flick {
  Flick { ..Flick.between(at.spot(), toward.spot(), 0.0), strength: 55 }
}

fn check_for_curtain() -> Bool {
  if not @sky.curtains.is_empty() { return true }
  toasts.show("The wind needs a curtain to stir. Draw one first.")
  false
}

pub fn toggle_stillness() { @is_still = not @is_still }

pub fn advance(elapsed: Size) {
  // Every curtain ages by all of the time, however little, and even while the night is still.
  claim @sky.curtains == (old @sky.curtains).map(curtain => curtain.after(elapsed))
  claim @time == old @time + (if @is_still { 0 } else { elapsed })

  if not @is_still { @time += elapsed }
  if not @sky.is_calm() { @sky.advance(elapsed) }
}
