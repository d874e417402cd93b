// The sky that the page shows, and the ways in which it changes.
import json { Json }
import storage
import extra/undo
import widgets/toasts
import ./rules/forms { Form }
import ./rules/gust { Flick }
import ./rules/hem { Hem, Point, Spot }
import ./rules/sky { Sky }

// More than this would be slow to paint, and would add up to a white sky.
const most_curtains = 12

const opening_seed = 9

// What the watcher has drawn, which is kept for the next visit.
data Drawing { hems: List<Hem> = [] } where hems.size <= most_curtains
Drawing is Json

// This area outlasts a killed browser. What that took comes back just after the page opens, as an
// outside change, so nothing is saved until the watcher changes the sky.
live saved = storage.slot("sky", Drawing {}, area: :unsent, on.outside_change: take_up_saved())

// Where earlier versions of the page kept the sky. It stands in until there's one in `saved`.
live inherited = storage.slot(
  "drawing",
  Drawing {},
  on.outside_change: if @saved.found is none { take_up_saved() },
)

pub var sky = Sky {}
var history = undo.History<List<Hem>>.new(max_steps: 100)

// The form of the last sky that the page drew by itself.
var form = Form.river

// Milliseconds of the night so far, which move the rays' shimmer, the stars and the ripples. They
// don't pass while the night is still, though a gust still runs its course.
pub var time = 0
pub var is_still = Window.matches_media("(prefers-reduced-motion: reduce)")

pub live count = @sky.curtains.size
pub live is_stored = not @saved.has_failed
pub live can_undo = @history.can_undo()
pub live can_redo = @history.can_redo()

// A first visit opens on an aurora that's already up. `half_width` is the view's, in sky units.
pub fn begin(half_width: F64) {
  if @saved.found is not none or @inherited.found is not none { return take_up_saved() }
  @sky.hang(forms.compose(@form, opening_seed, half_width))
  welcome_breeze()
}

// This tab's history no longer applies, and Undo would erase another tab's work.
fn take_up_saved() {
  @sky.hang((@saved.found else @inherited.value).hems)
  @history.clear()
}

fn show(hems: [Hem]) {
  @sky.hang(hems)
  @saved.set(Drawing { hems })
}

// Makes a change that can be undone.
fn redraw(hems: [Hem]) {
  if hems == @sky.hems() { return }
  @history.record(@sky.hems())
  show(hems)
}

// Whether there's room for another curtain. If there isn't, this says so.
pub fn check_for_room() -> Bool {
  if @count < most_curtains { return true }
  toasts.show("The sky holds {most_curtains} curtains. Erase one to make room.")
  false
}

pub fn hang(hem: Hem) {
  if check_for_room() { redraw(@sky.hems() + [hem]) }
}

pub fn take_down(near: Spot) {
  position = @sky.nearest(near) else return
  var hems = @sky.hems()
  _ = hems.remove(position)
  redraw(hems)
}

pub fn clear() { redraw([]) }

pub fn surprise(half_width: F64) {
  @form = Form.all[(Int(@form) + 1) % Form.all.size]
  redraw(forms.compose(@form, Random.below(1_000_000), half_width))
  welcome_breeze()
}

pub fn step_back() {
  var hems = @sky.hems()
  if @history.undo(edit hems) { show(hems) }
}

pub fn step_forward() {
  var hems = @sky.hems()
  if @history.redo(edit hems) { show(hems) }
}

pub fn blow(flick: Flick) {
  claim if not (old @sky.curtains).is_empty() { @sky.is_blown_from(old @sky, flick) }

  if check_for_curtain() { @sky.blow(flick) }
}

pub fn blow_somewhere() {
  if not check_for_curtain() { return }
  points = @sky.curtains[Random.below(@count)].hem.points
  position = Random.below(points.size)

  // The gust heads for the far end, to give it room.
  toward = points[if position < points.size / 2 { position + 1 } else { position - 1 }]
  @sky.blow(breeze(points[position], toward))
}

// A sky that the page draws arrives with a gust, unless the watcher has asked for stillness.
fn welcome_breeze() {
  if @is_still { return }
  points = @sky.curtains[0].hem.points
  @sky.blow(breeze(points[points.size / 4], points[points.size / 4 + 1]))
}

fn breeze(at: Point, toward: Point) -> Flick {
  Flick { ..Flick.between(at.spot(), toward.spot(), 0.0), strength: 55 }
}

fn check_for_curtain() -> Bool {
  if not @sky.curtains.is_empty() { return true }
  toasts.show("The wind needs a curtain to stir. Draw one first.")
  false
}

pub fn toggle_stillness() { @is_still = not @is_still }

pub fn advance(elapsed: Size) {
  // Every curtain ages by all of the time, however little, and even while the night is still.
  claim @sky.curtains == (old @sky.curtains).map(curtain => curtain.after(elapsed))
  claim @time == old @time + (if @is_still { 0 } else { elapsed })

  if not @is_still { @time += elapsed }
  if not @sky.is_calm() { @sky.advance(elapsed) }
}
