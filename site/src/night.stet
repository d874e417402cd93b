// The sky that the page shows, and the ways in which it changes.
import storage
import widgets/toasts
import ./rules/forms { Form }
import ./rules/gust { Flick }
import ./rules/hem { Hem, Point, Spot }
import ./rules/history { Drawing, History, most_curtains }
import ./rules/history_text
import ./rules/sky { Sky }

const opening_seed = 9

// This area outlasts a killed browser. What that took comes back just after the page opens, as an
// outside change, so nothing is saved until the watcher changes the sky.
live saved = storage.slot(
  "sky",
  History {},
  from_text: history_text.read,
  to_text: history_text.write,
  area: :unsent,
  on.outside_change: take_up_saved(),
)

// Where earlier versions of the page kept the sky. It stands in until there's one in `saved`.
live inherited = storage.slot(
  "drawing",
  Drawing {},
  on.outside_change: if @saved.found is none { take_up_saved() },
)

pub var sky = Sky {}

// The sky's drawn lines, with their steps. `saved` has fewer steps if the browser is short of room.
var history = History {}

// The form of the last sky that the page drew by itself.
var form = Form.river

// Milliseconds of the night so far, which move the rays' shimmer, the stars and the ripples. They
// don't pass while the night is still, though a gust still runs its course.
pub var time = 0
pub var is_still = Window.matches_media("(prefers-reduced-motion: reduce)")

pub live count = @sky.curtains.size
pub live is_stored = not @saved.has_failed
pub live can_undo = @history.can_undo()
pub live can_redo = @history.can_redo()

// A first visit opens on an aurora that's already up. `half_width` is the view's, in sky units.
pub fn begin(half_width: F64) {
  if @saved.found is not none or @inherited.found is not none { return take_up_saved() }
  take_up(History { drawing: Drawing { hems: forms.compose(@form, opening_seed, half_width) } })
  welcome_breeze()
}

fn take_up_saved() {
  take_up(@saved.found else History { drawing: @inherited.value })
}

fn take_up(history: History) {
  @history = history
  @sky.hang(history.drawing.hems)
}

// Every change begins with this, since a tab that was frozen may not have heard of another's.
fn catch_up() { @saved.read_again() }

fn show_and_save() {
  @sky.hang(@history.drawing.hems)
  if not save(@history) { save_what_fits() }
}

// Saves the sky with as many of its nearest steps as there's room for, which may be none.
fn save_what_fits() {
  // The slot keeps a copy here of steps that it couldn't read, and those mustn't crowd out the sky.
  _ = Storage.set(:unsent, "sky.replaced", none)

  var fitting = 0, too_many = @history.reach() + 1
  while too_many - fitting > 1 {
    reach = (fitting + too_many) / 2
    if save(@history.within(reach)) { fitting = reach } else { too_many = reach }
  }

  _ = save(@history.within(fitting))
}

fn save(history: History) -> Bool {
  @saved.set(history)
  not @saved.has_failed
}

// Makes a change that can be undone.
fn redraw(hems: [Hem]) {
  if @history.change(Drawing { hems }) { show_and_save() }
}

// Whether there's room for another curtain. If there isn't, this says so.
pub fn check_for_room() -> Bool {
  if @count < most_curtains { return true }
  toasts.show("The sky holds {most_curtains} curtains. Erase one to make room.")
  false
}

pub fn hang(hem: Hem) {
  catch_up()
  if check_for_room() { redraw(@sky.hems() + [hem]) }
}

pub fn take_down(near: Spot) {
  catch_up()
  position = @sky.nearest(near) else return
  var hems = @sky.hems()
  _ = hems.remove(position)
  redraw(hems)
}

pub fn clear() {
  catch_up()
  redraw([])
}

pub fn surprise(half_width: F64) {
  catch_up()
  @form = Form.all[(Int(@form) + 1) % Form.all.size]
  redraw(forms.compose(@form, Random.below(1_000_000), half_width))
  welcome_breeze()
}

pub fn step_back() {
  catch_up()
  if @history.undo() { show_and_save() }
}

pub fn step_forward() {
  catch_up()
  if @history.redo() { show_and_save() }
}

pub fn blow(flick: Flick) {
  claim if not (old @sky.curtains).is_empty() { @sky.is_blown_from(old @sky, flick) }

  if check_for_curtain() { @sky.blow(flick) }
}

pub fn blow_somewhere() {
  if not check_for_curtain() { return }
  points = @sky.curtains[Random.below(@count)].hem.points
  position = Random.below(points.size)

  // The gust heads for the far end, to give it room.
  toward = points[if position < points.size / 2 { position + 1 } else { position - 1 }]
  @sky.blow(breeze(points[position], toward))
}

// A sky that the page draws arrives with a gust, unless the watcher has asked for stillness.
fn welcome_breeze() {
  if @is_still { return }
  points = @sky.curtains[0].hem.points
  @sky.blow(breeze(points[points.size / 4], points[points.size / 4 + 1]))
}

fn breeze(at: Point, toward: Point) -> Flick {
  Flick { ..Flick.between(at.spot(), toward.spot(), 0.0), strength: 55 }
}

fn check_for_curtain() -> Bool {
  if not @sky.curtains.is_empty() { return true }
  toasts.show("The wind needs a curtain to stir. Draw one first.")
  false
}

pub fn toggle_stillness() { @is_still = not @is_still }

pub fn advance(elapsed: Size) {
  // Every curtain ages by all of the time, however little, and even while the night is still.
  claim @sky.curtains == (old @sky.curtains).map(curtain => curtain.after(elapsed))
  claim @time == old @time + (if @is_still { 0 } else { elapsed })

  if not @is_still { @time += elapsed }
  if not @sky.is_calm() { @sky.advance(elapsed) }
}
