// The sky that the page shows, and the ways in which it changes.
import widgets/toasts
import ./backup
import ./keeping/local_copy { local_copy }
import ./rules/design { Design, Id }
import ./rules/drawing { Drawing }
import ./rules/edition { Edition }
import ./rules/forms { Form }
import ./rules/gust { Flick }
import ./rules/hem { Hem, Point, Spot }
import ./rules/history { History }
import ./rules/sky { Sky, most_curtains }
import ./shaping

const opening_seed = 9

// A killed browser may lose what's here, and the backup then brings it back. So nothing is saved
// until the watcher changes the sky.
live saved = local_copy(on.outside_change: take_up_saved())

// This shows the history's drawing, apart from a change to one curtain that's being tried out.
pub var sky = Sky {}

// The sky's drawing, with its steps. `saved` has fewer steps if the browser is short of room.
pub var edition = Edition {}
live drawing = @edition.history.drawing

// Until the sky is open, there's nothing in it, and nothing can be hung.
var is_open = false

// The number of the edition that this tab's first change was made to.
var first_changed: Int? = none

// The form of the last sky that the page drew by itself.
var form = Form.river

// Milliseconds of the night so far, which move the rays' shimmer, the stars and the ripples. They
// don't pass while the night is still, though a gust still runs its course.
pub var time = 0
pub var is_still = Window.matches_media("(prefers-reduced-motion: reduce)")

pub live count = @sky.curtains.size
pub live is_stored = not @saved.has_failed
pub live can_undo = @edition.history.can_undo()
pub live can_redo = @edition.history.can_redo()

// Opens the latest sky, which for a first visit is an aurora that's already up. `half_width` is the
// view's, in sky units.
pub fn begin(half_width: F64) {
  await backup.wait_for_reading()
  if @is_open { return }
  catch_up()
  if @saved.read() is some(stored) { return take_up(stored) }
  take_up(Edition {
    history: History { drawing: Drawing(forms.compose(@form, opening_seed, half_width)) },
  })

  welcome_breeze()
}

// Hears what the backup holds, which is later than `saved` if the browser was killed.
pub fn recover(backed_up: Edition) {
  catch_up()
  if backed_up.number <= (@first_changed else @saved.number) { return }
  if @first_changed is none {
    take_up(backed_up)
    return save()
  }

  // It was too slow to wait for, and an older sky has been changed meanwhile. Redo can have that.
  meanwhile = @drawing
  @edition.history = backed_up.history
  @edition.number = max(@edition.number, backed_up.number)
  if @edition.history.change(meanwhile) { _ = @edition.history.undo() }
  show_and_save()
}

fn take_up_saved() {
  if @is_open { take_up(@saved.read() else Edition {}) }
}

fn take_up(stored: Edition) {
  is_redrawn = stored.history.drawing != @drawing
  (@edition, @is_open) = (stored, true)
  if is_redrawn { show() }
}

// Every change begins with this, since a tab that was frozen may not have heard of another's, and
// a key that's still down has yet to make its step.
pub fn catch_up() {
  shaping.end_key_press()
  @saved.read_again()
}

fn show() {
  @sky.hang(@drawing.designs)
  shaping.follow_sky()
}

fn show_and_save() {
  show()
  if @first_changed is none { @first_changed = @edition.number }
  @edition.number = @edition.next_number(Clock.now().ms())
  save()
  backup.follow(@edition.number)
}

fn save() { @saved.save(@edition) }

pub fn drop_inherited_steps() { @saved.drop_old_steps() }

pub fn saved_text() -> Text? { @saved.text() }

// Makes a change that can be undone.
fn redraw(designs: [Design]) {
  if @is_open and @edition.history.change(Drawing { designs }) { show_and_save() }
}

// Whether there's room for another curtain. If there isn't, this says so.
pub fn check_for_room() -> Bool {
  if @count < most_curtains { return true }
  toasts.show("The sky holds {most_curtains} curtains. Erase one to make room.")
  false
}

pub fn hang(hem: Hem) {
  catch_up()
  if check_for_room() { redraw(@drawing.designs + @drawing.newcomers([hem])) }
}

pub fn take_down(near: Spot) {
  catch_up()
  if @sky.nearest(near) is some(position) { remove(position) }
}

pub fn erase(id: Id) {
  catch_up()
  if @sky.position_of(id) is some(position) { remove(position) }
}

fn remove(position: Size) {
  var designs = copy @drawing.designs
  _ = designs.remove(position)
  redraw(designs)
}

// Shows a curtain in another place or with other settings, without making a step.
pub fn try_out(design: Design) { @sky.reshape(design) }

pub fn keep_trial() {
  catch_up()
  redraw(@sky.designs())
}

pub fn drop_trial() { @sky.hang(@drawing.designs) }

pub fn clear() {
  catch_up()
  redraw([])
}

pub fn surprise(half_width: F64) {
  if not @is_open { return }
  catch_up()
  @form = Form.all[(Int(@form) + 1) % Form.all.size]
  redraw(@drawing.newcomers(forms.compose(@form, Random.below(1_000_000), half_width)))
  welcome_breeze()
}

pub fn step_back() {
  catch_up()
  if @edition.history.undo() { show_and_save() }
}

pub fn step_forward() {
  catch_up()
  if @edition.history.redo() { show_and_save() }
}

pub fn blow(flick: Flick) {
  claim if not (old @sky.curtains).is_empty() { @sky.is_blown_from(old @sky, flick) }

  if check_for_curtain() { @sky.blow(flick) }
}

pub fn blow_somewhere() {
  if not check_for_curtain() { return }
  @sky.blow(random_breeze(@sky.curtains[Random.below(@count)].design.hem))
}

pub fn blow_along(design: Design) {
  position = @sky.position_of(design.id) else return
  @sky.blow_along(position, random_breeze(design.hem))
}

fn random_breeze(hem: Hem) -> Flick {
  points = hem.points
  position = Random.below(points.size)

  // The gust heads for the far end, to give it room.
  toward = points[if position < points.size / 2 { position + 1 } else { position - 1 }]
  breeze(points[position], toward)
}

// A sky that the page draws arrives with a gust, unless the watcher has asked for stillness.
fn welcome_breeze() {
  if @is_still { return }
  points = @sky.curtains[0].design.hem.points
  @sky.blow(breeze(points[points.size / 4], points[points.size / 4 + 1]))
}

fn breeze(at: Point, toward: Point) -> Flick {
  Flick { ..Flick.between(at.spot(), toward.spot(), 0.0), strength: 55 }
}

fn check_for_curtain() -> Bool {
  if not @sky.curtains.is_empty() { return true }
  toasts.show("The wind needs a curtain to stir. Draw one first.")
  false
}

pub fn toggle_stillness() { @is_still = not @is_still }

pub fn advance(elapsed: Size) {
  // Every curtain ages by all of the time, however little, and even while the night is still.
  claim @sky.curtains == (old @sky.curtains).map(curtain => curtain.after(elapsed))
  claim @time == old @time + (if @is_still { 0 } else { elapsed })

  if not @is_still { @time += elapsed }
  if not @sky.is_calm() { @sky.advance(elapsed) }
}
