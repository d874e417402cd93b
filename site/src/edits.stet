// The ways in which the watcher changes the drawing.
import widgets/toasts
import ./keeping/keeper
import ./night
import ./rules/design { Design, Id }
import ./rules/drawing { Drawing }
import ./rules/forms { Form }
import ./rules/hem { Hem, Spot }
import ./rules/sky { most_curtains }
import ./wind

const opening_seed = 9

// The form of the last sky that the page drew by itself.
var form = Form.river

// Opens the latest sky, which for a first visit is an aurora that's already up. `half_width` is the
// view's, in sky units.
pub fn begin(half_width: F64) {
  is_first_visit = await keeper.open(() => Drawing(forms.compose(@form, opening_seed, half_width)))
  if is_first_visit { wind.welcome() }
}

// Makes a step, unless `designs_after` gives the curtains that there are already.
fn redraw(designs_after: fn(Drawing) -> List<Design>) -> ignorable Bool {
  keeper.change(history => history.change(Drawing { designs: designs_after(history.drawing) }))
}

// Whether there's room for another curtain. If there isn't, this says so.
pub fn check_for_room() -> Bool {
  if night.count < most_curtains { return true }
  toasts.show("The sky holds {most_curtains} curtains. Erase one to make room.")
  false
}

pub fn hang(hem: Hem) {
  redraw(drawing => {
    if check_for_room() { drawing.designs + drawing.newcomers([hem]) } else { drawing.designs }
  })
}

pub fn take_down(near: Spot) { redraw(drawing => without(drawing, night.sky.nearest(near))) }

pub fn erase(id: Id) {
  redraw(drawing => without(drawing, night.sky.position_of(id)))
}

fn without(drawing: Drawing, position: Size?) -> List<Design> {
  var designs = copy drawing.designs
  if position is some(found) { _ = designs.remove(found) }
  designs
}

// A trial is what `night.try_out` has shown.
pub fn keep_trial() { redraw(_ => night.sky.designs()) }

pub fn drop_trial() { night.show(keeper.drawing) }

pub fn clear() { redraw(_ => []) }

pub fn surprise(half_width: F64) {
  if redraw(drawing => drawing.newcomers(next_surprise(half_width))) { wind.welcome() }
}

fn next_surprise(half_width: F64) -> List<Hem> {
  @form = Form.all[(Int(@form) + 1) % Form.all.size]
  forms.compose(@form, Random.below(1_000_000), half_width)
}

pub fn step_back() { keeper.change(history => history.undo()) }

pub fn step_forward() { keeper.change(history => history.redo()) }
