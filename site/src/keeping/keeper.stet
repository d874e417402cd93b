// Keeps the drawing and its steps through reloads, other tabs' changes and a killed browser.
//
// Each change makes an edition with a higher number, and that becomes safe like this:
//
// 1. `publish` saves it in the local copy at once. A reload and other tabs find it there, but a
//    killed browser may lose it.
// 2. `keep_backing_up` writes it, or a later one, to the backup. It's safe once `backup.number` has
//    reached its own number.
// 3. It falls due once that's refused or `time_to_warn` is up. `warn` speaks up while an edition is
//    due and isn't safe.
// 4. When the page next opens, `recover` takes the backup's edition if it's the later of the two.
import widgets/toasts
import ./backup
import ./local_copy { local_copy }
import ../night
import ../rules/drawing { Drawing }
import ../rules/edition { Edition }
import ../rules/history { History }
import ../shaping

// A change is safe within two seconds, or else the page has said so by then.
const time_to_warn = 1500ms

// How long another tab is given to back up its own change. It may have been closed first.
const time_for_other_tab = 1s

// Storage that takes longer than this to answer may never do so.
const time_to_read = 3s

// Nothing is saved here until the watcher changes the sky, since the backup may have a later one.
live local = local_copy(on.outside_change: follow_local_copy())

// The latest edition, with all of its steps. The stored ones have fewer if room is short.
var edition = Edition {}

// The number of this tab's latest edition, which it backs up without waiting for another tab to.
var own_number = 0

// The number of the latest edition that has fallen due.
var due_number = 0

// The number of the edition that this tab's first change was made to. Its own go by the clock, so
// only this can tell whether a backup that's read late is newer than the sky that it opened on.
var starting_number: Int? = none

// Whether the first try at reading the backup is over.
var has_backup_answered = false

// Until the sky is open, there's nothing in it, and nothing can change it.
var is_open = false

pub live drawing = @edition.history.drawing
pub live can_undo = @edition.history.can_undo()
pub live can_redo = @edition.history.can_redo()
pub live is_stored = not @local.has_failed

// Opens the latest sky. If there's none, it opens on `first_drawing`, and returns true.
pub fn open(first_drawing: fn() -> Drawing) -> Bool {
  await race(() => await sleep(time_to_read), () => { await until @has_backup_answered })
  if @is_open { return false }
  catch_up()
  if @local.read() is some(stored) {
    take_up(stored)
    return false
  }

  take_up(Edition { history: History { drawing: first_drawing() } })
  true
}

// The one way to change the sky. `make_step` is given the very latest history, and returns whether
// it changed that, as this does.
pub fn change(make_step: fn(edit History) -> Bool) -> ignorable Bool {
  if not @is_open { return false }
  catch_up()
  if not make_step(edit @edition.history) { return false }
  publish()
  true
}

// A key that's still down has yet to make its step, and a tab that was frozen may not have heard of
// another's.
pub fn catch_up() {
  shaping.end_key_press()
  @local.read_again()
}

fn follow_local_copy() {
  if @is_open { take_up(@local.read() else Edition {}) }
}

fn take_up(stored: Edition) {
  is_redrawn = stored.history.drawing != @drawing
  (@edition, @is_open) = (stored, true)
  if is_redrawn { show() }
}

fn show() {
  night.show(@drawing)
  shaping.follow_sky()
}

// Makes a new edition of the history that this tab has just changed.
fn publish() {
  show()
  if @starting_number is none { @starting_number = @edition.number }
  @edition.number = @edition.next_number(Clock.now().ms())
  @own_number = @edition.number
  @local.save(@edition)
  fall_due(@edition.number)
}

action fall_due(number: Int) {
  overlap if running

  await sleep(time_to_warn)
  @due_number = max(@due_number, number)
}

// If nothing could be saved at all, the local copy's own notice says so.
task warn {
  run while backup.number < @due_number and @is_stored
  restart on @due_number

  _ = await toasts.show_with_button(
    "This browser couldn’t keep the sky safe from a crash.",
    "OK",
    kind: :warning,
  )
}

task keep_backing_up {
  var is_read = await read_backup(), number = 0
  @has_backup_answered = true
  loop {
    await until not is_latest(number)
    number = @edition.number
    if number != @own_number and not await is_left_behind(number) { continue }

    // A backup that couldn't be read may have a later sky, so it mustn't be replaced.
    if not is_read { is_read = await read_backup() }
    if not (is_read and await back_up(@edition)) { @due_number = number }
  }
}

fn is_latest(number: Int) -> Bool { @edition.number == number }

// Whether an edition from elsewhere is still the latest after a while, and hasn't been backed up.
fn is_left_behind(number: Int) -> Bool {
  await race(() => await sleep(time_for_other_tab), () => { await until not is_latest(number) })
  is_latest(number) and backup.number != number
}

// Backs up the sky, and its nearest steps if there's room. Returns false if even the sky won't fit.
fn back_up(latest: Edition) -> Bool {
  if not backup.is_short {
    // The local copy's text is quicker than writing it again.
    text = @local.text() else edition.write(latest)
    if await backup.write_whole(text, latest.number) { return true }
    @local.drop_old_steps()
  }

  // Finding how many steps fit takes a while. The sky can't wait for that, nor can a later change.
  if not await backup.write_sky_alone(latest) { return false }
  await backup.add_steps(latest, () => is_latest(latest.number))
  true
}

// Returns false if the browser wouldn't say what's there.
fn read_backup() -> Bool {
  found = await backup.read() catch backup.Unavailable(_) { return false }
  if found is some(backed_up) { recover(backed_up) }
  true
}

fn recover(backed_up: Edition) {
  catch_up()
  if backed_up.number <= (@starting_number else @local.number) { return }
  if @starting_number is none {
    take_up(backed_up)
    return @local.save(@edition)
  }

  // It was too slow to wait for, and an older sky has been changed meanwhile. Redo can have that.
  meanwhile = @drawing
  @edition.history = backed_up.history
  @edition.number = max(@edition.number, backed_up.number)
  if @edition.history.change(meanwhile) { _ = @edition.history.undo() }
  publish()
}
