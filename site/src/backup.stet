// A copy of the sky that outlasts a killed browser, as its slot in local storage may not.
//
// Stet's `:unsent` area makes such a copy too, but doesn't say when there was no room for it.
import browser
import storage
import widgets/toasts
import ./night
import ./room
import ./rules/edition { Edition }

const key = "backup"

// A change is safe within two seconds, or else the page has said so by then.
const time_to_warn = 1500ms

// How long another tab is given to back up its own change. It may have been closed first.
const time_for_other_tab = 1s

// Storage that takes longer than this to answer may never do so.
const time_to_read = 3s

// The number of the edition that's in the backup, whichever tab put it there.
live kept = storage.slot("backed-up", 0, shows_notice: false)

// Whether the first try at reading the backup is over.
var has_answered = false

// The number of this tab's latest change.
var own_number = 0

// The latest edition that was refused, or that should be in the backup by now.
var overdue_number = 0

// Whether the last backup was short of room.
var is_short = false

task keep_up {
  var is_read = await read_back(), number = 0
  @has_answered = true
  loop {
    await until night.edition.number != number
    number = night.edition.number
    if number != @own_number and not await is_left_behind(number) { continue }

    // A backup that couldn't be read may have a later sky, so it mustn't be replaced.
    if not is_read { is_read = await read_back() }
    if not (is_read and await write(night.edition)) { @overdue_number = number }
  }
}

// If nothing could be saved at all, the slot's own notice says so.
task warn {
  run while @kept.value < @overdue_number and night.is_stored
  restart on @overdue_number

  _ = await toasts.show_with_button(
    "This browser couldn’t keep the sky safe from a crash.",
    "OK",
    kind: :warning,
  )
}

pub fn wait_for_reading() {
  await race(() => await sleep(time_to_read), () => { await until @has_answered })
}

// Hears that this tab has made a change.
pub action follow(number: Int) {
  overlap if running

  @own_number = number
  await sleep(time_to_warn)
  @overdue_number = max(@overdue_number, number)
}

// Returns false if the browser wouldn't say what's there.
fn read_back() -> Bool {
  backup = match await Storage.get_file(key) {
    :found(file) => edition.read(await Files.read_text(file) else "")
    :missing => none
    :failed(_) => return false
  }

  number = backup?.number else 0
  if @kept.value != number { @kept.set(number) }
  if backup is some(found) { night.recover(found) }
  true
}

// Whether an edition from elsewhere is still the latest after a while, and hasn't been backed up.
fn is_left_behind(number: Int) -> Bool {
  await race(
    () => await sleep(time_for_other_tab),
    () => { await until night.edition.number != number },
  )

  night.edition.number == number and @kept.value != number
}

// Backs up the sky, and its nearest steps if there's room. Returns false if even the sky won't fit.
fn write(latest: Edition) -> Bool {
  if not @is_short {
    text = night.saved_text() else edition.write(latest)
    if await room.leaving(room.for_sky, () => await put_text(text, latest.number)) { return true }
    @is_short = true
    night.drop_inherited_steps()
  }

  // Finding how many steps fit takes a while, and the sky can't wait for that.
  if not await room.leaving(0, () => await put(latest.within(0))) { return false }
  await add_steps(latest)
  true
}

// If there isn't room for the largest sky, the steps leave over half of what there is. A sky that's
// larger than that couldn't be replaced anyway.
fn add_steps(latest: Edition) {
  var spare = room.for_sky
  while spare > 0 and is_current(latest) {
    has_room = await room.leaving(spare, () => {
      if await put_what_fits(latest) and spare == room.for_sky { @is_short = false }
      true
    })

    if has_room { return }
    spare /= 2
  }
}

// Halves the steps until they fit, and returns true if all of them did.
fn put_what_fits(latest: Edition) -> Bool {
  var reach = latest.history.reach()
  while reach > 0 and is_current(latest) {
    if await put(latest.within(reach)) { return reach == latest.history.reach() }
    reach /= 2
  }

  false
}

// A later change doesn't wait for this one's steps.
fn is_current(latest: Edition) -> Bool { night.edition.number == latest.number }

fn put(backup: Edition) -> Bool { await put_text(edition.write(backup), backup.number) }

fn put_text(text: Str, number: Int) -> Bool {
  is_stored = await Storage.set_file(key, File([text], key))
  if is_stored { @kept.set(number) }
  is_stored
}
