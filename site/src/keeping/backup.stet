// A copy of the sky in a file, which outlasts a killed browser as local storage may not.
//
// Stet's `:unsent` area makes such a copy too, but doesn't say when there was no room for it.
import browser
import storage
import ./room
import ../rules/edition { Edition }

const key = "backup"

// The browser wouldn't say what's in the backup.
pub data Unavailable {}

// The number of the edition that's in the backup, whichever tab put it there.
live shared_number = storage.slot("backed-up", 0, shows_notice: false)
pub live number = @shared_number.value

// Whether the backup was short of room when it was last written.
pub var is_short = false

// This is none if there's no backup, or it's damaged.
pub fn read() -> Edition? {
  found = match await Storage.get_file(key) {
    :found(file) => edition.read(await Files.read_text(file) else "")
    :missing => none
    :failed(_) => fail Unavailable {}
  }

  found_number = found?.number else 0
  if @number != found_number { @shared_number.set(found_number) }
  found
}

// Writes an edition's text, if that leaves room for any sky. Returns whether it did.
pub fn write_whole(text: Str, number: Int) -> Bool {
  is_written = await room.leaving(room.for_sky, () => await write_text(text, number)) else false
  @is_short = not is_written
  is_written
}

// The sky may use all of the room. Returns whether it was written.
pub fn write_sky_alone(latest: Edition) -> Bool {
  await room.leaving(0, () => await write_within(latest, 0)) else false
}

// Writes the sky again with its nearest steps, for as long as they're wanted.
//
// If there isn't room for the largest sky, the steps leave over half of what there is. A sky that's
// larger than that couldn't be replaced anyway.
pub fn add_steps(latest: Edition, are_wanted: fn() -> Bool) {
  var spare = room.for_sky
  while spare > 0 and are_wanted() {
    outcome = await room.leaving(spare, () => await halve_steps_to_fit(latest, are_wanted))
    if outcome is some(has_all) {
      if has_all and spare == room.for_sky { @is_short = false }
      return
    }

    spare /= 2
  }
}

// Returns true if all of the steps fit. Each try at a file is slow, and keeps the next change
// waiting, so this takes the first that fits and doesn't search on for the most.
fn halve_steps_to_fit(latest: Edition, are_wanted: fn() -> Bool) -> Bool {
  var reach = latest.history.reach()
  while reach > 0 and are_wanted() {
    if await write_within(latest, reach) { return reach == latest.history.reach() }
    reach /= 2
  }

  false
}

fn write_within(latest: Edition, reach: Size) -> Bool {
  await write_text(edition.write(latest.within(reach)), latest.number)
}

fn write_text(text: Str, number: Int) -> Bool {
  is_written = await Storage.set_file(key, File([text], key))
  if is_written { @shared_number.set(number) }
  is_written
}
