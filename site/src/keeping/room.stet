// The browser's room for files, of which some is always left for the sky.
//
// A browser doesn't say truly how much room is left, so the only way to leave some is to fill it
// with a spare file while something else is being stored.
import browser
import ../rules/hem { most_points }
import ../rules/sky { most_curtains }

// A point takes up to 24 bytes, and the rest is for the settings and the browser's own records.
const largest_sky = most_curtains * most_points * 26

// A browser stores a file before it frees the room of the one that it replaces.
pub const for_sky = 2 * largest_sky
pub const for_sky_and_steps = 3 * largest_sky

const spare_key = "spare"

var is_busy = false

// Runs `store` with this many bytes out of its reach, and gives its result. If there aren't that
// many to leave, it gives none, and `store` isn't run.
pub fn leaving<T>(bytes: Size, store: fn() -> T) -> T? {
  while @is_busy { await until not @is_busy }
  @is_busy = true

  // Either way, this takes the place of any spare that a closed tab has left behind.
  spare = if bytes > 0 { some(File([" ".repeat(bytes)], spare_key)) } else { none }
  outcome = if await Storage.set_file(spare_key, spare) { some(await store()) } else { none }
  _ = await Storage.set_file(spare_key, none)
  @is_busy = false
  outcome
}
