// The sky in local storage, which tabs share.
import storage
import ./old_versions { old_versions }
import ../rules/edition { Edition }

// Version 4, which is this one, keeps an edition here.
const v4_key = "history"

// `on.outside_change` runs when another tab has changed what `read` gives.
pub helper local_copy(on.outside_change) {
  live v4 = storage.slot(
    v4_key,
    Edition {},
    from_text: edition.read,
    to_text: edition.write,
    on.outside_change: on.outside_change(),
  )

  // These stand in until this version has saved a sky.
  live older = old_versions(on.change: if @v4.found is none { on.outside_change() })

  pub live number = @v4.value.number
  pub live has_failed = @v4.has_failed

  pub fn read() -> Edition? {
    if @v4.found is some(found) { return found }
    Edition { history: try @older.read() }
  }

  // Hears at once of any change that this tab has missed.
  pub fn read_again() {
    @v4.read_again()
    if @v4.found is none { @older.read_again() }
  }

  // The text that has been saved, unless the last save was refused.
  pub fn text() -> Text? {
    if @has_failed { none } else { Storage.get(:local, v4_key) }
  }

  // Saves the sky with as many of its nearest steps as there's room for, which may be none.
  pub fn save(latest: Edition) {
    if try_to_save(latest) { return }

    // The slot keeps a copy here of steps that it couldn't read, and those mustn't crowd out the
    // sky.
    _ = Storage.set(:local, "{v4_key}.replaced", none)
    drop_old_steps()
    save_most_steps(latest)
  }

  pub fn drop_old_steps() { @older.drop_steps() }

  // Local storage answers at once, so this can afford to search for the very most that fit.
  fn save_most_steps(latest: Edition) {
    var fitting = 0, too_many = latest.history.reach() + 1
    while too_many - fitting > 1 {
      reach = (fitting + too_many) / 2
      if try_to_save(latest.within(reach)) { fitting = reach } else { too_many = reach }
    }

    _ = try_to_save(latest.within(fitting))
  }

  fn try_to_save(latest: Edition) -> Bool {
    @v4.set(latest)
    not @has_failed
  }
}
