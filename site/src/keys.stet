// The keyboard.
import browser
import widgets/shortcuts { Command }
import ./album
import ./exposure
import ./guide
import ./hand { Tool }
import ./night
import ./stage
import ./shaping

pub type Action =
  | pick(Tool)
  | gust
  | surprise
  | undo
  | redo
  | clear
  | still
  | album
  | guide
  | cancel

pub const commands: List<Command<Action>> = [
  Command { id: :pick(:draw), label: "Draw", keys: "d" },
  Command { id: :pick(:wind), label: "Wind", keys: "w" },
  Command { id: :pick(:erase), label: "Erase", keys: "e" },
  Command { id: :pick(:shape), label: "Shape", keys: "v" },
  Command { id: :gust, label: "Send a gust somewhere", keys: "g" },
  Command { id: :surprise, label: "Surprise me with a new sky", keys: "n" },
  Command { id: :clear, label: "Clear the sky", keys: "c" },
  Command { id: :undo, label: "Undo", keys: "mod+z" },
  Command { id: :redo, label: "Redo", keys: "mod+shift+z" },
  Command { id: :cancel, label: "Drop a drag, or the choice", keys: "escape" },
  Command { id: :still, label: "Still the night", keys: "p" },
  Command { id: :album, label: "Album", keys: "a" },
  Command { id: :guide, label: "This guide", keys: "?" },
]

var listener = shortcuts.Listener()

pub fn press(event: KeyEvent) {
  key = key_of(event)

  // The shutter's key is held and not just pressed, so it can't be one of the commands.
  if key is "s" | "S" and not (event.ctrl or event.meta or event.alt) {
    if not event.repeat { exposure.press(:key(event.code), event.time_stamp) }
    return
  }

  // Given the key's place, the listener would also go by that for Ctrl with "à", or with a sign.
  command = @listener.press(KeyEvent { ..event, key, code: "" }, commands) else return
  if not event.repeat or command is :undo | :redo { run(command) }
}

// This hears Enter and Space too, since the focus may have left the shutter's button by now.
pub fn release(event: KeyEvent) {
  exposure.release(:key(event.code), event.time_stamp)
  shaping.let_go(:key(event.code))
}

// A key that types a letter of another alphabet than the Latin goes by its place on a US keyboard,
// and any other by what it types.
fn key_of(event: KeyEvent) -> Text {
  place = event.code.strip_prefix("Key") else return event.key
  if is_non_latin_letter(event.key) { place.lower_ascii() } else { event.key }
}

// Hindi and Thai, among others, write some of their letters as marks.
fn is_non_latin_letter(typed: Str) -> Bool {
  RegExp(`^(?![\p{sc=Latin}\p{sc=Common}\p{sc=Inherited}])[\p{L}\p{M}]`, "u").test(typed)
}

fn run(command: Action) {
  match command {
    :pick(tool) => hand.pick(tool)
    :gust => night.blow_somewhere()
    :surprise => night.surprise(stage.lens.half_width())
    :undo => night.step_back()
    :redo => night.step_forward()
    :clear => night.clear()
    :still => night.toggle_stillness()
    :album => album.open()
    :guide => guide.open()
    :cancel => hand.cancel()
  }
}
