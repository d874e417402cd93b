// The keyboard.
import browser
import widgets/shortcuts { Command }
import ./album
import ./animation
import ./edits
import ./exposure
import ./guide
import ./hand { Tool }
import ./night
import ./rules/hem { sky_height }
import ./rules/shift { Shift }
import ./rules/sky { Way }
import ./shaping
import ./wind

pub type Action =
  | pick(Tool)
  | choose(Way)
  | nudge(rightward: Int, upward: Int)
  | erase_chosen
  | gust
  | surprise
  | undo
  | redo
  | clear
  | still
  | album
  | guide
  | cancel

const nudge_length = sky_height / 100

pub const commands: List<Command<Action>> = [
  Command { id: :pick(:draw), label: "Draw", keys: "d" },
  Command { id: :pick(:wind), label: "Wind", keys: "w" },
  Command { id: :pick(:erase), label: "Erase", keys: "e" },
  Command { id: :pick(:shape), label: "Shape", keys: "v" },
  Command { id: :choose(:previous), label: "Choose the previous curtain", keys: "j" },
  Command { id: :choose(:next), label: "Choose the next curtain", keys: "k" },
  Command { id: :gust, label: "Send a gust somewhere", keys: "g" },
  Command { id: :surprise, label: "Surprise me with a new sky", keys: "n" },
  Command { id: :clear, label: "Clear the sky", keys: "c" },
  Command { id: :undo, label: "Undo", keys: "mod+z" },
  Command { id: :redo, label: "Redo", keys: "mod+shift+z" },
  Command { id: :cancel, label: "Drop a drag, or the choice", keys: "escape" },
  Command { id: :still, label: "Still the night", keys: "p" },
  Command { id: :album, label: "Album", keys: "a" },
  Command { id: :guide, label: "This guide", keys: "?" },
]

// The guide gives these in a sentence, and not a row each.
const commands_for_chosen: List<Command<Action>> = [
  Command { id: :nudge(-nudge_length, 0), label: "Move it left", keys: "left" },
  Command { id: :nudge(nudge_length, 0), label: "Move it right", keys: "right" },
  Command { id: :nudge(0, nudge_length), label: "Move it up", keys: "up" },
  Command { id: :nudge(0, -nudge_length), label: "Move it down", keys: "down" },
  Command { id: :erase_chosen, label: "Erase it", keys: "delete" },
  Command { id: :erase_chosen, label: "Erase it", keys: "backspace" },
]

live commands_now = if shaping.chosen is none { commands } else { commands + commands_for_chosen }

var listener = shortcuts.Listener()

pub fn press(event: KeyEvent) {
  key = key_of(event)

  // The shutter's key is held and not just pressed, so it can't be one of the commands.
  if key is "s" | "S" and not (event.ctrl or event.meta or event.alt) {
    if not event.repeat { exposure.press(:key(event.code), event.time_stamp) }
    return
  }

  // Given the key's place, the listener would also go by that for Ctrl with "à", or with a sign.
  command = @listener.press(KeyEvent { ..event, key, code: "" }, @commands_now) else return
  if not event.repeat or command is :undo | :redo | :nudge(_, _) { run(command, event) }
}

// This hears Enter and Space too, since the focus may have left the shutter's button by now.
pub fn release(event: KeyEvent) {
  exposure.release(:key(event.code), event.time_stamp)
  shaping.let_go(:key(event.code))
}

// A key that types a letter of another alphabet than the Latin goes by its place on a US keyboard,
// and any other by what it types.
fn key_of(event: KeyEvent) -> Text {
  place = event.code.strip_prefix("Key") else return event.key
  if is_non_latin_letter(event.key) { place.lower_ascii() } else { event.key }
}

// Hindi and Thai, among others, write some of their letters as marks.
fn is_non_latin_letter(typed: Str) -> Bool {
  RegExp(`^(?![\p{sc=Latin}\p{sc=Common}\p{sc=Inherited}])[\p{L}\p{M}]`, "u").test(typed)
}

fn run(command: Action, event: KeyEvent) {
  match command {
    :pick(tool) => hand.pick(tool)
    :choose(way) => hand.choose_neighbor(way)
    :nudge(rightward, upward) => shaping.nudge(event, Shift { rightward, upward })
    :erase_chosen => if shaping.chosen is some(design) { edits.erase(design.id) }
    :gust => if shaping.chosen is some(design) {
      wind.blow_along(design)
    } else {
      wind.blow_somewhere()
    }
    :surprise => edits.surprise(animation.lens.half_width())
    :undo => edits.step_back()
    :redo => edits.step_forward()
    :clear => edits.clear()
    :still => night.toggle_stillness()
    :album => album.open()
    :guide => guide.open()
    :cancel => hand.cancel()
  }
}
