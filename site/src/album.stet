// The photos that the watcher has taken, which the browser keeps between visits.
import browser
import page
import storage
import widgets/dialog
import widgets/toasts
import ./keeping/room
import ./rules/camera { Frame, Photo, Span }

const folder = "photo/"

// A photo as a PNG file. `id` is its key in storage, and `taken` is in milliseconds since 1970.
pub data Print { key id: Text, taken: Int, span: Span, file: File }

var kept: List<Print> = []

// These couldn't be stored, and last only until the page is closed.
var loose: List<Print> = []

// The print that has just come out of the camera, until it's put away.
var just_taken: Text? = none

// Whether the album is open, and at which print.
pub var is_open = false
var chosen: Text? = none

pub live prints = (@kept + @loose).sorted_by(print => (-print.taken, print.id[..]))
pub live latest = @prints.first_where(print => print.id == @just_taken)
pub live position = @prints.find_where(print => print.id == @chosen) else 0
pub live showing = @prints.get(@position)
pub live is_stored = not add.running and @loose.is_empty()

live other_tabs = storage.watch(folder, on.outside_change: reload())

task load_at_start { await load() }

// With no choice, or one that's gone, the newest print shows. That's then the choice, so that a
// newer one can't take its place.
task stay_on_print {
  run while @chosen != @showing?.id

  @chosen = @showing?.id
}

action reload() {
  restart if running

  await load()
}

fn load() {
  files = await Storage.files(folder) else return
  @kept = files.filter_map(((key, file)) => print_from(key, file))
}

// A print's figures are in its key, so that one write stores all of it. Another tab's print may
// have the very same figures, so the key ends in a random word.
fn new_key(taken: Int, span: Span) -> Text {
  "{folder}{taken}-{span.frames}-{span.milliseconds}-{page.uuid().replace("-", "")}"
}

fn print_from(key: Str, file: File) -> Print? {
  figures = (try key.strip_prefix(folder)).split('-').list().filter_map(part => part.to_int())
  [taken, frames, milliseconds, ..] = figures else return none
  span = Span { frames: try Size.of(frames), milliseconds: try Size.of(milliseconds) }
  Print { id: key, taken, span, file }
}

pub action add(photo: Photo) {
  queue if running

  now = Clock.now()
  file = await png_of(photo.picture, file_name(now)) else {
    toasts.show("This browser couldn’t make a picture of that exposure.", kind: :error)
    return
  }

  id = new_key(now.ms(), photo.span)
  print = Print { id, taken: now.ms(), span: photo.span, file }
  is_kept = await room.leaving(room.for_sky_and_steps, () => await Storage.set_file(id, file))
  if is_kept else false {
    @kept = without(@kept, print) + [print]
  } else {
    @loose.push(print)
    toasts.show("This browser couldn’t keep that photo. Save it before you leave.", kind: :warning)
  }

  @just_taken = id
}

pub action delete(print: Print) {
  skip if running

  if not await confirm_deleting(print) { return }
  if @loose.any(other => other.id == print.id) {
    @loose = without(@loose, print)
  } else if await Storage.set_file(print.id, none) {
    @kept = without(@kept, print)
  } else {
    toasts.show("That photo couldn’t be deleted.", kind: :error)
  }
}

// The question names no photo, so it's taken away if this one stops showing beneath it.
fn confirm_deleting(print: Print) -> Bool {
  await race(
    () => await dialog.confirm("Delete this photo?", accept: "Delete", is_destructive: true),
    () => {
      await until @showing?.id != print.id
      false
    },
  )
}

fn without(prints: [Print], unwanted: Print) -> List<Print> {
  prints.filter(print => print.id != unwanted.id)
}

pub fn open() {
  (@is_open, @chosen) = (true, none)
  put_away()
}

pub fn close() { @is_open = false }

pub fn choose(print: Print) { @chosen = print.id }

pub fn put_away() { @just_taken = none }

// Such as "aurora-2027-03-01-090002.png", in UTC.
fn file_name(taken: Moment) -> Text {
  "aurora-{"{taken}".first_bytes(19).replace("T", "-").replace(":", "")}.png"
}

fn png_of(frame: Frame, name: Str) -> File? {
  canvas = OffscreenCanvas(frame.width, frame.height)
  pen = try canvas.get_context("2d")
  pen.put_image_data(ImageData(frame.pixels, frame.width), 0, 0)
  png = await canvas.convert_to_blob(type: "image/png") catch _ { return none }
  File([png], name, type: "image/png")
}
