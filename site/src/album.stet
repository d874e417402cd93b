// The photos that the watcher has taken.
import browser
import widgets/toasts
import ./rules/camera { Frame, Photo, Span }

// A photo as a PNG file. Its `id` is the time at which it was taken, in milliseconds.
pub data Print { key id: Int, span: Span, file: File }

// The print that has just come out of the camera, until it's put away.
pub var latest: Print? = none

pub action add(photo: Photo) {
  queue if running

  taken = Clock.now()
  file = await png_of(photo.picture, file_name(taken)) else {
    toasts.show("This browser couldn’t make a picture of that exposure.", kind: :error)
    return
  }

  @latest = Print { id: taken.ms(), span: photo.span, file }
}

pub fn put_away() { @latest = none }

// Such as "aurora-2027-03-01-090002.png", in UTC.
fn file_name(taken: Moment) -> Text {
  "aurora-{"{taken}".first_bytes(19).replace("T", "-").replace(":", "")}.png"
}

fn png_of(frame: Frame, name: Str) -> File? {
  canvas = OffscreenCanvas(frame.width, frame.height)
  pen = try canvas.get_context("2d")
  pen.put_image_data(ImageData(frame.pixels, frame.width), 0, 0)
  png = await canvas.convert_to_blob(type: "image/png") catch _ { return none }
  File([png], name, type: "image/png")
}
