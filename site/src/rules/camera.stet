// Long exposures. The camera is shown every frame, and averages those for which the shutter is
// open.

// This many frames take over four hours on the fastest screens, and their sums still fit in a u32.
pub const most_frames = 1 << 23

// `pixels` has a byte each for red, green, blue and opacity, row by row from the top.
pub data Frame { width: Size, height: Size, pixels: List<u8> }

// How long an exposure is.
pub data Span { frames: Size = 0, milliseconds: Size = 0 }

pub data Photo { picture: Frame, span: Span }

// One exposure in progress. `seen` has its frames, for the proofs alone.
type Film {
  exposure: Int,
  width: Size,
  height: Size,
  sums: List<u32>,
  span: Span = Span {},
  seen: ProofOnly<List<List<u8>>> = proof_only([]),
}
  claim @span.frames == @seen.size and @span.frames <= most_frames
  claim every pixels in @seen { pixels.size == @sums.size }
  claim every i in 0..@sums.size { @sums[i] == total_at(@seen, i) }

spec fn total_at(frames: [List<u8>], i: Int) -> Int {
  frames.sum(pixels => Int(pixels.get(i) else 0))
}

// Each byte of `pixels` is within a half of the mean of that byte in the frames.
pub spec fn is_average(pixels: [u8], frames: [List<u8>]) -> Bool {
  frames.size > 0
    and (every frame in frames { frame.size == pixels.size })
    and every i in 0..pixels.size {
      2 * (pixels[i] * frames.size - total_at(frames, i)).abs() <= frames.size
    }
}

fn Film.blank(exposure: Int, like: Frame) -> Film {
  Film { exposure, width: like.width, height: like.height, sums: List.filled(like.pixels.size, 0) }
}

fn Film.expose(edit self, pixels: [u8], elapsed: Size) {
  require pixels.size == @sums.size, @span.frames < most_frames
  claim @seen == old @seen + [pixels] and @exposure == old @exposure

  for i in 0..pixels.size { @sums[i] += pixels[i] }
  @span = Span { frames: @span.frames + 1, milliseconds: @span.milliseconds + elapsed }
  @seen = proof_only(@seen + [pixels])
}

fn Film.develop(self) -> Photo {
  require @span.frames > 0
  claim is_average(result.picture.pixels, @seen) and result.span.frames == @seen.size

  pixels = @sums.map(sum => u8((2 * Int(sum) + @span.frames) / (2 * @span.frames)))
  Photo { picture: Frame { width: @width, height: @height, pixels }, span: @span }
}

pub type Camera { film: Film? }
  claim if @film is some(film) { film.span.frames > 0 }

pub fn Camera.new() -> Camera { Camera { film: none } }

// The number of the exposure that's on the film, if there is one.
pub fn Camera.exposure(self) -> Int? { @film?.exposure }

pub fn Camera.span_so_far(self) -> Span { @film?.span else Span {} }

pub spec fn Camera.frames(self) -> [List<u8>] {
  if @film is some(film) { film.seen } else { [] }
}

// Ends the exposure that's on the film, if there is one, without waiting for another frame.
pub fn Camera.finish(edit self) -> Photo? {
  claim @exposure() is none
  claim (result is none) == (old @exposure() is none)
  claim if result is some(photo) {
    is_average(photo.picture.pixels, old @frames()) and photo.span.frames == (old @frames()).size
  }

  @film.take().map(film => film.develop())
}

// Shows the camera the next frame, `elapsed` milliseconds after the last. While the shutter is
// open, `open_for` is the number of that exposure, so two exposures stay apart even if no frame
// fell between them. An exposure's frames have to be of one size. This returns the photo of an
// exposure that has just ended.
pub fn Camera.see(edit self, frame: Frame, elapsed: Size, open_for: Int?) -> Photo? {
  spec goes_on = old @exposure() == open_for

  // The film has each frame since the shutter opened, once, and no other.
  claim @exposure() == open_for
  claim if open_for is not none {
    @frames() == (if goes_on { old @frames() } else { [] }) + [frame.pixels]
  }

  // Every exposure gives one photo, which is the average of just those frames.
  claim (result is not none) == (old @exposure() is not none and not goes_on)
  claim if result is some(photo) {
    is_average(photo.picture.pixels, old @frames()) and photo.span.frames == (old @frames()).size
  }

  photo = if @exposure() == open_for { none } else { @finish() }
  exposure = open_for else return photo
  var film = @film.take() else Film.blank(exposure, frame)
  film.expose(frame.pixels, elapsed)
  @film = film
  photo
}
