// How much time each of the browser's frames stands for. All times are in milliseconds.

// The time from the last frame until `rest_ended_at`, if that's later, was a rest, and doesn't
// count.
pub type FrameClock { last_frame_at: Size, rest_ended_at: Size }

pub fn FrameClock.new(first_frame_at: Size) -> FrameClock {
  FrameClock { last_frame_at: first_frame_at, rest_ended_at: first_frame_at }
}

pub fn FrameClock.end_rest(edit self, now: Size) { @rest_ended_at = now }

// The time that a frame stands for, or none if it's to be skipped.
pub fn FrameClock.tick(edit self, frame_at: Size, is_exposing: Bool) -> Size? {
  // A browser with a coarse clock may offer the same moment twice, and that's only one frame.
  if frame_at <= @last_frame_at { return none }

  // The first frame after a rest may be dated before its end. It can show a change promptly, but
  // it's too early for an exposure.
  if frame_at <= @rest_ended_at and is_exposing { return none }
  elapsed = max(frame_at - max(@last_frame_at, @rest_ended_at), 0)
  @last_frame_at = frame_at
  elapsed
}

test "each frame stands for the time since the last, and a moment that comes twice is one frame" {
  is_exposing = each(false, true)
  var clock = FrameClock(1000)
  expect [1016, 1016, 1010, 1050].map(at => clock.tick(at, is_exposing)) == [16, none, none, 34]
}

test "none of a rest's time counts, and a frame from before its end isn't exposed" {
  (is_exposing, early) = each<(Bool, Size?)>((false, 0), (true, none))
  var clock = FrameClock(1000)
  clock.end_rest(5000)
  expect [4990, 5000, 5006, 5022].map(at => clock.tick(at, is_exposing)) == [early, early, 6, 16]
}
