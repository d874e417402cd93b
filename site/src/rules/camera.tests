fn frame_of(pixels: [u8]) -> Frame { Frame { width: pixels.size / 4, height: 1, pixels } }

fn gray(level: u8) -> Frame { frame_of([level, level, level, 255]) }

test "a photo leaves out the frames from before the shutter opened and after it closed" {
  var camera = Camera()
  expect camera.see(gray(250), 16, none) is none
  expect camera.see(frame_of([10, 0, 255, 255]), 16, 1) is none
  expect camera.see(frame_of([20, 0, 255, 255]), 16, 1) is none
  expect camera.see(frame_of([90, 2, 254, 255]), 16, 1) is none
  expect camera.see(gray(250), 16, none)
    == Photo { picture: frame_of([40, 1, 255, 255]), span: Span { frames: 3, milliseconds: 48 } }
  expect camera.see(gray(250), 16, none) is none
}

test "two exposures stay apart though no frame falls between them" {
  var camera = Camera()
  _ = camera.see(gray(10), 16, 1)
  expect camera.see(gray(200), 16, 2)
    == Photo { picture: gray(10), span: Span { frames: 1, milliseconds: 16 } }
  expect camera.see(gray(0), 16, none)
    == Photo { picture: gray(200), span: Span { frames: 1, milliseconds: 16 } }
}

test "the next exposure may be of another size" {
  var camera = Camera()
  wide = frame_of([1, 2, 3, 255, 4, 5, 6, 255])
  _ = camera.see(gray(10), 16, 1)
  _ = camera.see(wide, 16, 2)
  expect camera.see(gray(0), 16, none)
    == Photo { picture: wide, span: Span { frames: 1, milliseconds: 16 } }
}

test "the first frame of a long exposure counts as much as the last" {
  var camera = Camera()
  for i in 0..10_000 {
    _ = camera.see(gray(if i < 5000 { 200 } else { 0 }), 16, 1)
  }

  expect camera.see(gray(0), 16, none)
    == Photo { picture: gray(100), span: Span { frames: 10_000, milliseconds: 160_000 } }
}
