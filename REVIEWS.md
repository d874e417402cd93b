# Reviews

## 2027-01-09, at 13dfa79

I drove the built page in headless Chromium on a real clock, and compared it with the build from
before a still night could rest (e77c105, "the old build"). I found two bugs, both new since then.
Neither loses work. "Still" below means opened with less motion asked for, and A is a stroke from
(150, 300) to (650, 300).

### Bugs, worst first

**1. Resizing the window blurs a still night and its photos, and it stays blurred.**

- Input: still, at 1280 by 800, draw A. Narrow the window to 1040 and widen it back to 1280, by 4
  pixels every 30 ms or so, as dragging its edge does. Wait eight seconds, and take a photo.
- Right answer: the canvas and the photo are 1280 by 800, as before. README.md says that a resting
  sky keeps its sharpness, and has fewer pixels only "on a slow device". This one isn't slow: a
  running night stays at 1280 by 800, and the old build ended there in three tries of three.
- What it did: the canvas ended at 838 by 524 twice and 1002 by 626 once, and stayed so. The first
  try's photo was 838 by 524, which is 43% of the pixels. Eight seconds of running the night brought
  it back only to 1174 by 734.
- The resizes needn't be quick. Switching between 1270 and 1280 wide every 0.3 s gave 1071 by 669
  after 40 switches, and 896 by 560 after 80. A running night and the old build stayed at 1280 by 800.

**2. After a gust, a still night may come back at another sharpness, and so as another picture.**

- Input: the ticket's case 4, on a slow device (`Emulation.setCPUThrottlingRate` at 6). Still, at 800
  by 600, draw A and wait 15 seconds. With Wind, flick from (300, 300) to (400, 300), and wait nine.
- Right answer: the picture from before the flick, pixel for pixel, as case 4 and README.md say. The
  old build gives that, with these very steps.
- What it did: the canvas was 800 by 600 before the flick and 730 by 548 after it, in two tries of
  two. At 1280 by 800, throttled by 4, it fell to 896 by 560.
- It also happened once with no throttling, the other way. At 390 by 844 and density 3, `G` took the
  canvas from 713 by 1543 to 844 by 1826.

### For the owner to decide

- **On a slow device, a still night's photo shows a gust more faintly than it used to.** Throttled by
  6, I exposed seven calm seconds and then a seven-second gust. They got 412 and 135 frames, where
  the old build gave 146 and 140. So the gust is a quarter of the photo, and was half. The photo is
  still the mean of its frames, but README.md says that it's "as if each had been painted".
- **Two tabs that change the sky at the same moment lose one change without a word** (a named gap).
  Of two strokes made at once, one was in neither the sky nor the steps. It took a script to do it.
- **A gust on a curtain that's outside the window still costs battery** (a named gap). One made 422
  paintings of a picture that looked no different.

### Tried, with no fault

- Keys under each dialog. A dialog, Escape, `K` or Tab in the middle of a slider's drag. A dialog
  while an arrow or the shutter is held. Caps Lock, sliders by touch, and every control's size at 320
  by 568.
- Fourteen runs of 70 random presses, drags and keys. Each came to rest on the picture that a reload
  gave, pixel for pixel.
- A resting tab that was frozen, or left and brought back by Back, while another cleared the sky. A
  real crash of the GPU process, a resize during an exposure, and memory over 1,800 wakings.
- Twelve longest curtains with 100 steps (2.8 MB, under 0.1 s a step), undone, redone and reopened
  after a kill. A stroke straight after a kill, a reload straight after a stroke, and full storage
  with a second tab.
- Painting 600 random curtains, with up to 19 gusts, at odd sizes from 16 to about 3,000 pixels a
  side. None panicked or darkened a pixel.

### What the claims permit

In a copy, I planted these seven slips together, and `stet prove` still proved all 126 claims.
README.md now says that these parts are only tested.

- A gust lasts three seconds and not seven.
- The loop throws away every frame and every photo.
- The loop has the frame painted again though the canvas wasn't wiped.
- The pause button puts the night's clock back to zero.
- A move swaps right for up.
- Setting the height resets the brightness and the color.
- Undo, or another tab's move, takes a moved curtain's gusts away.
