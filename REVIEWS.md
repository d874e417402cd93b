# Reviews

## 2027-01-09, at 13dfa79

I drove the built page in headless Chromium on a real clock, and compared it with the build from
before a still night could rest (e77c105, "the old build"). I found two bugs, both new since then.
Neither loses work. "Still" below means opened with less motion asked for, and A is a stroke from
(150, 300) to (650, 300).

### Bugs, worst first

**1. Resizing the window blurs a still night and its photos, and it stays blurred.**

- Input: still, at 1280 by 800, draw A. Narrow the window to 1040 and widen it back to 1280, by 4
  pixels every 30 ms or so, as dragging its edge does. Wait eight seconds, and take a photo.
- Right answer: the canvas and the photo are 1280 by 800, as before. README.md says that a resting
  sky keeps its sharpness, and has fewer pixels only "on a slow device". This one isn't slow: a
  running night stays at 1280 by 800, and the old build ended there in three tries of three.
- What it did: the canvas ended at 838 by 524 twice and 1002 by 626 once, and stayed so. The first
  try's photo was 838 by 524, which is 43% of the pixels. Eight seconds of running the night brought
  it back only to 1174 by 734.
- The resizes needn't be quick. Switching between 1270 and 1280 wide every 0.3 s gave 1071 by 669
  after 40 switches, and 896 by 560 after 80. A running night and the old build stayed at 1280 by 800.

**2. After a gust, a still night may come back at another sharpness, and so as another picture.**

- Input: the ticket's case 4, on a slow device (`Emulation.setCPUThrottlingRate` at 6). Still, at 800
  by 600, draw A and wait 15 seconds. With Wind, flick from (300, 300) to (400, 300), and wait nine.
- Right answer: the picture from before the flick, pixel for pixel, as case 4 and README.md say. The
  old build gives that, with these very steps.
- What it did: the canvas was 800 by 600 before the flick and 730 by 548 after it, in two tries of
  two. At 1280 by 800, throttled by 4, it fell to 896 by 560.
- It also happened once with no throttling, the other way. At 390 by 844 and density 3, `G` took the
  canvas from 713 by 1543 to 844 by 1826.

### For the owner to decide

- **On a slow device, a still night's photo shows a gust more faintly than it used to.** Throttled by
  6, I exposed seven calm seconds and then a seven-second gust. They got 412 and 135 frames, where
  the old build gave 146 and 140. So the gust is a quarter of the photo, and was half. The photo is
  still the mean of its frames, but README.md says that it's "as if each had been painted".
- **Two tabs that change the sky at the same moment lose one change without a word** (a named gap).
  Of two strokes made at once, one was in neither the sky nor the steps. It took a script to do it.
- **A gust on a curtain that's outside the window still costs battery** (a named gap). One made 422
  paintings of a picture that looked no different.

### Tried, with no fault

- Keys under each dialog. A dialog, Escape, `K` or Tab in the middle of a slider's drag. A dialog
  while an arrow or the shutter is held. Caps Lock, sliders by touch, and every control's size at 320
  by 568.
- Fourteen runs of 70 random presses, drags and keys. Each came to rest on the picture that a reload
  gave, pixel for pixel.
- A resting tab that was frozen, or left and brought back by Back, while another cleared the sky. A
  real crash of the GPU process, a resize during an exposure, and memory over 1,800 wakings.
- Twelve longest curtains with 100 steps (2.8 MB, under 0.1 s a step), undone, redone and reopened
  after a kill. A stroke straight after a kill, a reload straight after a stroke, and full storage
  with a second tab.
- Painting 600 random curtains, with up to 19 gusts, at odd sizes from 16 to about 3,000 pixels a
  side. None panicked or darkened a pixel.

### What the claims permit

In a copy, I planted these seven slips together, and `stet prove` still proved all 126 claims.
README.md now says that these parts are only tested.

- A gust lasts three seconds and not seven.
- The loop throws away every frame and every photo.
- The loop has the frame painted again though the canvas wasn't wiped.
- The pause button puts the night's clock back to zero.
- A move swaps right for up.
- Setting the height resets the brightness and the color.
- Undo, or another tab's move, takes a moved curtain's gusts away.

## 2027-01-09, at 963814a

A second look at the same code, where the first didn't go: the album, the browser's storage, and how
the page is served. I drove the released page in headless Chromium on a real clock, and found two
more bugs. Both lose work, and both need an uncommon moment. The two above are still open.

### Bugs, worst first

**3. "Delete this photo?" can show one photo and delete another, for good.**

- Input: on a slow device (`Emulation.setCPUThrottlingRate` at 4), at 1280 by 800, hold `S` for five
  seconds, and wait for that photo. Hold `S` for half a second, press `A` at once, and press Delete
  within a second, as if to throw that one away. Wait three seconds, and answer Delete.
- Right answer: the photo that goes is the one that's showing when the question is answered. The
  question names no photo, so "this photo" can only mean that one, and there's no Undo for it.
- What it did: the album opened on the five-second photo, since the new one wasn't ready. Under the
  question, its picture, its caption and the strip's mark all changed to the new one, "0.5 s · 11
  frames". Delete then kept that, and destroyed "5.0 s · 67 frames". It did so in three tries of
  three, one of them throttled by 6.
- It needs no slow device. The same happened when a second window took a photo while the question
  was up, and when a locked shutter closed itself after five minutes.

**4. Once the album has filled the browser's room, a killed browser loses the sky's latest changes.**

- Input: before the page opens, give the site 5 MB (`Storage.overrideQuotaForOrigin`), as on a device
  that's nearly full. At 800 by 600, take photos until one is refused, which was the 12th. Press `N`
  20 times and then `C`, and draw three curtains. Wait ten seconds, kill the browser, and reopen it.
- Right answer: the three curtains. README.md says that a change that's two seconds old outlasts a
  kill, and that when room is short "the furthest steps go first, and the sky is never refused for
  their sake". They're 615 points in all, and the refused photo had left 128 KB free.
- What it did: it opened on one of the earlier surprises, with nothing to redo. The page had warned
  of the photo, but never of the sky. It was the same after a wait of three seconds, and with 20 MB.
- It needs no surprises. With 1.5 MB, I drew one curtain on the opening sky, filled the album and
  drew eight more. Of the 11, six came back, in two tries of two. With room to spare, all 11 did.
- Nothing was lost by a reload, by closing the browser properly, or by a kill after 75 seconds.

### For the owner to decide

- **With two windows, a photo's card can open the album on another photo.** "See it in the album"
  shows the newest of either window's, and Save and Delete then act on that.
- **Chromium itself crashed when two windows kept taking photos at the same moment,** after 166 to
  400 photos. I saw that in three runs of seven, and two more hung. In the one that I reopened, only
  the last two photos were missing. One window took 600 without it, alone or beside an idle one. It
  takes a script, and may be the browser's own fault, so I don't count it.

### Tried, with no fault

- The page in a subfolder, and over plain HTTP. With site data blocked it works, says that nothing
  is kept, and asks before a reload. It carries on storing after site data is cleared under it.
- Two windows opened together after a kill, Undo by turns in both and then a kill, two kills in a
  row, and a kill after closing a tab just as it had drawn.
- An album of 301 photos, which loads in a second and opens in about another. Saving during an
  exposure and after a reload, cancelling a deletion, and deleting down to none.
- A real five-minute exposure, of 17,812 frames. A running night with its clock put on by 7, 30 and
  90 days.
- Keys after the focused button is greyed out, and with a slider focused. A slider let go outside
  the window, the other mouse button in mid-stroke, and a double click or a broad finger on the
  shutter.
- The panel, the timer and a photo's card together at six sizes, two of them a phone on its side.
- Upright, circular, retraced and tiny strokes, and one wholly in the lake.
