#!/usr/bin/env node
// While the night stays still, the same calm sky in the same window is the same picture, whatever
// came between, on a device of any speed. In a page test, painting never takes any time.
import assert from "node:assert/strict";
import { ctrl, with_page } from "./helpers/chromium.mjs";
import { picker } from "./helpers/seeded.mjs";
import { open_still_night } from "./helpers/stepped_clock.mjs";
import { canvas_size, draw, picture } from "./helpers/watcher.mjs";

const pick = picker(5);

// Does something before each of more frames than it takes to change a running night's sharpness.
async function for_a_while(page, step) {
  for (let frame = 0; frame < 44; frame++) {
    await step(frame);
    await page.pass(100);
  }
}

async function drag_and_drop(page, tool) {
  await page.press(tool);
  await page.mouse("mousePressed", [400, 300]);
  await for_a_while(page, (frame) => page.mouse("mouseMoved", [300 + 200 * (frame % 2), 200]));
  await page.press("Escape");
  await page.mouse("mouseReleased", [400, 300]);
}

// Each of these leaves the sky calm and as it was, though perhaps in another window.
const detours = {
  resizes: (page, density) =>
    for_a_while(page, (frame) => page.resize(700 + 4 * frame, pick([590, 600]), density)),
  gust: (page) => page.press("g").then(() => page.pass(7000)),
  stroke: (page) => drag_and_drop(page, "d"),
  move: (page) => drag_and_drop(page, "v"),
  steps: (page) =>
    for_a_while(page, (frame) => (frame % 2 ? page.press("z", ctrl) : page.press(pick("cn")))),
  async exposure(page, density) {
    await page.click("[aria-label=Shutter]");
    await page.resize(900, 700, density);
    await page.pass(500);
    await page.click("[aria-label=Shutter]");
  },
};

// The slow device has pixels to lose, and the fast one's window has room for more.
const devices = [
  { painting_time: 60, density: 1, is_adapted: (after, before) => after < before },
  { painting_time: 0, density: 1.6, is_adapted: (after, before) => after > before },
];

await with_page(async (browser) => {
  for (const { painting_time, density, is_adapted } of devices) {
    const page = await open_still_night(browser);
    await page.run(`painting_time = ${painting_time}`);
    await draw(page, 300);

    async function look() {
      await page.resize(800, 600, density);
      await page.pass(500);
      return [...(await canvas_size(page)), await picture(page)];
    }

    const before = await look();
    for (const left = Object.keys(detours); left.length > 0; ) {
      const [name] = left.splice(left.indexOf(pick(left)), 1);
      console.log(`${name}, at ${painting_time} ms a painting`);
      await detours[name](page, density);
      assert.deepEqual(await look(), before);
    }

    // A running night still adapts, and keeps what it came to when it's stilled again.
    await page.press("p");
    await page.pass(4500);
    const adapted = await canvas_size(page);
    assert.ok(is_adapted(adapted[0], before[0]));
    await page.press("p");
    assert.deepEqual((await look()).slice(0, 2), adapted);
  }
});
