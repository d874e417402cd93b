#!/usr/bin/env node
// A browser may keep what a page has stored in memory for a minute before it writes it to disk. A
// change to the sky that's two seconds old has to outlast the browser's being killed.
import assert from "node:assert/strict";
import { setTimeout as sleep } from "node:timers/promises";
import { ctrl, shift, with_page } from "./helpers/chromium.mjs";
import { sky_key, stored_drawing } from "./helpers/keeping.mjs";
import { draw } from "./helpers/watcher.mjs";

// Every way to change the sky, each with the number of curtains that it leaves. The last two
// need the steps to have come back too.
const changes = [
  ["a stroke", 1, (page) => draw(page, 280)],
  ["Surprise", 2, (page) => page.press("n")],
  ["a stroke on a sky that came back", 3, (page) => draw(page, 120)],
  ["the eraser", 2, (page) => page.press("e").then(() => page.sweep([400, 120]))],
  ["Clear", 0, (page) => page.press("c")],
  ["Undo", 2, (page) => page.press("z", ctrl)],
  ["Redo", 0, (page) => page.press("Z", ctrl | shift)],
];

await with_page(async (page) => {
  for (const [name, count, make_change] of changes) {
    await make_change(page);
    assert.equal(await page.curtain_count(), count, `${name} didn't work`);
    await sleep(2000);
    page = await page.kill_and_reopen();

    // What the crash took comes back a moment after the page opens.
    for (let tries = 0; tries < 10; tries++) {
      await sleep(1000);
      if ((await page.curtain_count()) === count) break;
    }

    assert.equal(await page.curtain_count(), count, `${name} was lost`);
  }

  // So does a curtain's new place, and its new color.
  for (const key of "nk") await page.press(key);
  const unmoved = await page.run(stored_drawing);
  await page.press("ArrowUp");
  assert.notEqual(await page.run(stored_drawing), unmoved, "the move didn't work");
  await page.click(".color-violet");
  const shaped = await page.run(stored_drawing);
  assert.ok(shaped.includes("violet"), "the color didn't work");
  await sleep(2000);
  page = await page.kill_and_reopen();
  await page.until(`"${sky_key}" in localStorage && ${stored_drawing} === '${shaped}'`);
});
