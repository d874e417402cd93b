#!/usr/bin/env node
// A still night keeps its pixels through resizes, gusts and drags, on a real clock. This takes
// about two minutes, so the gate doesn't run it.
import assert from "node:assert/strict";
import { setTimeout as sleep } from "node:timers/promises";
import { with_page } from "../test/helpers/chromium.mjs";
import { canvas_size, draw, picture } from "../test/helpers/watcher.mjs";

// Stills an empty night in this window, and notes the width of each painting from then on.
async function open_still(page, ...size) {
  await page.slow_by(1);
  await page.resize(800, 600);
  await page.press("c");
  await page.reload();
  await page.press("p");
  await page.resize(...size);
  await sleep(500);
  await page.run(`{
    window.widths = [];
    const put = CanvasRenderingContext2D.prototype.putImageData;
    CanvasRenderingContext2D.prototype.putImageData = function (image, ...place) {
      widths.push(image.width);
      put.call(this, image, ...place);
    };
  }`);
}

async function expect_after(page, seconds, before) {
  await sleep(1000 * seconds - 1000);
  const paintings = await page.run("widths.length");
  await sleep(1000);
  assert.equal(await page.run("widths.length"), paintings, "the page isn't at rest");
  assert.equal(await picture(page), before, `the picture has changed: ${await canvas_size(page)}`);
}

const tests = {
  async resizes(page) {
    await open_still(page, 1280, 800);
    await draw(page, 300);
    await sleep(1000);
    const before = await picture(page);
    const dragged = Array.from({ length: 121 }, (_, i) => 1040 + 4 * Math.abs(i - 60));
    const switched = Array.from({ length: 80 }, (_, i) => (i % 2 ? 1280 : 1270));
    for (const [widths, pause] of [[dragged, 30], [switched, 300]]) {
      for (const width of widths) await Promise.all([page.resize(width, 800), sleep(pause)]);
      await expect_after(page, 8, before);
      assert.deepEqual(await canvas_size(page), [1280, 800]);
      await page.hold_shutter(500);
      const photo = `document.querySelector(".latest img")`;
      await page.until(`${photo}?.naturalWidth > 0`);
      const size = await page.run(`[${photo}.naturalWidth, ${photo}.naturalHeight]`);
      assert.deepEqual(size, [1280, 800]);
      await page.click("[aria-label='Put away']");
    }
  },

  async slow_device(page) {
    await open_still(page, 800, 600);
    await page.slow_by(6);
    await draw(page, 300);
    await sleep(15_000);
    const before = await picture(page);
    await page.press("w");
    await page.sweep([300, 300], [400, 300]);
    await expect_after(page, 9, before);

    await page.press("v");
    await page.mouse("mousePressed", [400, 300]);
    for (const end = Date.now() + 5000; Date.now() < end; ) {
      await page.mouse("mouseMoved", [400, 150 + (Date.now() % 150)]);
    }

    await page.press("Escape");
    await page.mouse("mouseReleased", [400, 300]);
    await expect_after(page, 3, before);
    assert.deepEqual(await page.run("[...new Set(widths)]"), [800]);

    // A running night still adapts.
    await page.press("p");
    await page.until(`document.querySelector("canvas").width < 800`);
  },

  async dense_screen(page) {
    await open_still(page, 390, 844, 3);
    await page.press("n");
    await sleep(2000);
    const [before, [width]] = [await picture(page), await canvas_size(page)];
    await page.press("g");
    await expect_after(page, 9, before);
    assert.deepEqual(await page.run("[...new Set(widths)]"), [width]);
  },
};

// Give it the names of the tests to run, or none for all.
const names = process.argv.length > 2 ? process.argv.slice(2) : Object.keys(tests);

async function steps(page) {
  for (const name of names) {
    console.log(name);
    await tests[name](page);
  }
}

await with_page(steps, { time_limit: 300_000 });
