#!/usr/bin/env node
// A photo that comes out of the camera while "Delete this photo?" is up only joins the strip.
import assert from "node:assert/strict";
import { with_page } from "./helpers/chromium.mjs";

const captions = (selector) =>
  `[...document.querySelectorAll("${selector}")].map((it) => it.alt ?? it.textContent)`;

const strip = captions(".strip img");

await with_page(async (page) => {
  async function click(selector, text) {
    const button = `[...document.querySelectorAll("${selector}")]
      .find((it) => it.textContent.trim() === "${text}")`;
    await page.until(`${button} !== undefined`);
    await page.run(`${button}.click()`);
  }

  await page.resize(1280, 800);
  await page.slow_by(4);
  await page.hold_shutter(5000);
  await page.until(`document.querySelector(".latest") !== null`);
  const [long] = await page.run(captions(".latest .caption"));

  // From here on, a PNG isn't ready until this script says so.
  await page.run(`{
    const convert = OffscreenCanvas.prototype.convertToBlob;
    OffscreenCanvas.prototype.convertToBlob = function (options) {
      const allowed = new Promise((resolve) => (window.finish_png = resolve));
      return allowed.then(() => convert.call(this, options));
    };
  }`);

  async function expect_long_one_showing() {
    assert.deepEqual(await page.run(captions(".album .caption")), [long]);
    assert.deepEqual(await page.run(captions(".strip [aria-pressed=true] img")), [long]);
  }

  await page.hold_shutter(500);
  await page.press("a");
  await click(".album button", "Delete");
  await page.until(`"finish_png" in window`);
  await page.run("finish_png()");
  await page.until(`${strip}.length === 2`);
  await expect_long_one_showing();
  const [short] = await page.run(strip);

  await click(".confirm button", "Cancel");
  await page.until(`document.querySelector(".confirm") === null`);
  assert.deepEqual(await page.run(strip), [short, long]);
  await expect_long_one_showing();

  await click(".album button", "Delete");
  await click(".confirm button", "Delete");
  await page.until(`${strip}.length === 1`);
  assert.deepEqual(await page.run(strip), [short]);
});
