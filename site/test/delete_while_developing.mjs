#!/usr/bin/env node
// A photo that comes out of the camera while "Delete this photo?" is up only joins the strip.
import assert from "node:assert/strict";
import { with_page } from "./helpers/chromium.mjs";
import { hold_back_png } from "./helpers/watcher.mjs";

const captions = (selector) =>
  `[...document.querySelectorAll("${selector}")].map((it) => it.alt ?? it.textContent)`;

const strip = captions(".strip img");

await with_page(async (page) => {
  await page.resize(1280, 800);
  await page.slow_by(4);
  await page.hold_shutter(5000);
  await page.until(`document.querySelector(".latest") !== null`);
  const [long] = await page.run(captions(".latest .caption"));
  const png = await hold_back_png(page);

  async function expect_long_one_showing() {
    assert.deepEqual(await page.run(captions(".album .caption")), [long]);
    assert.deepEqual(await page.run(captions(".strip [aria-pressed=true] img")), [long]);
  }

  await page.hold_shutter(500);
  await page.press("a");
  await page.click(".album button", "Delete");
  await png.begun();
  await png.finish();
  await page.until(`${strip}.length === 2`);
  await expect_long_one_showing();
  const [short] = await page.run(strip);

  await page.click(".confirm button", "Cancel");
  await page.until(`document.querySelector(".confirm") === null`);
  assert.deepEqual(await page.run(strip), [short, long]);
  await expect_long_one_showing();

  await page.click(".album button", "Delete");
  await page.click(".confirm button", "Delete");
  await page.until(`${strip}.length === 1`);
  assert.deepEqual(await page.run(strip), [short]);
});
