#!/usr/bin/env node
// A browser takes a second or more to make a PNG while the page is painting. Leaving in that time
// mustn't lose the photo without a word.
import assert from "node:assert/strict";
import { setTimeout as sleep } from "node:timers/promises";
import { with_page } from "./helpers/chromium.mjs";

// Tries to reload, and stays if the browser asks.
async function is_asked_on_leaving(page) {
  const question = page.next("Page.javascriptDialogOpening").then(() => true);
  const reloaded = page.next("Page.loadEventFired").then(() => false);
  await page.run("setTimeout(() => location.reload())");
  const is_asked = await Promise.race([question, reloaded]);
  if (is_asked) await page.send("Page.handleJavaScriptDialog", { accept: false });
  return is_asked;
}

await with_page(async (page) => {
  // The PNG now takes as long as this script likes.
  await page.run(`{
    const convert = OffscreenCanvas.prototype.convertToBlob;
    OffscreenCanvas.prototype.convertToBlob = function (options) {
      const allowed = new Promise((resolve) => (window.finish_png = resolve));
      return allowed.then(() => convert.call(this, options));
    };
  }`);

  const key = { key: "s", code: "KeyS" };
  await page.send("Input.dispatchKeyEvent", { type: "keyDown", ...key });
  await page.until(`parseFloat(document.querySelector("[role=timer]")?.textContent) >= 0.1`);
  await sleep(300);
  await page.send("Input.dispatchKeyEvent", { type: "keyUp", ...key });
  await page.until(`"finish_png" in window`);
  assert.ok(await is_asked_on_leaving(page), "the photo was lost without a question");

  const has_photo = `document.querySelector("[aria-label=Album]")?.textContent === "1"`;
  await page.run("finish_png()");
  await page.until(has_photo);
  assert.ok(!(await is_asked_on_leaving(page)), "the page asked, though the photo was stored");
  await page.until(has_photo);
});
