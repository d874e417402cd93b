#!/usr/bin/env node
// A browser takes a second or more to make a PNG while the page is painting. Leaving in that time
// mustn't lose the photo without a word.
import assert from "node:assert/strict";
import { setTimeout as sleep } from "node:timers/promises";
import { with_page } from "./helpers/chromium.mjs";
import { hold_back_png } from "./helpers/watcher.mjs";

// Tries to reload, and stays if the browser asks.
async function is_asked_on_leaving(page) {
  const question = page.next("Page.javascriptDialogOpening").then(() => true);
  const reloaded = page.next("Page.loadEventFired").then(() => false);
  await page.run("setTimeout(() => location.reload())");
  const is_asked = await Promise.race([question, reloaded]);
  if (is_asked) await page.send("Page.handleJavaScriptDialog", { accept: false });
  return is_asked;
}

await with_page(async (page) => {
  const png = await hold_back_png(page);
  await page.key_down("s");
  await page.until(`parseFloat(document.querySelector("[role=timer]")?.textContent) >= 0.1`);
  await sleep(300);
  await page.key_up("s");
  await png.begun();
  assert.ok(await is_asked_on_leaving(page), "the photo was lost without a question");

  const has_photo = `document.querySelector("[aria-label=Album]")?.textContent === "1"`;
  await png.finish();
  await page.until(has_photo);
  assert.ok(!(await is_asked_on_leaving(page)), "the page asked, though the photo was stored");
  await page.until(has_photo);
});
