#!/usr/bin/env node
// A browser may keep what a page has stored in memory for a minute before it writes it to disk. A
// change to the sky that's two seconds old has to outlast the browser's being killed.
import assert from "node:assert/strict";
import { setTimeout as sleep } from "node:timers/promises";
import { with_page } from "./helpers/chromium.mjs";

await with_page(async (page) => {
  await page.sweep([150, 280], [650, 280]);
  assert.equal(await page.curtain_count(), 1);
  await sleep(2000);
  page = await page.kill_and_reopen();
  await sleep(1000);
  assert.equal(await page.curtain_count(), 1, "the stroke was lost");
});
