#!/usr/bin/env node
// After a kill, local storage has an older sky than the backup. A key that's pressed the instant
// that the page has a curtain mustn't lose the later one.
import assert from "node:assert/strict";
import { setTimeout as sleep } from "node:timers/promises";
import { ctrl, with_page } from "./helpers/chromium.mjs";
import { draw } from "./helpers/watcher.mjs";

// This runs in the page.
function press_at_first_curtain(key) {
  const observer = new MutationObserver(() => {
    if (!/[1-9]/.test(document.querySelector("canvas")?.ariaLabel)) return;
    observer.disconnect();
    setTimeout(() => {
      document.body.dispatchEvent(new KeyboardEvent("keydown", { key, bubbles: true }));
    });
  });

  observer.observe(document, { subtree: true, childList: true, attributes: true });
}

await with_page(async (page) => {
  for (const [key, count_after_key] of [["c", 0], ["n", 2]]) {
    await draw(page, 340);
    await sleep(7000);
    for (const y of [300, 260, 220, 180]) await draw(page, y);
    await sleep(2500);
    page = await page.kill_and_reopen(async (tab) => {
      await tab.slow_by(6);
      await tab.run_on_each_load(`(${press_at_first_curtain})("${key}")`);
    });

    await sleep(5000);
    await page.slow_by(1);
    for (const count of [count_after_key, 5, 4, 3, 2, 1, 0]) {
      assert.equal(await page.curtain_count(), count);
      await page.press("z", ctrl);
    }

    // Chromium writes local storage sooner in a browser that has just started.
    await sleep(2000);
    page = await page.kill_and_reopen();
    await sleep(1000);
  }
});
