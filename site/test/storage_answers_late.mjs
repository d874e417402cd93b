#!/usr/bin/env node
// The page warns of a change that storage is too slow to keep, though not at once, and takes the
// warning back when the change is safe after all.
import assert from "node:assert/strict";
import { setTimeout as sleep } from "node:timers/promises";
import { with_page } from "./helpers/chromium.mjs";
import { hold_back_storage, lose_local_sky } from "./helpers/keeping.mjs";
import { draw, says } from "./helpers/watcher.mjs";

const warning = "This browser couldn’t keep the sky safe from a crash.";

// This runs in the page, so that a busy machine can't make its second any longer.
function look_a_second_after_stroke() {
  const look = () => (window.text_after_a_second = document.body.innerText);
  addEventListener("pointerup", () => setTimeout(look, 1000), { capture: true, once: true });
}

await with_page(async (page) => {
  for (const [i, night] of ["running", "still"].entries()) {
    console.log(night);
    if (night === "still") await page.press("p");
    await page.run(`(${hold_back_storage})(); (${look_a_second_after_stroke})()`);
    await draw(page, 300);
    await sleep(2000);
    assert.ok(!(await page.run("text_after_a_second")).includes(warning), "it warned too soon");
    assert.ok(await says(page, warning), "it didn't warn");

    await page.run("answer()");
    await sleep(2000);
    assert.ok(!(await says(page, warning)), "the warning stayed");
    page = await page.kill_and_reopen(lose_local_sky);
    assert.equal(await page.curtain_count(), i + 1);
  }
});
