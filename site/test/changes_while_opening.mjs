#!/usr/bin/env node
// However long the backup takes to read, no change that's made meanwhile costs the latest sky or
// any of its steps. A page test can't hold back the browser's storage.
import assert from "node:assert/strict";
import { setTimeout as sleep } from "node:timers/promises";
import { ctrl, is_painted, shift, with_page } from "./helpers/chromium.mjs";
import { hold_back_storage, sky_key, stored_drawing, walk } from "./helpers/keeping.mjs";
import { picker } from "./helpers/seeded.mjs";
import { ask_for_less_motion, draw } from "./helpers/watcher.mjs";

const pick = picker(3);

// This runs in the page.
function refuse_storage() {
  const refuse = () => {
    throw new DOMException("Site data is blocked.", "SecurityError");
  };

  for (const name of ["localStorage", "sessionStorage"]) {
    Object.defineProperty(window, name, { get: refuse });
  }

  indexedDB.open = refuse;
}

async function keys(page, ...pressed) {
  for (const key of pressed) await page.press(key);
}

const changes = {
  stroke: (page) => keys(page, "d").then(() => draw(page, 100)),
  eraser: (page) => keys(page, "e").then(() => page.sweep([400, 340])),
  clear: (page) => keys(page, "c"),
  surprise: (page) => keys(page, "n"),
  undo: (page) => page.press("z", ctrl),
  redo: (page) => page.press("Z", ctrl | shift),
  move: (page) => keys(page, "k", "ArrowUp", "d"),
  delete: (page) => keys(page, "k", "Delete"),
};

await with_page(async (page) => {
  await ask_for_less_motion(page);
  await page.reload();

  // What local storage may have been left with by a kill.
  const stale_skies = [`delete localStorage["${sky_key}"]`];
  const drawings = [`{"designs":[]}`];
  for (const y of [340, 300, 260, 220, 180]) {
    const text = await page.run(`localStorage["${sky_key}"]`);
    if (text) stale_skies.push(`localStorage["${sky_key}"] = ${JSON.stringify(text)}`);
    await draw(page, y);
    drawings.unshift(await page.run(stored_drawing));
  }

  // Reopens the page on an older sky, and lets the backup be read only after `steps`.
  async function reopen_slowly(steps) {
    await sleep(500);
    await page.begin_reload(`${pick(stale_skies)}; (${hold_back_storage})()`);
    await steps();
    await page.run("answer()");
    await sleep(1000);
    assert.ok((await page.run(stored_drawing)) === drawings[0], "the latest sky was lost");
    assert.equal(await page.curtain_count(), 5);
    assert.ok(`${await walk(page, "z", ctrl)}` === `${drawings.slice(1)}`, "a step was lost");
    for (const _ of drawings.slice(1)) await changes.redo(page);
  }

  for (const [name, change] of Object.entries(changes)) {
    console.log(name);
    await reopen_slowly(() => change(page).then(() => pick(Object.values(changes))(page)));
  }

  console.log("storage that takes too long to wait for");
  let meanwhile;
  await reopen_slowly(async () => {
    await page.until(is_painted);
    for (const name of ["clear", "stroke"]) await changes[name](page);
    assert.equal(await page.curtain_count(), 1);
    meanwhile = await page.run(stored_drawing);
  });

  assert.deepEqual(await walk(page, "Z", ctrl | shift), [meanwhile]);

  console.log("no storage");
  await sleep(500);
  await page.reload(`(${refuse_storage})()`);
  await changes.stroke(page);
  assert.equal(await page.curtain_count(), 3);
});
