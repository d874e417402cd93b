#!/usr/bin/env node
// Whatever has taken the browser's room, and whatever the changes were, a sky that's two seconds
// old outlasts a kill, unless the page has said that it couldn't be kept. The steps that come back
// with it are the nearest.
import assert from "node:assert/strict";
import { setTimeout as sleep } from "node:timers/promises";
import { ctrl, shift, with_page } from "./helpers/chromium.mjs";
import { fill_album, lose_local_sky, stored_drawing, walk } from "./helpers/keeping.mjs";
import { picker } from "./helpers/seeded.mjs";
import { draw, photo_count, says } from "./helpers/watcher.mjs";

const pick = picker(7);

// This runs in the page. It takes all but `free` bytes of the room, as an earlier version's album
// or another program on the device may have.
async function take_room(free) {
  const request = indexedDB.open("filler");
  request.onupgradeneeded = () => request.result.createObjectStore("files");
  await new Promise((resolve) => (request.onsuccess = resolve));
  const edit = (change) =>
    new Promise((resolve) => {
      const transaction = request.result.transaction("files", "readwrite");
      change(transaction.objectStore("files"));
      transaction.oncomplete = transaction.onabort = resolve;
    });

  const put = (key, size) => edit((files) => files.put(new Blob([new Uint8Array(size)]), key));
  await put("gap", free);
  for (let size = 1 << 22; size >= 1; size /= 2) await put(crypto.randomUUID(), size);
  await edit((files) => files.delete("gap"));
}

const surprise = (page) => page.press("n");
const clear = (page) => page.press("c");
const stroke = (page) => draw(page, pick([140, 220, 300]));

// A hem of as many points as one can have.
const longest_stroke = (page) =>
  page.sweep(...[10, 790, 10, 790, 10].map((x, i) => [x, pick([40, 50, 60]) + 60 * i]));

// K picks Shape, so this goes back to Draw for the strokes that follow.
async function nudge(page) {
  for (const key of ["k", "ArrowUp", "d"]) await page.press(key);
}

async function dismiss_warning(page) {
  await sleep(2000);
  assert.ok(await says(page, "keep the sky"), "there's no warning to dismiss");
  await page.click("[aria-label=Dismiss]");
  await page.until(`!document.body.innerText.includes("keep the sky")`);
}

const some_of = (changes, count) => Array.from({ length: count }, () => pick(changes));
const small_changes = () => [...some_of([surprise, surprise, clear, stroke], 25), surprise];

const rounds = [
  {
    title: "a full album, and the largest sky",
    changes: [...small_changes(), clear, ...Array(12).fill(longest_stroke), nudge, nudge],
  },
  { title: "the largest sky, once it has come back", changes: Array(5).fill(nudge) },
  { title: "small skies, after the largest", changes: small_changes(), fewest_steps: 1 },
  {
    title: "room for a few small skies, and no more",
    squeeze: (page) => page.run(`(${take_room})(150_000)`),
    changes: [...small_changes(), clear, stroke, stroke, stroke],
    fewest_steps: 3,
  },
  {
    title: "storage that never answers",
    squeeze: (page) => page.run(`indexedDB.open = () => new EventTarget()`),
    changes: [surprise],
    is_hopeless: true,
  },
  {
    title: "no room at all",
    squeeze: (page) => page.run(`(${take_room})(0)`),
    changes: [surprise, dismiss_warning, surprise],
    is_hopeless: true,
  },
];

async function steps(page) {
  await page.press("p");
  const photos = await fill_album(page);
  const past = [`{"designs":[]}`];
  for (const { title, squeeze, changes, fewest_steps = 0, is_hopeless = false } of rounds) {
    console.log(title);
    await squeeze?.(page);
    for (const change of changes) {
      await change(page);
      const drawing = await page.run(stored_drawing);
      if (drawing !== past[0]) past.unshift(drawing);
    }

    await sleep(2000);
    const has_warned = await says(page, "keep the sky");
    page = await page.kill_and_reopen(lose_local_sky);
    await page.press("p");
    await sleep(1000);
    assert.equal(await photo_count(page), photos);
    if (!has_warned) assert.ok((await page.run(stored_drawing)) === past[0], "the sky was lost");
    assert.equal(has_warned, is_hopeless);
    if (is_hopeless) continue;

    const earlier = await walk(page, "z", ctrl);
    assert.ok(earlier.every((drawing, i) => drawing === past[i + 1]), "a step is wrong");
    assert.ok(earlier.length >= fewest_steps, "steps were dropped though there was room");
    await walk(page, "Z", ctrl | shift);

    // The next round can't measure the room while the page is still storing these.
    await sleep(1000);
  }
}

await with_page(steps, { room: 3_000_000 });
