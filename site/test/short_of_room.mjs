#!/usr/bin/env node
// When the browser is short of room, the furthest steps go first, and the sky is never refused for
// their sake. A page test can only refuse every write, so this fills the real storage.
import assert from "node:assert/strict";
import { ctrl, shift, with_page } from "./helpers/chromium.mjs";
import { sky_key, stored_drawing, walk } from "./helpers/keeping.mjs";
import { draw, says } from "./helpers/watcher.mjs";

// Fills the storage, all but this many characters.
const leave_room = (page, room) =>
  page.run(`{
    localStorage.filler = "";
    for (let size = 1 << 23; size >= 1; size /= 2) {
      try { localStorage.filler += "x".repeat(size); } catch {}
    }
    localStorage.filler = localStorage.filler.slice(${room});
  }`);

const stored_designs = async (page) => JSON.parse(await page.run(stored_drawing)).designs;

async function draw_and_expect_stored(page, y) {
  const before = await stored_designs(page);
  await draw(page, y);
  const after = await stored_designs(page);
  assert.deepEqual(after.slice(0, -1), before, "the sky was refused");
  assert.ok(!(await says(page, "couldn't be saved")));
}

await with_page(async (page) => {
  // A surprise takes from 10,000 to 25,000 characters, so some 12 of these 24 fit.
  await leave_room(page, 200_000);
  const drawings = [`{"designs":[]}`];
  for (let i = 0; i < 24; i++) {
    await page.press("n");
    drawings.push(await page.run(stored_drawing));
  }

  assert.equal(new Set(drawings).size, 25, "a sky was refused");
  assert.ok((await page.run(`localStorage["${sky_key}"].length`)) > 175_000, "room was wasted");

  // A lone tab still has every step, and after a reload it has the nearest.
  const earlier = drawings.slice(0, -1).reverse();
  assert.deepEqual(await walk(page, "z", ctrl), earlier);
  assert.deepEqual(await walk(page, "Z", ctrl | shift), drawings.slice(1));
  await page.reload();
  const kept = await walk(page, "z", ctrl);
  assert.ok(kept.length >= 6 && kept.length < 24, `${kept.length} steps were kept`);
  assert.deepEqual(kept, earlier.slice(0, kept.length));
  await walk(page, "Z", ctrl | shift);

  // With no room at all, a new curtain takes that of the steps.
  await leave_room(page, 0);
  await draw_and_expect_stored(page, 120);

  // So it does if they're steps that couldn't be read.
  await page.run(`{
    delete localStorage.filler;
    localStorage["${sky_key}"] = localStorage["${sky_key}"].replaceAll("place", "junk");
  }`);

  await page.reload();
  await draw_and_expect_stored(page, 200);
  await leave_room(page, 0);
  await draw_and_expect_stored(page, 280);

  // And so it does if they're an earlier version's steps, though that version keeps its sky.
  const old_skies = [["sky", `{"hems":[]}`, 360], ["curtains", `{"designs":[]}`, 320]];
  for (const [key, drawing, y] of old_skies) {
    const old_sky = `localStorage["stet-account/:unsent/${key}"]`;
    await page.run(`{
      delete localStorage.filler;
      const lines = localStorage["${sky_key}"].split("\\n");
      localStorage["${sky_key}"] = lines[0] + "\\n" + lines.at(-1);
      const middle = [{ points: Array.from({ length: 1200 }, (_, x) => ({ x, y: 3000 })) }];
      const line = JSON.stringify({ place: -1, step: { front: 0, middle, back: 0 } });
      ${old_sky} = '${drawing}\\n' + line;
    }`);

    await page.reload();
    await leave_room(page, 0);
    await draw_and_expect_stored(page, y);
    assert.equal(await page.run(old_sky), drawing);
  }
});
