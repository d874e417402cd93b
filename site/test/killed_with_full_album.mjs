#!/usr/bin/env node
// A change to the sky that's two seconds old outlasts a kill, though the album has filled the room.
import assert from "node:assert/strict";
import { setTimeout as sleep } from "node:timers/promises";
import { ctrl, with_page } from "./helpers/chromium.mjs";
import { fill_album, stored_drawing } from "./helpers/keeping.mjs";
import { draw, photo_count } from "./helpers/watcher.mjs";

async function steps(page) {
  await page.press("n");
  const photos = await fill_album(page);
  for (const key of "n".repeat(20) + "c") await page.press(key);
  for (const y of [300, 220, 140]) await draw(page, y);
  const drawn = await page.run(stored_drawing);
  await sleep(2000);
  page = await page.kill_and_reopen();
  await sleep(1000);
  assert.ok((await page.run(stored_drawing)) === drawn, "the sky was lost");
  assert.equal(await photo_count(page), photos);

  // There's room for the nearest steps too.
  for (const count of [3, 2, 1, 0]) {
    assert.equal(await page.curtain_count(), count);
    await page.press("z", ctrl);
  }
}

await with_page(steps, { room: 5_000_000 });
