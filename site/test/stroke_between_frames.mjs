#!/usr/bin/env node
// A browser sends a page one pointermove a frame, however many moves there were. A stroke has to
// follow them all, or a slow device cuts its corners.
import assert from "node:assert/strict";
import { with_page } from "./helpers/chromium.mjs";

const stored_hems = "JSON.parse(localStorage.drawing).hems";

function mouse(page, type, [x, y]) {
  return page.send("Input.dispatchMouseEvent", { type, x, y, button: "left", clickCount: 1 });
}

// Gives the points of the hem that's hung. With `all_at_once`, no frame falls between the moves.
async function draw(page, [first, ...rest], { all_at_once }) {
  await mouse(page, "mousePressed", first);
  if (all_at_once) await Promise.all(rest.map((place) => mouse(page, "mouseMoved", place)));
  else for (const place of rest) await mouse(page, "mouseMoved", place);
  await mouse(page, "mouseReleased", rest.at(-1));
  const [hem] = await page.run(stored_hems);
  await page.send("Input.dispatchKeyEvent", { type: "keyDown", key: "c", code: "KeyC" });
  await page.until(`${stored_hems}.length === 0`);
  return hem?.points ?? [];
}

await with_page(async (page) => {
  const fold = [[100, 300], [300, 300], [500, 280], [250, 240], [450, 200], [700, 200]];
  const slowly = await draw(page, fold, { all_at_once: false });
  const quickly = await draw(page, fold, { all_at_once: true });
  assert.ok(slowly.length > 400);
  assert.equal(quickly.length, slowly.length, "the fold was cut off");
});
