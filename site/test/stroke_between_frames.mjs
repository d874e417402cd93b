#!/usr/bin/env node
// A browser sends a page one pointermove a frame, however many moves there were. A stroke has to
// follow them all, or a slow device cuts its corners.
import assert from "node:assert/strict";
import { with_page } from "./helpers/chromium.mjs";
import { stored_drawing } from "./helpers/keeping.mjs";
import { number_picker } from "./helpers/seeded.mjs";

const stored_hems = `JSON.parse(${stored_drawing}).designs.map((design) => design.hem)`;

// Each kind of pointer, as the DevTools commands that press, move and lift it.
const pointers = { mouse: mouse_like("mouse"), pen: mouse_like("pen"), finger: finger() };

function mouse_like(pointerType) {
  return ["mousePressed", "mouseMoved", "mouseReleased"].map((type) => ([x, y]) => [
    "Input.dispatchMouseEvent",
    { type, x, y, pointerType, button: "left", clickCount: 1 },
  ]);
}

function finger() {
  return ["touchStart", "touchMove", "touchEnd"].map((type) => ([x, y]) => [
    "Input.dispatchTouchEvent",
    { type, touchPoints: [{ x, y }] },
  ]);
}

// Gives the points of the hem that's hung. With `all_at_once`, no frame falls between the moves.
async function hem_of(page, [press, move, lift], [first, ...rest], { all_at_once }) {
  await page.send(...press(first));
  if (all_at_once) await Promise.all(rest.map((place) => page.send(...move(place))));
  else for (const place of rest) await page.send(...move(place));
  await page.send(...lift(rest.at(-1)));
  await page.until(`${stored_hems}.length === 1`);
  const [hem] = await page.run(stored_hems);
  await page.press("c");
  await page.until(`${stored_hems}.length === 0`);
  return hem.points;
}

// The same scribbles on every run. They keep clear of the controls, and may dip into the lake.
const below = number_picker(1);
const scribble = () => Array.from({ length: 8 }, () => [20 + below(760), 80 + below(400)]);

const fold = [[100, 300], [300, 300], [500, 280], [250, 240], [450, 200], [700, 200]];

await with_page(async (page) => {
  for (const [name, pointer] of Object.entries(pointers)) {
    for (const path of [fold, scribble(), scribble(), scribble()]) {
      const slowly = await hem_of(page, pointer, path, { all_at_once: false });
      const quickly = await hem_of(page, pointer, path, { all_at_once: true });
      assert.deepEqual(quickly, slowly, `the ${name}'s hems differ for ${JSON.stringify(path)}`);
    }
  }

  // A browser that doesn't offer the moves in between can still draw.
  const expected = await hem_of(page, pointers.mouse, fold, { all_at_once: false });
  await page.run("delete PointerEvent.prototype.getCoalescedEvents");
  assert.deepEqual(await hem_of(page, pointers.mouse, fold, { all_at_once: false }), expected);
});
