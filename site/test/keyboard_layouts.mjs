#!/usr/bin/env node
// A key that types a letter of another alphabet than the Latin goes by its place on a US keyboard,
// and any other by what it types. A page test has only the US layout.
import assert from "node:assert/strict";
import { setTimeout as sleep } from "node:timers/promises";
import { ctrl, shift, with_page } from "./helpers/chromium.mjs";

const send_key = (page, type, key, code, modifiers = 0) =>
  page.send("Input.dispatchKeyEvent", { type, key, code, modifiers });

async function tap_key(page, ...key) {
  await send_key(page, "keyDown", ...key);
  await send_key(page, "keyUp", ...key);
}

const tool = (page) => page.run(`document.querySelector(".tool[aria-pressed=true]").textContent`);

const is_shutter_open = (page) =>
  page.run(`document.querySelector(".shutter").ariaPressed === "true"`);

await with_page(async (page) => {
  // Russian.
  await page.sweep([150, 280], [650, 280]);
  await tap_key(page, "я", "KeyZ", ctrl);
  assert.equal(await page.curtain_count(), 0);
  await tap_key(page, "Я", "KeyZ", ctrl | shift);
  assert.equal(await page.curtain_count(), 1);
  await tap_key(page, "ц", "KeyW");
  assert.equal(await tool(page), "Wind");
  await send_key(page, "keyDown", "ы", "KeyS");
  await sleep(1000);
  assert.ok(await is_shutter_open(page));
  await send_key(page, "keyUp", "ы", "KeyS");
  assert.ok(!(await is_shutter_open(page)));
  await page.until(`document.querySelector(".latest .caption") !== null`);

  // French.
  await tap_key(page, "d", "KeyD");
  await tap_key(page, "z", "KeyW");
  assert.equal(await tool(page), "Draw");
  await tap_key(page, "w", "KeyZ");
  assert.equal(await tool(page), "Wind");
});
