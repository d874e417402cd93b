#!/usr/bin/env node
// A key that types a letter of another alphabet than the Latin goes by its place on a US keyboard,
// and any other by what it types. A page test has only the US layout.
import assert from "node:assert/strict";
import { setTimeout as sleep } from "node:timers/promises";
import { ctrl, shift, with_page } from "./helpers/chromium.mjs";
import { draw } from "./helpers/watcher.mjs";

const tool = (page) => page.run(`document.querySelector(".tool[aria-pressed=true]").textContent`);

const is_shutter_open = (page) =>
  page.run(`document.querySelector(".shutter").ariaPressed === "true"`);

// A check that `press` does what a shortcut should, after these US keys have set the scene.
const after = (keys, has_worked) => async (page, press) => {
  for (const key of keys) await page.press(...[key].flat());
  await press();
  return has_worked(page);
};

const picks = (name) => async (page) => (await tool(page)) === name;
const leaves = (count) => async (page) => (await page.curtain_count()) === count;

// A check that something has appeared, which a click then takes away.
const shows = (selector, button) => async (page) => {
  const is_shown = await page.has(selector);
  if (is_shown) await page.click(button);
  await page.until(`document.querySelector("${selector}") === null`);
  return is_shown;
};

const stilled = "nav [aria-pressed=true]";

// Every letter shortcut, with its modifiers.
const shortcuts = [
  ["d", 0, after("e", picks("Draw"))],
  ["w", 0, after("d", picks("Wind"))],
  ["e", 0, after("d", picks("Erase"))],
  ["g", 0, after("c", shows(".toast", ".toast button"))],
  ["n", 0, after("c", leaves(2))],
  ["c", 0, after("n", leaves(0))],
  ["p", 0, after("", shows(stilled, stilled))],
  ["a", 0, after("", shows("dialog", "dialog [aria-label=Close]"))],
  ["s", 0, after("", shows(".viewfinder", ".shutter"))],
  ["z", ctrl, after("nc", leaves(2))],
  ["z", ctrl | shift, after(["n", "c", ["z", ctrl]], leaves(0))],
  ["v", 0, after("d", picks("Shape"))],
  ["j", 0, after("nd", shows(".panel", ".panel .close"))],
  ["k", 0, after("nd", shows(".panel", ".panel .close"))],
];

// What the keys in those places type, with Caps Lock for one layout, and whether they're letters of
// another alphabet. Thai and Hindi write some vowels as marks.
const layouts = [
  ["Russian", "в ц у п т с з ф ы я Я м о л", true],
  ["Russian in capitals", "В Ц У П Т С З Ф Ы Я я М О Л", true],
  ["Greek", "δ ς ε γ ν ψ π α σ ζ Ζ ω ξ κ", true],
  ["Persian", "ی ص ث ل د ز ح ش س ظ ك ر ت ن", true],
  ["Hindi", "् ै ा ु ल म ज ो े ॆ ऎ न र क", true],
  ["Latin with accents", "é ł ß ğ ñ ç ș å ı à À ž ĵ ķ", false],
  ["signs", "' , . µ ’ « ; € ² № ( » - =", false],
];

await with_page(async (page) => {
  // Russian.
  await draw(page, 280);
  await page.press("я", ctrl, "KeyZ");
  assert.equal(await page.curtain_count(), 0);
  await page.press("Я", ctrl | shift, "KeyZ");
  assert.equal(await page.curtain_count(), 1);
  await page.press("ц", 0, "KeyW");
  assert.equal(await tool(page), "Wind");
  await page.key_down("ы", 0, "KeyS");
  await sleep(1000);
  assert.ok(await is_shutter_open(page));
  await page.key_up("ы", 0, "KeyS");
  assert.ok(!(await is_shutter_open(page)));
  await page.until(`document.querySelector(".latest .caption") !== null`);

  // French.
  await page.press("d", 0, "KeyD");
  await page.press("z", 0, "KeyW");
  assert.equal(await tool(page), "Draw");
  await page.press("w", 0, "KeyZ");
  assert.equal(await tool(page), "Wind");

  for (const [i, [letter, modifiers, works]] of shortcuts.entries()) {
    const works_by = (key, code) => works(page, () => page.press(key, modifiers, code));
    const place = `Key${letter.toUpperCase()}`;
    assert.ok(await works_by(letter, "KeyQ"), `${letter} doesn't work in another place`);
    for (const [name, keys, goes_by_place] of layouts) {
      const key = keys.split(" ")[i];
      assert.equal(await works_by(key, place), goes_by_place, `${name}: ${key} on ${place}`);
    }
  }
});
