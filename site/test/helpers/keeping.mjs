// What the tests of the browser's storage do and look at.
import { setTimeout as sleep } from "node:timers/promises";
import { stored_drawing } from "./chromium.mjs";

export const draw = (page, y) => page.sweep([150, y], [650, y]);

// Gives a function that picks an item, the same ones in every run.
export function picker(seed) {
  return (items) => items[(seed = (seed * 48271) % 2147483647) % items.length];
}

export const photo_count = (page) =>
  page.run(`Number(document.querySelector("[aria-label=Album]").textContent)`);

export const says = (page, words) => page.run(`document.body.innerText.includes("${words}")`);

// Takes photos until one is refused, and gives how many were kept.
export async function fill_album(page) {
  for (let kept = await photo_count(page); ; kept++) {
    await page.hold_shutter(500);
    while ((await photo_count(page)) === kept) await sleep(50);
    if (await says(page, "keep that photo")) return kept;
  }
}

// The drawings that pressing a key brings, until one more press changes nothing.
export async function walk(page, ...key) {
  const drawings = [await page.run(stored_drawing)];
  for (;;) {
    await page.press(...key);
    const drawing = await page.run(stored_drawing);
    if (drawing === drawings.at(-1)) return drawings.slice(1);
    drawings.push(drawing);
  }
}
