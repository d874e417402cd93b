// What the scripts that test the browser's storage do and look at.
import { setTimeout as sleep } from "node:timers/promises";
import { photo_count, says } from "./watcher.mjs";

// The key of the sky in local storage, and an expression for its drawing, which is the first line.
export const sky_key = "history";
export const stored_drawing = `localStorage["${sky_key}"].split("\\n")[0]`;

// This runs in the page. It keeps IndexedDB from answering until `answer` is called.
export function hold_back_storage() {
  const allowed = new Promise((resolve) => (window.answer = resolve));
  const open = indexedDB.open.bind(indexedDB);
  indexedDB.open = (...parts) => {
    const request = open(...parts);
    const hold = (event) => {
      event.stopImmediatePropagation();
      allowed.then(() => request.dispatchEvent(new Event("success")));
    };

    request.addEventListener("success", hold, { once: true });
    return request;
  };
}

// Whether local storage reached the disk before the kill is luck, so this takes the worst case.
export const lose_local_sky = (tab) => tab.run_on_each_load(`delete localStorage.${sky_key}`);

// Takes photos until one is refused, and gives how many were kept.
export async function fill_album(page) {
  for (let kept = await photo_count(page); ; kept++) {
    await page.hold_shutter(500);
    while ((await photo_count(page)) === kept) await sleep(50);
    if (await says(page, "keep that photo")) return kept;
  }
}

// The drawings that pressing a key brings, until one more press changes nothing.
export async function walk(page, ...key) {
  const drawings = [await page.run(stored_drawing)];
  for (;;) {
    await page.press(...key);
    const drawing = await page.run(stored_drawing);
    if (drawing === drawings.at(-1)) return drawings.slice(1);
    drawings.push(drawing);
  }
}
