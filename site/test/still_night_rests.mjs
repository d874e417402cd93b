#!/usr/bin/env node
// A still night whose picture isn't changing costs no painting, and is never stale. A page test
// can't count how often a canvas is painted.
import assert from "node:assert/strict";
import { ctrl, with_page } from "./helpers/chromium.mjs";
import { open_still_night } from "./helpers/stepped_clock.mjs";
import { canvas_size, color_at, draw, has_hem_at, picture } from "./helpers/watcher.mjs";

async function expect_rest(page) {
  await page.pass(1000);
  const { paints, frames } = await page.count(() => page.pass(10_000));
  assert.equal(paints, 0);

  // The page checks its size four times a second, and Stet asks for an empty frame after each.
  assert.ok(frames <= 40, `the page went on asking for frames, ${frames} times`);
}

async function open_resting_curtain(browser) {
  const page = await open_still_night(browser);
  await draw(page, 300);
  await expect_rest(page);
  return page;
}

// Gives the picture that's showing after this long.
const picture_after = (page, milliseconds) => page.pass(milliseconds).then(() => picture(page));

const tests = {
  async "a line is hung, and the page rests"(browser) {
    const page = await open_resting_curtain(browser);
    assert.ok(await has_hem_at(page, 400, 300));
  },

  async "the dotted line, the mark, the panel and the dialogs need no painting"(browser) {
    const page = await open_resting_curtain(browser);
    const press = (key) => page.press(key).then(() => page.pass(500));
    const { paints } = await page.count(async () => {
      await press("w");
      for (const x of [100, 400, 700]) {
        await page.send("Input.dispatchMouseEvent", { type: "mouseMoved", x, y: 200 });
        await page.pass(200);
        assert.ok(await page.has(".aim[points^='150.0,300.0 ']"));
      }

      await press("k");
      assert.ok((await page.has(".mark")) && (await page.has(".panel")));
      await page.click(".color-classic");
      await press("Escape");
      assert.ok(!(await page.has(".mark")) && !(await page.has(".panel")));
      for (const [key, dialog] of [["?", "dialog.guide"], ["a", "dialog.album"]]) {
        await press(key);
        assert.ok(await page.has(dialog));
        await page.click(`${dialog} [aria-label=Close]`);
        await page.pass(500);
        assert.ok(!(await page.has(dialog)));
      }
    });

    assert.equal(paints, 0);
  },

  async "a line that's being drawn shines at once, and rests while it's held"(browser) {
    const page = await open_resting_curtain(browser);
    const before = await picture(page);
    await page.mouse("mousePressed", [200, 150]);
    await page.mouse("mouseMoved", [600, 200]);
    await page.pass(100);
    assert.ok(await has_hem_at(page, 400, 175));
    await expect_rest(page);
    await page.press("Escape");
    assert.equal(await picture_after(page, 100), before);
    await expect_rest(page);
    await page.mouse("mouseReleased", [600, 200]);
  },

  async "a gust runs the same course after a rest as without one"(browser) {
    const curls = [];
    for (const pause of [100, 60_000]) {
      const page = await open_still_night(browser);
      await draw(page, 300);
      const calm = await picture_after(page, pause);
      await page.press("w");
      await page.sweep([300, 300], [400, 300]);
      curls.push(await picture_after(page, 1000));
      assert.notEqual(curls.at(-1), calm);
      assert.equal(await picture_after(page, 6000), calm);
      await expect_rest(page);
    }

    assert.equal(curls[1], curls[0]);
  },

  async "a color, Undo and another tab's Clear each show in the next frame"(browser) {
    const page = await open_still_night(browser);
    const empty = await picture(page);
    await draw(page, 300);
    await page.press("k");
    await expect_rest(page);
    const classic = await picture(page);
    await page.click(".color-crimson");
    await page.pass(100);
    const { red, green } = await color_at(page, 400, 290);
    assert.ok(red > green);
    await expect_rest(page);
    await page.press("z", ctrl);
    assert.equal(await picture_after(page, 100), classic);
    await expect_rest(page);

    const other = await page.open_another_tab();
    await other.press("c");
    await page.until(`document.querySelector("canvas").ariaLabel.includes(" 0 ")`);
    await other.send("Page.close");
    assert.equal(await picture_after(page, 100), empty);
    await expect_rest(page);
  },

  async "a wider window is filled unstretched in the next frame"(browser) {
    const page = await open_resting_curtain(browser);
    await page.resize(1000, 600);
    await page.pass(100);
    assert.deepEqual(await canvas_size(page), [1000, 600]);
    for (const x of [230, 310, 500, 690, 770]) {
      assert.equal(await has_hem_at(page, x, 300), 250 < x && x < 750);
    }

    await expect_rest(page);
  },

  async "a new density shows in the next frame, or soon if it isn't announced"(browser) {
    const page = await open_resting_curtain(browser);
    for (const [density, is_announced] of [[1.1, true], [1.25, true], [1, false]]) {
      await page.resize(800, 600, density);

      // This has Chromium try its media queries again, as it does on a real change of screens.
      const media = density === 1.1 ? "screen" : "";
      if (is_announced) await page.send("Emulation.setEmulatedMedia", { media });
      await page.pass(is_announced ? 100 : 400);
      assert.deepEqual(await canvas_size(page), [800 * density, 600 * density].map(Math.round));
      await expect_rest(page);
    }
  },

  async "a resting sky keeps its sharpness, though its window has room for more"(browser) {
    const page = await open_resting_curtain(browser);
    await page.resize(800, 600, 2);
    await expect_rest(page);
    const before = await picture(page);

    // Each of these wakes the page, to find that there's nothing to paint.
    for (let i = 0; i < 50; i++) {
      await page.run(`dispatchEvent(new Event("resize"))`);
      await page.pass(100);
    }

    assert.equal(await picture(page), before);
  },

  async "a canvas that the browser has wiped is painted again in the next frame"(browser) {
    const page = await open_resting_curtain(browser);
    const before = await picture(page);
    await page.run(`document.querySelector("canvas").getContext("2d").reset()`);
    assert.notEqual(await picture(page), before);
    await page.run(`document.querySelector("canvas").dispatchEvent(new Event("contextrestored"))`);
    assert.equal(await picture_after(page, 100), before);
    await expect_rest(page);
  },

  async "a night that's set going carries on from where it was stilled"(browser) {
    const pictures = [];
    for (const pause of [0, 2000, 60_000]) {
      const page = await open_resting_curtain(browser);
      await page.press("p");
      const stilled = await picture_after(page, 500);
      await page.press("p");
      assert.equal(await picture_after(page, pause), stilled);
      await page.press("p");
      assert.equal((await page.count(() => page.pass(1000))).paints, 10);
      pictures.push(await picture(page));
      assert.notEqual(pictures.at(-1), stilled);
    }

    assert.equal(new Set(pictures).size, 1);
  },

  async "an exposure of a resting sky has its full length, and needs no painting"(browser) {
    const page = await open_resting_curtain(browser);
    const { paints } = await page.count(async () => {
      await page.click("[aria-label=Shutter]");
      await page.pass(5000);
      await page.click("[aria-label=Shutter]");
      await page.pass(100);
    });

    assert.equal(paints, 0);
    const caption = `document.querySelector(".latest .caption")?.textContent`;
    await page.until(caption);
    assert.equal(await page.run(caption), "5.0 s · 50 frames");
    await expect_rest(page);
  },

  async "a first visit with less motion opens on an aurora, at rest"(browser) {
    const empty = await picture(await open_still_night(browser));
    const page = await open_still_night(browser, { is_first_visit: true });
    assert.ok((await page.curtain_count()) > 0);
    assert.notEqual(await picture(page), empty);
    await expect_rest(page);
  },
};

await with_page(async (browser) => {
  for (const [title, test] of Object.entries(tests)) {
    console.log(title);
    await test(browser);
  }
});
