// What the scripts do and look at on the page.

const canvas = `document.querySelector("canvas")`;

export const draw = (page, y) => page.sweep([150, y], [650, y]);

// From its next load on, the page opens with the night still.
export function ask_for_less_motion(page) {
  const features = [{ name: "prefers-reduced-motion", value: "reduce" }];
  return page.send("Emulation.setEmulatedMedia", { features });
}

export const canvas_size = (page) => page.run(`[${canvas}.width, ${canvas}.height]`);

// The canvas's size, and a checksum of every pixel.
export const picture = (page) =>
  page.run(`(async (canvas) => {
    const { width, height } = canvas;
    const { data } = canvas.getContext("2d").getImageData(0, 0, width, height);
    return [width, height, ...new Uint32Array(await crypto.subtle.digest("SHA-1", data))].join("-");
  })(${canvas})`);

export async function color_at(page, x, y) {
  const pixel = `${canvas}.getContext("2d").getImageData(${x}, ${y}, 1, 1)`;
  const [red, green, blue] = await page.run(`[...${pixel}.data]`);
  return { red, green, blue };
}

// Whether a hem hangs here, with green just above it and much less below.
export async function has_hem_at(page, x, y) {
  const [above, below] = [await color_at(page, x, y - 6), await color_at(page, x, y + 8)];
  return above.green > Math.max(100, above.red + 30, above.blue + 25, below.green + 40);
}

export const says = (page, words) => page.run(`document.body.innerText.includes("${words}")`);

export const photo_count = (page) =>
  page.run(`Number(document.querySelector("[aria-label=Album]").textContent)`);

// From here on, a photo's PNG isn't ready until `finish` is called. `begun` waits until the page
// has asked for one.
export async function hold_back_png(page) {
  await page.run(`{
    const convert = OffscreenCanvas.prototype.convertToBlob;
    OffscreenCanvas.prototype.convertToBlob = function (options) {
      const allowed = new Promise((resolve) => (window.finish_png = resolve));
      return allowed.then(() => convert.call(this, options));
    };
  }`);

  return {
    begun: () => page.until(`"finish_png" in window`),
    finish: () => page.run("finish_png()"),
  };
}
