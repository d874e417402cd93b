// Puts the page on a clock that a script moves, at 10 frames a second, and counts its painting.
import { ask_for_less_motion } from "./watcher.mjs";

// This runs in the page.
function take_over_clock() {
  const real_frame = requestAnimationFrame.bind(window);
  const clear_real_timer = clearTimeout.bind(window);
  const [requests, timers] = [new Map(), new Map()];
  let now = Math.ceil(performance.now() / 100) * 100 + 1000;
  let last_id = 1_000_000;

  // How many milliseconds each painting seems to take, and how many this frame has taken so far.
  window.painting_time = 0;
  let spent = 0;
  performance.now = () => now + spent;
  Object.defineProperty(Event.prototype, "timeStamp", { get: () => now });
  window.requestAnimationFrame = (callback) => (requests.set(++last_id, callback), last_id);
  window.cancelAnimationFrame = (id) => requests.delete(id);
  window.clearTimeout = (id) => timers.delete(id) || clear_real_timer(id);
  window.setTimeout = (run, delay = 0) => {
    timers.set(++last_id, { run, at: now + delay });
    return last_id;
  };

  const counts = (window.counts = { paints: 0, frames: 0 });
  const put = CanvasRenderingContext2D.prototype.putImageData;
  CanvasRenderingContext2D.prototype.putImageData = function (...parts) {
    counts.paints++;
    spent += painting_time;
    put.apply(this, parts);
  };

  const next_turn = () => scheduler.postTask(() => {});
  window.pass = async (milliseconds) => {
    // The browser still delivers moves and new sizes with its own frames.
    await new Promise((resolve) => real_frame(() => real_frame(resolve)));
    for (let frame = 0; frame < milliseconds / 100; frame++) {
      [now, spent] = [now + 100, 0];
      const due = [...requests.values()];
      requests.clear();
      if (due.length > 0) counts.frames++;
      for (const callback of due) callback(now);
      await next_turn();
      for (const [id, timer] of [...timers]) if (timer.at <= now && timers.delete(id)) timer.run();
      await next_turn();
    }
  };
}

// Loads the page afresh, still at the night's first moment. Its sky is empty, unless it's a first
// visit.
export async function open_still_night(page, { is_first_visit = false } = {}) {
  await ask_for_less_motion(page);
  await page.resize(800, 600);
  const origin = await page.run("location.origin");
  await page.send("Storage.clearDataForOrigin", { origin, storageTypes: "all" });
  await page.reload(is_first_visit ? "delete localStorage.drawing" : "");
  await page.run(`(${take_over_clock})()`);
  const pass = (milliseconds) => page.run(`pass(${milliseconds})`);
  await pass(1000);

  // How often the canvas is painted during `steps`, and how many frames the page asks for.
  async function count(steps) {
    await page.run("counts.paints = counts.frames = 0");
    await steps();
    return page.run("counts");
  }

  return { ...page, pass, count };
}
