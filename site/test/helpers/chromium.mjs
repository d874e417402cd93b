// Opens the built page in Chromium on a real clock. It's for what a page test can't show, since
// that lets the browser finish its work after every step.
import { spawn } from "node:child_process";
import { once } from "node:events";
import fs from "node:fs";
import http from "node:http";
import os from "node:os";
import path from "node:path";
import { setTimeout as sleep } from "node:timers/promises";

export const is_painted = `document.querySelector("canvas")?.width === 800`;

// The modifiers of a key.
export const [ctrl, shift] = [2, 8];

const content_types = {
  ".css": "text/css",
  ".html": "text/html",
  ".js": "text/javascript",
  ".svg": "image/svg+xml",
  ".wasm": "application/wasm",
};

// Runs `steps` with the page open on an empty sky, in a window of 800 by 600, and then exits.
// `room` is how many bytes the browser allows the site.
export async function with_page(steps, { room, time_limit = 120_000 } = {}) {
  setTimeout(() => {
    console.error("The script ran out of time.");
    process.exit(1);
  }, time_limit);

  const address = await serve(process.env.SITE);
  const profile = fs.mkdtempSync(path.join(os.tmpdir(), "aurora-"));
  process.on("SIGTERM", () => process.exit(1)).on("SIGINT", () => process.exit(1));
  process.on("exit", () => fs.rmSync(profile, { recursive: true, force: true, maxRetries: 10 }));
  await steps(await visit(address, profile, { room }));
  process.exit(0);
}

async function visit(address, profile, { room, prepare }) {
  const browser = start_chromium(profile);
  const page = await open_tab(browser);
  const { origin } = new URL(address);
  await page.send("Storage.overrideQuotaForOrigin", { origin, quotaSize: room });
  await page.run_on_each_load(`localStorage.drawing ??= '{"hems":[]}'`);
  await prepare?.(page);
  await page.send("Page.navigate", { url: address });
  await page.until(is_painted);

  // Loads the page again, with `source` run before its own code. Its sky may not be open yet.
  async function begin_reload(source = "") {
    const { identifier } = await page.run_on_each_load(source);
    await Promise.all([page.next("Page.loadEventFired"), page.send("Page.reload")]);
    await page.send("Page.removeScriptToEvaluateOnNewDocument", { identifier });
    await page.until(`document.querySelector("canvas") !== null`);
  }

  async function reload(source) {
    await begin_reload(source);
    await page.until(is_painted);
  }

  // Gives the page as it opens in a new browser, with only what this one had put on the disk.
  // `prepare` is given the tab before the page loads.
  async function kill_and_reopen(prepare) {
    await browser.kill();
    return visit(address, profile, { room, prepare });
  }

  // It has a window of its own, so that this tab stays in view.
  async function open_another_tab() {
    const other = await open_tab(browser, { newWindow: true });
    await other.send("Page.navigate", { url: address });
    await other.until(is_painted);
    return other;
  }

  return { ...page, begin_reload, reload, kill_and_reopen, open_another_tab };
}

async function serve(folder) {
  const server = http.createServer((request, response) => {
    const { pathname } = new URL(request.url, "http://site");
    const file = path.join(folder, pathname === "/" ? "index.html" : pathname);
    if (!fs.existsSync(file)) return response.writeHead(404).end();
    response.setHeader("content-type", content_types[path.extname(file)] ?? "text/plain");
    response.end(fs.readFileSync(file));
  });

  await once(server.listen(0, "127.0.0.1"), "listening");
  return `http://127.0.0.1:${server.address().port}/`;
}

function find_chromium() {
  const names = ["chromium", "chromium-browser", "google-chrome", "chrome-headless-shell"];
  const folders = process.env.PATH.split(path.delimiter);
  const on_path = names.flatMap((name) => folders.map((folder) => path.join(folder, name)));
  const found = process.env.CHROME ?? process.env.CHROME_PATH ?? on_path.find(fs.existsSync);
  if (!found) throw new Error("Chromium isn't on PATH. Set CHROME_PATH.");
  return found;
}

// Gives a function that sends a DevTools command, a map in which to put listeners by event, and a
// function that kills the browser.
function start_chromium(profile) {
  const flags = ["--headless", "--remote-debugging-pipe", `--user-data-dir=${profile}`];

  // Chromium refuses to start its sandbox for root.
  if (process.getuid() === 0) flags.push("--no-sandbox");
  const stdio = ["ignore", "ignore", "ignore", "pipe", "pipe"];
  const chromium = spawn(find_chromium(), flags, { stdio, detached: true });
  process.prependListener("exit", kill);

  function kill() {
    process.off("exit", kill);
    process.kill(-chromium.pid, "SIGKILL");
    return once(chromium, "exit");
  }

  const waiting = [];
  const listeners = new Map();
  let unread = "";
  chromium.stdio[4].setEncoding("utf8").on("data", (text) => {
    const messages = (unread + text).split("\0");
    unread = messages.pop();
    for (const { id, method, params, result, error } of messages.map((it) => JSON.parse(it))) {
      if (method) listeners.get(method)?.(params);
      else if (error) waiting[id].reject(new Error(error.message));
      else waiting[id].resolve(result);
    }
  });

  const send = (method, params, sessionId) =>
    new Promise((resolve, reject) => {
      const id = waiting.push({ resolve, reject }) - 1;
      chromium.stdio[3].write(JSON.stringify({ id, method, params, sessionId }) + "\0");
    });

  return { send, listeners, kill };
}

async function open_tab(browser, options = {}) {
  const target = { url: "about:blank", ...options };
  const { targetId } = await browser.send("Target.createTarget", target);
  const { sessionId } = await browser.send("Target.attachToTarget", { targetId, flatten: true });
  const send = (method, params) => browser.send(method, params, sessionId);
  const next = (event) => new Promise((resolve) => browser.listeners.set(event, resolve));

  async function run(expression) {
    const request = { expression, returnByValue: true, awaitPromise: true };
    const reply = await send("Runtime.evaluate", request);
    if (reply.exceptionDetails) throw new Error(reply.result.description);
    return reply.result.value;
  }

  async function until(condition) {
    while (!(await run(condition))) await sleep(50);
  }

  const run_on_each_load = (source) => send("Page.addScriptToEvaluateOnNewDocument", { source });
  const has = (selector) => run(`document.querySelector("${selector}") !== null`);

  // Clicks the first such element, once there is one. With `text`, it has to say just that.
  async function click(selector, text) {
    const is_wanted = text ? `it.textContent.trim() === "${text}"` : "true";
    const element = `[...document.querySelectorAll("${selector}")].find((it) => ${is_wanted})`;
    await until(`${element} !== undefined`);
    await run(`${element}.click()`);
  }

  const mouse = (type, [x, y]) =>
    send("Input.dispatchMouseEvent", { type, x, y, button: "left", clickCount: 1 });

  // Presses the mouse at the first of these places, and lets go at the last.
  async function sweep(...places) {
    await mouse("mousePressed", places[0]);
    for (const place of places) await mouse("mouseMoved", place);
    await mouse("mouseReleased", places.at(-1));
  }

  // `code` is the key's place on the keyboard.
  const key_event = (type) => (key, modifiers = 0, code = usual_place(key), timestamp) =>
    send("Input.dispatchKeyEvent", { type, key, modifiers, code, timestamp });

  const [key_down, key_up] = [key_event("keyDown"), key_event("keyUp")];

  // The key is down for no time, however slow the machine is, so S always locks the shutter.
  async function press(key, modifiers, code) {
    const now = Date.now() / 1000;
    await key_down(key, modifiers, code, now);
    await key_up(key, modifiers, code, now);
  }

  async function hold_shutter(milliseconds) {
    await key_down("s");
    await sleep(milliseconds);
    await key_up("s");
  }

  const slow_by = (rate) => send("Emulation.setCPUThrottlingRate", { rate });

  const curtain_count = () =>
    run(`Number(document.querySelector("canvas").ariaLabel.match(/\\d+/))`);

  const resize = (width, height, deviceScaleFactor = 1) =>
    send("Emulation.setDeviceMetricsOverride", { width, height, deviceScaleFactor, mobile: false });

  await send("Page.enable");
  await resize(800, 600);
  const protocol = { send, next, run, run_on_each_load, until };
  const inputs = { click, mouse, sweep, key_down, key_up, press, hold_shutter };
  return { ...protocol, ...inputs, slow_by, resize, has, curtain_count };
}

// Where a letter, or a key with a name such as "ArrowUp", is on a US keyboard.
function usual_place(key) {
  return /^[a-z]$/i.test(key) ? `Key${key.toUpperCase()}` : key;
}
