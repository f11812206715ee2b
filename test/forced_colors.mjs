#!/usr/bin/env node
// Looks at the built page in a light and a dark contrast theme. A page test can't force colors, or
// see what's on the screen outside a canvas, so this drives Chromium itself.
import assert from "node:assert";
import { spawn } from "node:child_process";
import { once } from "node:events";
import { mkdtempSync, readFileSync, rmSync } from "node:fs";
import { createServer } from "node:http";
import { tmpdir } from "node:os";
import { extname, join } from "node:path";

// WCAG asks for this much contrast in a control or a picture.
const plainToSee = 3;
const themes = ["light", "dark"];

const types = { ".html": "text/html", ".js": "text/javascript", ".css": "text/css" };
const server = createServer((request, response) => {
  const path = new URL(request.url, origin).pathname.replace(/\/$/, "/index.html");
  try {
    const body = readFileSync(join(process.env.SITE, path));
    response.writeHead(200, { "content-type": types[extname(path)] ?? "" }).end(body);
  } catch {
    response.writeHead(404).end();
  }
}).listen(0, "127.0.0.1");
await once(server, "listening");
const origin = `http://127.0.0.1:${server.address().port}`;

// Chromium's sandbox won't start as root.
const profile = mkdtempSync(join(tmpdir(), "forced-colors-"));
const flags = ["--headless", "--remote-debugging-pipe", `--user-data-dir=${profile}`];
if (process.getuid?.() === 0) flags.push("--no-sandbox");
const chromium = spawn(process.env.CHROME_PATH ?? "chromium", flags, {
  stdio: ["ignore", "ignore", "ignore", "pipe", "pipe"],
  timeout: 240_000,
});
chromium.on("exit", () => {
  server.close();
  rmSync(profile, { recursive: true, force: true, maxRetries: 10 });
});

const waiting = new Map();
let lastId = 0, unread = "", sessionId;
chromium.stdio[4].setEncoding("utf8").on("data", (text) => {
  const messages = (unread + text).split("\0");
  unread = messages.pop();
  for (const reply of messages.map((message) => JSON.parse(message))) waiting.get(reply.id)?.(reply);
});

async function send(method, params = {}) {
  const id = ++lastId;
  chromium.stdio[3].write(JSON.stringify({ id, method, params, sessionId }) + "\0");
  const { result, error } = await new Promise((resolve) => waiting.set(id, resolve));
  if (error) throw new Error(`${method}: ${error.message}`);
  return result;
}

// Runs a function in the page, which can't use anything else in this file.
async function inPage(run, ...args) {
  const expression = `(${run})(...${JSON.stringify(args)})`;
  const reply = await send("Runtime.evaluate", { expression, awaitPromise: true, returnByValue: true });
  if (reply.exceptionDetails) throw new Error(reply.exceptionDetails.exception.description);
  return reply.result.value;
}

const click = (label) => inPage(async (label) => {
  const find = () => [...document.querySelectorAll("button")].find((b) => b.textContent === label);
  while (!find()) await new Promise(requestAnimationFrame);
  find().click();
  await new Promise(requestAnimationFrame);
}, label);

const setVoltage = (volts) => inPage((volts) => {
  const slider = document.querySelector("#knob-voltage");
  slider.value = volts;
  slider.dispatchEvent(new Event("input", { bubbles: true }));
}, volts);

const addStyle = (css) => inPage((css) => {
  const sheet = new CSSStyleSheet();
  sheet.replaceSync(`*, ::before { transition: none !important; animation: none !important } ${css}`);
  document.adoptedStyleSheets = [sheet];
}, css);

// With reduced motion the clock starts paused, and nothing moves between two pictures.
const setTheme = (theme) => send("Emulation.setEmulatedMedia", {
  features: [
    { name: "forced-colors", value: theme === "none" ? "none" : "active" },
    { name: "prefers-color-scheme", value: theme === "light" ? "light" : "dark" },
    { name: "prefers-reduced-motion", value: "reduce" },
  ],
});

async function open(theme, address) {
  sessionId = undefined;
  const { targetId } = await send("Target.createTarget", { url: "about:blank" });
  ({ sessionId } = await send("Target.attachToTarget", { targetId, flatten: true }));
  await send("Emulation.setDeviceMetricsOverride", { width: 1280, height: 1800, deviceScaleFactor: 1, mobile: false });
  await setTheme(theme);
  await send("Page.navigate", { url: origin + address });
}

async function pictureOf(selector) {
  const clip = await inPage(async (selector) => {
    for (let frame = 0; frame < 2; frame++) await new Promise(requestAnimationFrame);
    const { x, y, width, height } = document.querySelector(selector).getBoundingClientRect();
    return { x: x - 2, y: y - 2, width: width + 4, height: height + 4, scale: 1 };
  }, selector);
  return (await send("Page.captureScreenshot", { clip })).data;
}

// The greatest contrast between a pixel of one picture and the same pixel of the other.
const contrastBetween = (one, other) => inPage(async (...pictures) => {
  const [one, other] = await Promise.all(pictures.map(async (base64) => {
    const image = await createImageBitmap(new Blob([Uint8Array.from(atob(base64), (c) => c.charCodeAt(0))]));
    const pen = new OffscreenCanvas(image.width, image.height).getContext("2d");
    pen.drawImage(image, 0, 0);
    return pen.getImageData(0, 0, image.width, image.height).data;
  }));
  const linear = (byte) => (byte <= 10 ? byte / 3294.6 : ((byte / 255 + 0.055) / 1.055) ** 2.4);
  const light = (rgb, at) =>
    0.05 + 0.2126 * linear(rgb[at]) + 0.7152 * linear(rgb[at + 1]) + 0.0722 * linear(rgb[at + 2]);
  let most = 1;
  for (let at = 0; at < one.length; at += 4) {
    const ratio = light(one, at) / light(other, at);
    most = Math.max(most, ratio, 1 / ratio);
  }
  return most;
}, one, other);

// How far an element, or a part such as its ::before, stands out from what's behind it.
async function contrastOf(selector, part = "") {
  const shown = await pictureOf(selector);
  await addStyle(`${selector}${part} { visibility: hidden } ::-webkit-slider-thumb { visibility: ${part ? "visible" : "inherit"} }`);
  const hidden = await pictureOf(selector);
  await addStyle("");
  return contrastBetween(shown, hidden);
}

// A strong field takes the trails out of a paused picture.
async function contrastOfTrails() {
  const shown = await pictureOf("canvas");
  await setVoltage(600);
  const swept = await pictureOf("canvas");
  await setVoltage(160);
  return contrastBetween(shown, swept);
}

function expectContrast(what, found, least) {
  if (found >= least) return;
  console.log(`${what} has a contrast of ${found.toFixed(1)}, and needs ${least.toFixed(1)}`);
  process.exitCode = 1;
}

async function checkTheConsole(theme) {
  await open(theme, "/?afternoon=417");
  await click("Skip 5 min");
  await click("Side");
  expectContrast(`${theme}: a trail`, await contrastOfTrails(), plainToSee);
  for (const [selector, part] of [
    ...["lid", "plate", "supply", "voltage"].map((knob) => [`#knob-${knob}`, "::-webkit-slider-runnable-track"]),
    [".knob-plate .bar span"],
    [".knob-supply .gauge:nth-last-child(2) .bar span"],
    [".knob-supply .gauge:last-child .bar span"],
    [".knob-voltage .bar span"],
    [".key-ready", "::before"],
    [".key-fog", "::before"],
  ]) {
    expectContrast(`${theme}: ${selector}${part ?? ""}`, await contrastOf(selector, part), plainToSee);
  }

  for (const state of ["ready", "fog"]) {
    const [key, chart] = await inPage((state) => [
      getComputedStyle(document.querySelector(`.key-${state}`), "::before").backgroundColor,
      getComputedStyle(document.querySelector(`.heights .${state}`)).fill,
    ], state);
    assert.equal(key, chart, `${theme}: the key's color for ${state} isn't the chart's`);
  }
}

// Finds one of each kind of mark: a shape or a word in a drawing, an empty element or a ::before.
// The theme itself redraws other words, icons, checkboxes and disabled controls.
const findMarks = () => inPage(() => {
  const name = (element) => [element.localName, ...element.classList].join(".");
  const elements = (document.querySelector("dialog") ?? document.body).querySelectorAll("*");
  const marks = new Map();
  for (const element of elements) {
    const { width, height } = element.getBoundingClientRect();
    if (width + height === 0 || element.closest(".glyph, [type=checkbox], :disabled")) continue;
    const kind = `${name(element.parentElement)} > ${name(element)}`;
    const selector = `[data-mark="${(element.dataset.mark ??= crypto.randomUUID())}"]`;
    if (!element.hasChildNodes() || element.localName === "text") marks.set(kind, [selector, ""]);
    if (getComputedStyle(element, "::before").content === '""') marks.set(`${kind}::before`, [selector, "::before"]);
  }
  return [...marks];
});

// Each mark is plain to see in a contrast theme, or else about as plain as it is without one.
const checkedKinds = new Set();
async function checkNewMarks() {
  const marks = (await findMarks()).filter(([kind]) => !checkedKinds.has(kind));
  const least = new Map();
  await addStyle("");
  await setTheme("none");
  for (const [kind, mark] of marks) {
    least.set(kind, Math.min(plainToSee, 0.9 * (await contrastOf(...mark))));
    checkedKinds.add(kind);
  }

  for (const theme of themes) {
    await setTheme(theme);
    for (const [kind, mark] of marks) expectContrast(`${theme}: ${kind}`, await contrastOf(...mark), least.get(kind));
  }
}

try {
  for (const theme of themes) await checkTheConsole(theme);

  await open("none", "/?afternoon=417&drill=1");
  await click("Skip 5 min");
  await checkNewMarks();
  await setVoltage(0);
  for (let skips = 1; skips < 24; skips++) await click("Skip 5 min");
  await checkNewMarks();
  await click("Look back");
  await checkNewMarks();
} finally {
  sessionId = undefined;
  send("Browser.close");
  await once(chromium, "exit");
}
