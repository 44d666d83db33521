#!/usr/bin/env node
// No seal, a plain seal and a gold seal must differ in shape, with forced colors and without. A page
// test can't force colors, so this drives Chromium itself. With PICTURES set to a folder, it also
// leaves a picture of each setting there.
import { spawn } from "node:child_process";
import { once } from "node:events";
import { mkdtempSync, readFileSync, rmSync, writeFileSync } from "node:fs";
import { createServer } from "node:http";
import { tmpdir } from "node:os";
import { extname, join } from "node:path";

// As with Stet's own tests, only whoever runs this may turn off Chromium's sandbox.
const isSandboxWaived = process.env.STET_NO_BROWSER_SANDBOX === "1";
if (process.getuid() === 0 && !isSandboxWaived) {
  writeFileSync(process.env.SKIP_FILE, "Chromium has no sandbox as root, and STET_NO_BROWSER_SANDBOX isn't set.");
  process.exit(0);
}

const types = { ".html": "text/html", ".css": "text/css", ".js": "text/javascript", ".mjs": "text/javascript", ".wasm": "application/wasm" };
const server = createServer((request, response) => {
  const path = join(process.env.SITE, request.url === "/" ? "index.html" : request.url.split("?")[0]);
  try {
    const body = readFileSync(path);
    response.writeHead(200, { "content-type": types[extname(path)] ?? "application/octet-stream" }).end(body);
  } catch {
    response.writeHead(404).end();
  }
}).listen(0, "127.0.0.1");
await once(server, "listening");

const profile = mkdtempSync(join(tmpdir(), "medallions-"));
const chromium = spawn(
  process.env.CHROME_PATH ?? process.env.CHROME ?? "chromium",
  ["--headless", "--remote-debugging-pipe", `--user-data-dir=${profile}`, ...(isSandboxWaived ? ["--no-sandbox"] : [])],
  { stdio: ["ignore", "ignore", "pipe", "pipe", "pipe"], timeout: 120_000 },
);

// Its helpers share its standard error, so this waits for them too, and the profile is then unused.
chromium.stderr.resume();
const closed = once(chromium, "close");

// Chromium's debugging protocol: messages in JSON, each ended by a zero byte.
const waiting = new Map();
let unread = "", sessionId;
chromium.stdio[4].setEncoding("utf8").on("data", (text) => {
  const messages = (unread + text).split("\0");
  unread = messages.pop();
  for (const message of messages.map((json) => JSON.parse(json))) waiting.get(message.id)?.(message);
});

async function send(method, params = {}) {
  const id = waiting.size + 1;
  chromium.stdio[3].write(JSON.stringify({ id, method, params, sessionId }) + "\0");
  const gone = closed.then(() => ({ error: { message: "Chromium has gone" } }));
  const { result, error } = await Promise.race([new Promise((resolve) => waiting.set(id, resolve)), gone]);
  if (error) throw new Error(`${method}: ${error.message}`);
  return result;
}

async function inPage(code, ...values) {
  const expression = `(${code})(...${JSON.stringify(values)})`;
  const { result, exceptionDetails } = await send("Runtime.evaluate", { expression, awaitPromise: true, returnByValue: true });
  if (exceptionDetails) throw new Error(result.description);
  return result.value;
}

// Goes to The Silence, and gives the place of the first three medallions, with their numerals hidden.
async function prepare() {
  const pause = () => new Promise((resolve) => setTimeout(resolve, 300));
  while (!document.querySelector(".medallion")) await pause();
  const medallions = [...document.querySelectorAll(".medallion")];
  medallions[5].click();
  for (const medallion of medallions) medallion.style.fontSize = "0";
  await pause();
  if (document.documentElement.scrollWidth > innerWidth) throw new Error("the page is too wide");
  return medallions.slice(0, 3).map((medallion) => medallion.getBoundingClientRect().toJSON());
}

// For each medallion, which pixels in and around it stand out from the page, in whatever color.
async function silhouettes(png, boxes) {
  const picture = await createImageBitmap(new Blob([Uint8Array.from(atob(png), (byte) => byte.charCodeAt(0))]));
  const canvas = new OffscreenCanvas(picture.width, picture.height).getContext("2d");
  canvas.drawImage(picture, 0, 0);
  const ground = canvas.getImageData(0, 0, 1, 1).data;
  return boxes.map(({ x, y }) => {
    const { data } = canvas.getImageData(Math.round(x) - 4, Math.round(y) - 11, 40, 54);
    return Array.from({ length: data.length / 4 }, (_, at) => [0, 1, 2].some((part) => Math.abs(data[at * 4 + part] - ground[part]) > 20));
  });
}

// A shifted edge changes a few pixels. A mark that can be seen changes more.
const leastDifference = 40;
const names = ["a gold seal", "no seal", "a plain seal"];

try {
  const { targetId } = await send("Target.createTarget", { url: "about:blank" });
  ({ sessionId } = await send("Target.attachToTarget", { targetId, flatten: true }));
  await send("Page.enable");
  await send("Page.addScriptToEvaluateOnNewDocument", {
    source: `localStorage.gold = '{"smallest":[["gate",2]]}'; localStorage.seals = '{"chambers":["quarry"]}'`,
  });
  await send("Emulation.setDeviceMetricsOverride", { width: 360, height: 640, deviceScaleFactor: 1, mobile: true });
  await send("Page.navigate", { url: `http://127.0.0.1:${server.address().port}/` });

  for (const [forced, scheme] of [["active", "dark"], ["active", "light"], ["none", "dark"]]) {
    await send("Emulation.setEmulatedMedia", {
      features: [{ name: "forced-colors", value: forced }, { name: "prefers-color-scheme", value: scheme }],
    });
    const boxes = await inPage(prepare);
    const { data } = await send("Page.captureScreenshot");
    if (process.env.PICTURES) writeFileSync(join(process.env.PICTURES, `${forced}-${scheme}.png`), data, "base64");
    const shapes = await inPage(silhouettes, data, boxes);
    for (const [one, other] of [[0, 1], [0, 2], [1, 2]]) {
      const difference = shapes[one].filter((isMarked, at) => isMarked !== shapes[other][at]).length;
      console.log(`forced colors ${forced}, ${scheme}: ${names[one]} and ${names[other]} differ in ${difference} pixels`);
      if (difference < leastDifference) process.exitCode = 1;
    }
  }
} finally {
  chromium.kill();
  await closed;
  server.close();
  rmSync(profile, { recursive: true, force: true });
}
