#!/usr/bin/env node
// Prints proofs to PDF in Chromium, since a page test can't split a printout into sheets.
import assert from "node:assert/strict";
import { spawn } from "node:child_process";
import { once } from "node:events";
import fs from "node:fs";
import http from "node:http";
import os from "node:os";
import path from "node:path";

const papers = {
  small_square: [210, 210],
  large_square: [300, 300],
  a5_landscape: [210, 148],
  a4_landscape: [297, 210],
  a4_portrait: [210, 297],
  a3_landscape: [420, 297],
};

// At 242.4 mm, a key has just found room for a fourth column, so its columns are at their narrowest.
const customSizes = [[120, 120], [120, 450], [450, 120], [450, 450], [203.2, 254], [242.4, 120.1]];

const nineNames = pattern =>
  [..."123456789"].map(digit => [...pattern.repeat(59)].slice(0, 59).join("") + digit);

const filling = ["W".repeat(60)];

// A word that's just over half a line wide wastes the most room.
const albums = [
  nineNames("W"),
  nineNames("WWWWWWWWWWWW "),
  nineNames("🎂"),
  nineNames("‱"),
  ["a".repeat(50) + "b".repeat(50)],
  filling,
];

const pixelsPerMm = 96 / 25.4;
const contentTypes = { ".html": "text/html", ".js": "text/javascript", ".css": "text/css" };

const server = http.createServer((request, response) => {
  const file = path.join(process.env.SITE, request.url === "/" ? "index.html" : request.url);
  if (!fs.existsSync(file)) return response.writeHead(404).end();
  response.setHeader("content-type", contentTypes[path.extname(file)] ?? "text/plain");
  response.end(fs.readFileSync(file));
});
await once(server.listen(0, "127.0.0.1"), "listening");

const profile = fs.mkdtempSync(path.join(os.tmpdir(), "proofs-"));
const chromium = spawn(
  process.env.CHROME_PATH || process.env.CHROME || "chromium",
  [
    "--headless",
    "--no-sandbox",
    "--disable-background-networking",
    "--remote-debugging-pipe",
    `--user-data-dir=${profile}`,
  ],
  { stdio: ["ignore", "ignore", "ignore", "pipe", "pipe"], timeout: 300_000 },
);

// The DevTools protocol is JSON, with a zero byte after each message.
const waiting = [];
let unread = "", sessionId;
chromium.stdio[4].setEncoding("utf8").on("data", text => {
  const messages = (unread + text).split("\0");
  unread = messages.pop();
  for (const reply of messages.map(message => JSON.parse(message))) waiting[reply.id]?.(reply);
});

async function send(method, params) {
  chromium.stdio[3].write(JSON.stringify({ id: waiting.length, method, params, sessionId }) + "\0");
  const { result, error } = await new Promise(resolve => waiting.push(resolve));
  assert.equal(error ?? result.exceptionDetails, undefined);
  return result;
}

// Runs a function in the page.
async function run(code, ...args) {
  const expression = `(${code})(...${JSON.stringify(args)})`;
  const options = { expression, awaitPromise: true, returnByValue: true };
  return (await send("Runtime.evaluate", options)).result.value;
}

// Waits for a control, and enters the text in it, or clicks it if there's none.
const use = (selector, text) => run(async (selector, text) => {
  const nextFrame = () => new Promise(requestAnimationFrame);
  while (!document.querySelector(selector)) await nextFrame();
  const control = document.querySelector(selector);
  if (text === null) {
    control.click();
  } else {
    control.value = text;
    for (const name of ["input", "change"]) {
      control.dispatchEvent(new Event(name, { bubbles: true }));
    }
  }
  await nextFrame();
}, selector, text);

// Opens a fresh browser, and makes an album whose only page has a picture for each name.
async function openPageOf(names) {
  sessionId = undefined;
  const context = await send("Target.createBrowserContext");
  const target = await send("Target.createTarget", { url: "about:blank", ...context });
  ({ sessionId } = await send("Target.attachToTarget", { ...target, flatten: true }));
  await send("Page.navigate", { url: `http://127.0.0.1:${server.address().port}/` });
  await use("button:has(+ #setup)");  // New album.
  await use("dialog textarea", names.map(name => `${name} 100000 x 100000`).join("\n"));
  await use("dialog .primary:enabled");
  for (const name of names) await use(`[aria-label="Put ${name} on this page"]`);
  await use("[role=tab]:nth-child(2)");
}

function measureProof() {
  const { width, height } = document.querySelector(".sheet").getBoundingClientRect();
  const parts = [...document.querySelectorAll(".proof li > *")];
  const boxes = parts.map(part => {
    const range = document.createRange();
    range.selectNodeContents(part);
    return range.getBoundingClientRect();
  });
  const overlap = (a, b) =>
    Math.min(a.right - b.left, b.right - a.left, a.bottom - b.top, b.bottom - a.top) > 1;
  return {
    size: [width, height],
    names: [...document.querySelectorAll(".picture-name")].map(name => name.textContent).sort(),
    type: [...new Set(parts.map(part => getComputedStyle(part).fontSize))],
    spills: [document.documentElement, ...parts].some(part => part.scrollWidth > part.clientWidth),
    overlaps: boxes.some((box, index) => boxes.slice(0, index).some(other => overlap(box, other))),
  };
}

// A custom size has no paper's name.
async function checkProof(names, pageSize, paper = "") {
  console.log(`Printing ${names[0]} at ${pageSize.join(" x ")}`);
  await use("#setup");
  await use("dialog select", paper);
  if (paper === "") {
    await use("dialog label:nth-child(1) [inputmode=decimal]", `${pageSize[0]}`);
    await use("dialog label:nth-child(2) [inputmode=decimal]", `${pageSize[1]}`);
  }
  await use("dialog .primary");
  const pdf = atob((await send("Page.printToPDF", { preferCSSPageSize: true })).data);
  const sheets = [...pdf.matchAll(/\/MediaBox \[0 0 ([\d.]+) /g)];
  assert.equal(sheets.length, 1);

  // Chromium would shrink a proof that spilled over the sheet's margins, which are 4 mm each.
  // The window is taller than any sheet, so that no scroll bar takes from its width.
  const width = Math.floor((sheets[0][1] / 72 * 25.4 - 8) * pixelsPerMm);
  const device = { width, height: 2400, deviceScaleFactor: 1, mobile: false };
  await send("Emulation.setDeviceMetricsOverride", device);
  await send("Emulation.setEmulatedMedia", { media: "print" });
  const { size, ...key } = await run(measureProof);
  await send("Emulation.setEmulatedMedia", { media: "" });
  assert.deepEqual(size.map(side => Number((side / pixelsPerMm).toFixed(1))), pageSize);
  assert.deepEqual(key, {
    names: names.map(name => name.replace(/^(.{29}).{2,}(.{30})$/u, "$1…$2")),
    type: ["12px", "11px"],
    spills: false,
    overlaps: false,
  });
}

// The widest bleed, on a bound page, takes the most room.
async function fillThePage() {
  await use("#setup");
  await use("dialog [type=checkbox]");
  await use("[aria-label=Bleed]", "6");
  await use("dialog .primary");
  await use("[role=tab]:nth-child(1)");
  await use(".hotspot");
  await use(".inspector [role=switch]");
  await use("[role=tab]:nth-child(2)");
  assert.ok(await run(() => document.querySelector(".bleeds") !== null));
}

try {
  for (const names of albums) {
    await openPageOf(names);
    if (names === filling) await fillThePage();
    for (const paper in papers) await checkProof(names, papers[paper], paper);
    for (const size of customSizes) await checkProof(names, size);
  }
} finally {
  server.close();
  chromium.kill();
  await once(chromium, "close");
  await fs.promises.rm(profile, { recursive: true, maxRetries: 10 });
}
