// Serves the built site, and drives it in Chromium, for the scripts beside this file.
import assert from "node:assert/strict";
import { spawn } from "node:child_process";
import { once } from "node:events";
import fs from "node:fs";
import http from "node:http";
import os from "node:os";
import path from "node:path";

const contentTypes = { ".html": "text/html", ".js": "text/javascript", ".css": "text/css" };

const server = http.createServer((request, response) => {
  const file = path.join(process.env.SITE, request.url === "/" ? "index.html" : request.url);
  if (!fs.existsSync(file)) return response.writeHead(404).end();
  response.setHeader("content-type", contentTypes[path.extname(file)] ?? "text/plain");
  response.end(fs.readFileSync(file));
});

const waiting = [];
let chromium, sessionId;

// Does the steps in a Chromium of their own.
export async function withChromium({ flags, preferences = {} }, steps) {
  await once(server.listen(0, "127.0.0.1"), "listening");
  const profile = fs.mkdtempSync(path.join(os.tmpdir(), "album-"));
  fs.mkdirSync(path.join(profile, "Default"));
  fs.writeFileSync(path.join(profile, "Default", "Preferences"), JSON.stringify(preferences));
  chromium = spawn(
    process.env.CHROME_PATH || process.env.CHROME || "chromium",
    [
      ...flags,
      "--no-sandbox",
      "--disable-background-networking",
      "--remote-debugging-pipe",
      `--user-data-dir=${profile}`,
    ],
    { stdio: ["ignore", "ignore", "ignore", "pipe", "pipe"], timeout: 300_000 },
  );

  // The DevTools protocol is JSON, with a zero byte after each message.
  let unread = "";
  chromium.stdio[4].setEncoding("utf8").on("data", text => {
    const messages = (unread + text).split("\0");
    unread = messages.pop();
    for (const reply of messages.map(message => JSON.parse(message))) waiting[reply.id]?.(reply);
  });

  try {
    await steps();
  } finally {
    server.close();
    chromium.kill();
    await once(chromium, "close");
    await fs.promises.rm(profile, { recursive: true, maxRetries: 10 });
  }
}

export async function send(method, params) {
  chromium.stdio[3].write(JSON.stringify({ id: waiting.length, method, params, sessionId }) + "\0");
  const { result, error } = await new Promise(resolve => waiting.push(resolve));
  assert.equal(error ?? result.exceptionDetails, undefined);
  return result;
}

// Runs a function in the page.
export async function run(code, ...args) {
  const expression = `(${code})(...${JSON.stringify(args)})`;
  const options = { expression, awaitPromise: true, returnByValue: true };
  return (await send("Runtime.evaluate", options)).result.value;
}

// Waits for a control, and enters the text in it, or clicks it if there's none.
export const use = (selector, text) => run(async (selector, text) => {
  const nextFrame = () => new Promise(requestAnimationFrame);
  while (!document.querySelector(selector)) await nextFrame();
  const control = document.querySelector(selector);
  if (text === null) {
    control.click();
  } else {
    control.value = text;
    for (const name of ["input", "change"]) {
      control.dispatchEvent(new Event(name, { bubbles: true }));
    }
  }
  await nextFrame();
}, selector, text);

// Opens a fresh browser, and starts an album with a picture for each line.
export async function openAlbumOf(lines) {
  sessionId = undefined;
  const context = await send("Target.createBrowserContext");
  const target = await send("Target.createTarget", { url: "about:blank", ...context });
  ({ sessionId } = await send("Target.attachToTarget", { ...target, flatten: true }));
  await send("Page.navigate", { url: `http://127.0.0.1:${server.address().port}/` });
  await use("button:has(+ #setup)");  // New album.
  await use("dialog textarea", lines.join("\n"));
  await use("dialog .primary:enabled");
}
