#!/usr/bin/env node
// Presses the crop list's own Print button, and reads the PDF that's saved. A printout that's asked
// for from outside the page, as by DevTools or a page test, can have rows that this one lacks.
import assert from "node:assert/strict";
import fs from "node:fs";
import os from "node:os";
import path from "node:path";
import { setTimeout as sleep } from "node:timers/promises";
import { openAlbumOf, run, send, use, withChromium } from "./chromium.mjs";
import { sheetTexts } from "./pdf_text.mjs";

const folder = fs.mkdtempSync(path.join(os.tmpdir(), "printouts-"));

// With --headless, Chromium ignores the button. With these, it saves a PDF and asks nothing.
const flags = ["--kiosk-printing", "--ozone-platform=headless", "--no-first-run"];
const appState = JSON.stringify({
  version: 2,
  recentDestinations: [{ id: "Save as PDF", origin: "local", account: "" }],
  selectedDestinationId: "Save as PDF",
});
const preferences = {
  printing: { print_preview_sticky_settings: { appState } },
  savefile: { default_directory: folder },
};

// Returns the pictures' names, in the order that they were listed.
async function openCropList(count, width, height) {
  const names = Array.from({ length: count }, (_, index) => `IMG_${1000 + index}.JPG`);
  await openAlbumOf(names.map(name => `${name} 4032 x 3024`));
  const device = { width, height, deviceScaleFactor: 1, mobile: false };
  await send("Emulation.setDeviceMetricsOverride", device);
  await use(".tray footer button");  // Make pages.
  await use("[role=tab]:nth-child(3)");
  return names;
}

// From 0 at the list's top to 1 at its end.
const scrollTo = share => run(async share => {
  for (const box of [document.documentElement, document.querySelector("main")]) {
    box.scrollTop = share * box.scrollHeight;
  }
  await new Promise(resolve => setTimeout(resolve, 200));
}, share);

async function savedPdf() {
  for (let tries = 0; tries < 600; tries++) {
    for (const name of fs.readdirSync(folder).filter(name => name.endsWith(".pdf"))) {
      const bytes = fs.readFileSync(path.join(folder, name));
      if (!bytes.subarray(-8).includes("%%EOF")) continue;
      fs.rmSync(path.join(folder, name));
      return bytes;
    }
    await sleep(100);
  }
  assert.fail("no PDF was saved");
}

// The names on the printout, in order.
async function printedNames() {
  await use(".output header button");
  const sheets = sheetTexts(await savedPdf());
  const namesOn = sheet => sheet.match(/IMG_\d+\.JPG/g) ?? [];
  const names = sheets.flatMap(namesOn);
  const bare = sheets.filter(sheet => sheet.includes("Crop from") && namesOn(sheet).length === 0);
  assert.equal(bare.length, 0, `${names.length} rows, and ${bare.length} sheets of bare headings`);
  return names;
}

try {
  await withChromium({ flags, preferences }, async () => {
    const names = await openCropList(150, 1400, 900);
    for (const share of [0, 1, 1]) {
      await scrollTo(share);
      assert.deepEqual((await printedNames()).sort(), names);
    }
  });
} finally {
  fs.rmSync(folder, { recursive: true });
}
