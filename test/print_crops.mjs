#!/usr/bin/env node
// Presses the page's own Print buttons, and reads the PDF that's saved. A printout that's asked for
// from outside the page, as by DevTools or a page test, can have rows that this one lacks.
import assert from "node:assert/strict";
import fs from "node:fs";
import os from "node:os";
import path from "node:path";
import { setTimeout as sleep } from "node:timers/promises";
import { openAlbumOf, run, send, use, withChromium } from "./chromium.mjs";
import { sheetTexts } from "./pdf_text.mjs";

const folder = fs.mkdtempSync(path.join(os.tmpdir(), "printouts-"));

// With --headless, Chromium ignores the button. With these, it saves a PDF and asks nothing.
const flags = [
  "--kiosk-printing",
  "--ozone-platform=headless",
  "--ozone-override-screen-size=1920,1200",  // Otherwise it draws only a frame a second.
  "--no-first-run",
];
const appState = JSON.stringify({
  version: 2,
  recentDestinations: [{ id: "Save as PDF", origin: "local", account: "" }],
  selectedDestinationId: "Save as PDF",
});
const preferences = {
  printing: { print_preview_sticky_settings: { appState } },
  savefile: { default_directory: folder },
};

// The number of rows, the window's size, and the columns whose headings are clicked.
const lists = [
  [1, 1400, 900, []],
  [90, 390, 700, []],
  [120, 1100, 600, [7]],
  [200, 1920, 1080, [2, 2]],
];

// Returns the pictures' names, in the order that they were listed.
async function openCropList(count, width, height) {
  const names = Array.from({ length: count }, (_, index) => `IMG_${1000 + index}.JPG`);
  await openAlbumOf(names.map(name => `${name} 4032 x 3024`));
  const device = { width, height, deviceScaleFactor: 1, mobile: false };
  await send("Emulation.setDeviceMetricsOverride", device);
  await use(".tray footer button");  // Make pages.
  await reopenCropList();
  return names;
}

async function reopenCropList(sortingClicks = []) {
  await use("[role=tab]:nth-child(1)");
  await use("[role=tab]:nth-child(3)");
  for (const column of sortingClicks) await use(`th:nth-child(${column}) button`);
}

// From 0 at the list's top to 1 at its end.
const scrollTo = share => run(async share => {
  for (const box of [document.documentElement, document.querySelector("main")]) {
    box.scrollTop = share * box.scrollHeight;
  }
  for (let frame = 0; frame < 3; frame++) await new Promise(requestAnimationFrame);
}, share);

// The names that someone sees who scrolls through the whole list, in order.
async function shownNames(count) {
  const names = new Set();
  for (let row = 0; row <= count; row += 3) {
    await scrollTo(row / count);
    const drawn = await run(() => [...document.querySelectorAll("td.name")].map(td => td.innerText));
    for (const cell of drawn) names.add(cell.match(/IMG_\d+\.JPG/)[0]);
  }
  return [...names];
}

async function savedPdf() {
  for (let tries = 0; tries < 600; tries++) {
    for (const name of fs.readdirSync(folder).filter(name => name.endsWith(".pdf"))) {
      const bytes = fs.readFileSync(path.join(folder, name));
      if (!bytes.subarray(-8).includes("%%EOF")) continue;
      fs.rmSync(path.join(folder, name));
      return bytes;
    }
    await sleep(100);
  }
  assert.fail("no PDF was saved");
}

// The names on the printout, in order.
async function printedNames() {
  await use(".output header button");
  const sheets = sheetTexts(await savedPdf());
  const namesOn = sheet => sheet.match(/IMG_\d+\.JPG/g) ?? [];
  const names = sheets.flatMap(namesOn);
  const bare = sheets.filter(sheet => sheet.includes("Crop from") && namesOn(sheet).length === 0);
  assert.equal(bare.length, 0, `${names.length} rows, and ${bare.length} sheets of bare headings`);
  return names;
}

try {
  await withChromium({ flags, preferences }, async () => {
    const names = await openCropList(150, 1400, 900);
    for (const share of [0, 1, 1]) {
      await scrollTo(share);
      assert.deepEqual((await printedNames()).sort(), names);
    }

    // Whatever the list's length, order and scrolling, and the window's size, it prints as shown.
    for (const [count, width, height, sortingClicks] of lists) {
      console.log(`Printing ${count} rows from a window of ${width} x ${height}`);
      const listed = await openCropList(count, width, height);
      await reopenCropList(sortingClicks);
      const shown = await shownNames(count);
      assert.deepEqual(shown.toSorted(), listed);
      for (const share of [0, 0.5, 1]) {
        await reopenCropList(sortingClicks);
        await scrollTo(share);
        assert.deepEqual(await printedNames(), shown);
      }

      await use("[role=tab]:nth-child(2)");  // The proofs' keys have every print too.
      assert.deepEqual((await printedNames()).sort(), listed);
    }
  });
} finally {
  fs.rmSync(folder, { recursive: true });
}
