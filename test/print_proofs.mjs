#!/usr/bin/env node
// Prints proofs to PDF in Chromium, since a page test can't split a printout into sheets.
import assert from "node:assert/strict";
import { openAlbumOf, run, send, use, withChromium } from "./chromium.mjs";

const papers = {
  small_square: [210, 210],
  large_square: [300, 300],
  a5_landscape: [210, 148],
  a4_landscape: [297, 210],
  a4_portrait: [210, 297],
  a3_landscape: [420, 297],
};

// At 242.4 mm, a key has just found room for a fourth column, so its columns are at their narrowest.
const customSizes = [[120, 120], [120, 450], [450, 120], [450, 450], [203.2, 254], [242.4, 120.1]];

const nineNames = pattern =>
  [..."123456789"].map(digit => [...pattern.repeat(59)].slice(0, 59).join("") + digit);

const filling = ["W".repeat(60)];

// A word that's just over half a line wide wastes the most room.
const albums = [
  nineNames("W"),
  nineNames("WWWWWWWWWWWW "),
  nineNames("🎂"),
  nineNames("‱"),
  ["a".repeat(50) + "b".repeat(50)],
  filling,
];

const pixelsPerMm = 96 / 25.4;

// Makes an album whose only page has a picture for each name.
async function openPageOf(names) {
  await openAlbumOf(names.map(name => `${name} 100000 x 100000`));
  for (const name of names) await use(`[aria-label="Put ${name} on this page"]`);
  await use("[role=tab]:nth-child(2)");
}

function measureProof() {
  const { width, height } = document.querySelector(".sheet").getBoundingClientRect();
  const parts = [...document.querySelectorAll(".proof li > *")];
  const boxes = parts.map(part => {
    const range = document.createRange();
    range.selectNodeContents(part);
    return range.getBoundingClientRect();
  });
  const overlap = (a, b) =>
    Math.min(a.right - b.left, b.right - a.left, a.bottom - b.top, b.bottom - a.top) > 1;
  return {
    size: [width, height],
    names: [...document.querySelectorAll(".picture-name")].map(name => name.textContent).sort(),
    type: [...new Set(parts.map(part => getComputedStyle(part).fontSize))],
    spills: [document.documentElement, ...parts].some(part => part.scrollWidth > part.clientWidth),
    overlaps: boxes.some((box, index) => boxes.slice(0, index).some(other => overlap(box, other))),
  };
}

// A custom size has no paper's name.
async function checkProof(names, pageSize, paper = "") {
  console.log(`Printing ${names[0]} at ${pageSize.join(" x ")}`);
  await use("#setup");
  await use("dialog select", paper);
  if (paper === "") {
    await use("dialog label:nth-child(1) [inputmode=decimal]", `${pageSize[0]}`);
    await use("dialog label:nth-child(2) [inputmode=decimal]", `${pageSize[1]}`);
  }
  await use("dialog .primary");
  const pdf = atob((await send("Page.printToPDF", { preferCSSPageSize: true })).data);
  const sheets = [...pdf.matchAll(/\/MediaBox \[0 0 ([\d.]+) /g)];
  assert.equal(sheets.length, 1);

  // Chromium would shrink a proof that spilled over the sheet's margins, which are 4 mm each.
  // The window is taller than any sheet, so that no scroll bar takes from its width.
  const width = Math.floor((sheets[0][1] / 72 * 25.4 - 8) * pixelsPerMm);
  const device = { width, height: 2400, deviceScaleFactor: 1, mobile: false };
  await send("Emulation.setDeviceMetricsOverride", device);
  await send("Emulation.setEmulatedMedia", { media: "print" });
  const { size, ...key } = await run(measureProof);
  await send("Emulation.setEmulatedMedia", { media: "" });
  assert.deepEqual(size.map(side => Number((side / pixelsPerMm).toFixed(1))), pageSize);
  assert.deepEqual(key, {
    names: names.map(name => name.replace(/^(.{29}).{2,}(.{30})$/u, "$1…$2")),
    type: ["12px", "11px"],
    spills: false,
    overlaps: false,
  });
}

// The widest bleed, on a bound page, takes the most room.
async function fillThePage() {
  await use("#setup");
  await use("dialog [type=checkbox]");
  await use("[aria-label=Bleed]", "6");
  await use("dialog .primary");
  await use("[role=tab]:nth-child(1)");
  await use(".hotspot");
  await use(".inspector [role=switch]");
  await use("[role=tab]:nth-child(2)");
  assert.ok(await run(() => document.querySelector(".bleeds") !== null));
}

await withChromium({ flags: ["--headless"] }, async () => {
  for (const names of albums) {
    await openPageOf(names);
    if (names === filling) await fillThePage();
    for (const paper in papers) await checkProof(names, papers[paper], paper);
    for (const size of customSizes) await checkProof(names, size);
  }
});
