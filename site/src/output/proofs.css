.proof { margin: 0; background: #fff; color: #38322c; }

.trim { position: relative; outline: 0.5px solid #d8d2c8; }

/* The bleed is what lies outside the sheet's own box. The line where it's cut is drawn over it. */
.bleeds { outline: 1px solid #fff; }
.bleeds :global(.sheet) { overflow: visible; }

/* The trim marks are the ends of four lines, whose middles are hidden behind the page and its
   bleed. */
.trim::before, .trim::after {
  content: "";
  position: absolute;
  z-index: -1;
  border: 0 solid #38322c;
}

.trim::before {
  inset: 0 calc(-4mm - 100% * var(--bleed) / var(--paper-width));
  border-block-width: 0.5px;
}

.trim::after {
  inset: calc(-4mm - 100% * var(--bleed) / var(--paper-height)) 0;
  border-inline-width: 0.5px;
}

.proof { isolation: isolate; }

.place {
  position: absolute;
  padding: 0 5px;
  background: #38322c;
  color: #fff;
  font-size: 11px;
  font-weight: 600;
}

h3 { overflow: hidden; text-overflow: ellipsis; white-space: nowrap; }
h3 { margin: 6mm 0 2mm; font: 17px/1.3 var(--font-heading); }
h3 small { margin-left: 8px; }
.side { color: inherit; font-weight: 600; white-space: nowrap; }
small { color: #6f675d; font: 11px/1.3 var(--font-sans); }

ul {
  display: grid;
  grid-template-columns: repeat(auto-fill, minmax(min(100%, 220px), 1fr));
  gap: 5px 12px;
  margin: 0;
  padding: 0;
}

li { display: grid; align-content: start; margin: 0; font-size: 12px; line-height: 1.3; }

@media screen {
  .proofs {
    display: grid;
    grid-template-columns: repeat(auto-fill, minmax(min(100%, 460px), 1fr));
    gap: 28px;
  }

  .proof { padding: 28px 28px 20px; box-shadow: var(--paper-shadow); }
  .trim { margin: calc(100% * var(--bleed-room) / (var(--paper-width) + 2 * var(--bleed-room))); }
  figcaption { display: flow-root; }

  /* A book is shown in facing pairs, and its first page is alone on the right. */
  .bound { grid-template-columns: repeat(2, minmax(0, 1fr)); column-gap: 2px; }
  .bound .proof { padding-inline: clamp(16px, 2.5vw, 28px); }
  .bound .proof:first-child { grid-column: 2; }
  .bound h3 { white-space: normal; }
}

@media print {
  .proof {
    width: calc(max(var(--paper-width), 210) * 1mm + 20mm);
    margin: 0 auto;
    padding: 10mm 10mm 0;
    break-inside: avoid;
  }

  .trim { width: calc(var(--paper-width) * 1mm); margin-inline: auto; }
  figcaption { padding-top: calc(var(--bleed) * 1mm); }
  .proof + .proof { break-before: page; }
}
