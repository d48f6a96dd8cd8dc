@import "stet/look";

@palette { color: #1f6b66; gray: warm }

:root {
  --font-heading: Georgia, "Times New Roman", "Liberation Serif", serif;
  --font-size: 14px;
  --desk: light-dark(#e9e3d8, #26231f);
  --paper-shadow: 0 1px 2px #0003, 0 10px 30px -10px #0005;
  --star: #e0a015;
  --coarse: #b3301f;
  --repeated: #6a44a8;
}

h1, h2 { margin: 0; font-family: var(--font-heading); font-weight: 500; letter-spacing: 0; }
h2 { font-size: 19px; }
dialog.confirm h2 { margin-bottom: 16px; }

.flag {
  display: inline-flex;
  align-items: center;
  gap: 4px;
  padding: 1px 8px;
  border-radius: 11px;
  background: var(--coarse);
  color: #fff;
  font-size: 12px;
  font-weight: 600;
  white-space: nowrap;
}

.flag.repeated { background: var(--repeated); }

.drop-target { outline: 3px dashed var(--star); outline-offset: 3px; }

.output .legend { margin-top: 14px; font-size: 13px; }

@media screen {
  .output { max-width: 1240px; margin: 0 auto; padding: 24px clamp(14px, 3vw, 32px); }
}

@media print {
  .screen-only { display: none !important; }
  .output { print-color-adjust: exact; }
}

@page { size: landscape; margin: 12mm; }

/* A proof's sheet is 30 mm wider than its paper and 150 mm taller, for the bleed, the trim marks
   and the key. On the narrowest paper, that's room for nine names of eight lines each. */
@page small_square { size: 240mm 360mm; margin: 4mm; }
.paper-small_square { page: small_square; }
@page large_square { size: 330mm 450mm; margin: 4mm; }
.paper-large_square { page: large_square; }
@page a5_landscape { size: 240mm 298mm; margin: 4mm; }
.paper-a5_landscape { page: a5_landscape; }
@page a4_landscape { size: 327mm 360mm; margin: 4mm; }
.paper-a4_landscape { page: a4_landscape; }
@page a4_portrait { size: 240mm 447mm; margin: 4mm; }
.paper-a4_portrait { page: a4_portrait; }
@page a3_landscape { size: 450mm 447mm; margin: 4mm; }
.paper-a3_landscape { page: a3_landscape; }

/* A narrower custom page gets as wide a sheet as that paper, since its key needs as much room. */
@page custom {
  size: calc(max(var(--page-width), 210mm) + 30mm) calc(var(--page-height) + 150mm);
  margin: 4mm;
}
.paper-custom { page: custom; }
