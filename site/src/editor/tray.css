.tray {
  grid-area: tray;
  display: flex;
  flex-direction: column;
  min-height: 0;
  border-right: 1px solid var(--border);
}

.tray.drop-target { outline-offset: -6px; }

header {
  display: flex;
  align-items: center;
  justify-content: space-between;
  padding: 12px 16px 8px;
}

p { margin: 0 16px 8px; font-size: 13px; }
footer { display: grid; padding: 12px 16px; border-top: 1px solid var(--border); }

footer button { height: auto; padding-block: 6px; white-space: normal; }

ul {
  flex: 1;
  display: grid;
  grid-template-columns: repeat(2, minmax(0, 1fr));
  align-content: start;
  gap: 14px 12px;
  margin: 0;
  padding: 4px 16px 16px;
  overflow: auto;
  list-style: none;
}

.picture-card {
  position: relative;
  margin: 0;
  font-size: 12.5px;
  line-height: 1.35;
  user-select: none;
}

strong { display: block; margin-top: 4px; font-weight: 500; }

.picture-card small {
  display: flex;
  flex-wrap: wrap;
  justify-content: space-between;
  font-size: 11px;
  color: var(--muted-foreground);
}

.unused { color: var(--primary-text); font-weight: 600; }
.repeated { padding: 0 5px; border-radius: 8px; background: var(--repeated); color: #fff; }

.well {
  display: grid;
  grid-template: minmax(0, 1fr) / minmax(0, 1fr);
  place-items: center;
  width: 100%;
  aspect-ratio: 10 / 7;
  overflow: hidden;
  border-radius: 6px;
  background: var(--desk);
  cursor: grab;
}

.thumbnail { display: block; height: auto; }

.corner {
  position: absolute;
  top: 4px;
  display: grid;
  place-items: center;
  width: 26px;
  height: 26px;
  border-radius: 50%;
  background: #fffe;
  color: #57504a;
  box-shadow: 0 1px 2px #0003;
}

.corner:hover { scale: 1.12; }
.star { left: 4px; }
.put { right: 4px; }
.star[aria-pressed="true"] { color: #96660a; }
.star[aria-pressed="true"] :global(svg) { fill: var(--star); }

@media (max-width: 999px) {
  .tray { border: 0; border-bottom: 1px solid var(--border); }
  ul { grid-template-columns: none; grid-auto-flow: column; grid-auto-columns: 128px; }
}
