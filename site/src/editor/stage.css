.stage {
  grid-area: stage;
  display: flex;
  flex-direction: column;
  min-height: 0;
  background: var(--desk);
}

header { display: flex; flex-wrap: wrap; align-items: center; gap: 8px 14px; padding: 12px 20px 0; }
h2 { margin-right: auto; }
.add-caption { background: var(--background); }

.desk { flex: 1; display: grid; place-items: center; margin: 14px 24px; container-type: size; }

.hint {
  margin: 0 20px 12px;
  color: var(--muted-foreground);
  font-size: 12.5px;
  text-align: center;
}

.spread {
  --pages: 1;
  display: grid;
  grid-template-columns: repeat(var(--pages), minmax(0, 1fr));
  width: min(100cqw, 100cqh * var(--aspect) * var(--pages));
  isolation: isolate;
}

.bound { --pages: 2; }

#paper, .facing {
  position: relative;
  grid-row: 1;
  box-shadow: var(--paper-shadow);
  user-select: none;
}

#paper { z-index: 1; }
.open-on-right #paper { grid-column: 2; }

/* The facing page is veiled, so that it's plain which of the two is open. */
.facing button { position: absolute; inset: 0; border-radius: 0; background: #e9e3d855; }
.facing button:is(:hover, :focus-visible) { background: none; }

.invitation {
  position: absolute;
  inset: 7%;
  display: grid;
  place-content: center;
  justify-items: center;
  gap: 12px;
  margin: 0;
  border: 2px dashed #ddd5c8;
  border-radius: 8px;
  color: #6f675d;
  text-align: center;
}

.invitation :global(svg) { width: 40px; height: 40px; stroke-width: 1.2; }

@media (max-width: 999px) {
  .desk { margin: 12px 14px 18px; container-type: inline-size; }
  .spread { width: min(100cqw, 65svh * var(--aspect) * var(--pages)); }
}
