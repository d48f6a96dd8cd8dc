.stage {
  grid-area: stage;
  display: flex;
  flex-direction: column;
  min-height: 0;
  background: var(--desk);
}

header { display: flex; flex-wrap: wrap; align-items: center; gap: 8px 14px; padding: 12px 20px 0; }
h2 { margin-right: auto; }
.add-caption { background: var(--background); }

.desk { flex: 1; display: grid; place-items: center; margin: 14px 24px; container-type: size; }

.hint {
  margin: 0 20px 12px;
  color: var(--muted-foreground);
  font-size: 12.5px;
  text-align: center;
}

#paper {
  position: relative;
  width: min(100cqw, 100cqh * var(--aspect));
  box-shadow: var(--paper-shadow);
  user-select: none;
}

.invitation {
  position: absolute;
  inset: 7%;
  display: grid;
  place-content: center;
  justify-items: center;
  gap: 12px;
  margin: 0;
  border: 2px dashed #ddd5c8;
  border-radius: 8px;
  color: #6f675d;
  text-align: center;
}

.invitation :global(svg) { width: 40px; height: 40px; stroke-width: 1.2; }

@media (max-width: 999px) {
  .desk { margin: 12px 14px 18px; container-type: inline-size; }
  #paper { width: min(100cqw, 65svh * var(--aspect)); }
}
