.editor {
  display: grid;
  grid-template:
    "tray stage side" minmax(0, 1fr)
    "tray strip side" auto
    / clamp(256px, 23.5vw, 320px) minmax(0, 1fr) 296px;
  height: 100%;
}

aside {
  grid-area: side;
  display: grid;
  grid-template-columns: minmax(0, 1fr);
  align-content: start;
  gap: 16px;
  padding: 16px;
  overflow: auto;
  border-left: 1px solid var(--border);
  outline: 0;
}

aside > :global(section) { display: grid; grid-template-columns: minmax(0, 1fr); gap: 8px; }
aside :global(p) { margin: 0; font-size: 13px; }

@media (max-width: 999px) {
  .editor { grid-template: "stage" "strip" "tray" "side" / minmax(0, 1fr); height: auto; }
}
