.editor {
  display: grid;
  grid-template:
    "tray stage side" minmax(0, 1fr)
    "tray strip side" auto
    / 300px minmax(0, 1fr) 290px;
  height: 100%;
}

@media (max-width: 999px) {
  .editor { grid-template: "stage" "strip" "tray" "side" / minmax(0, 1fr); height: auto; }
}
