.hotspot {
  display: block;
  width: 100%;
  height: 100%;
  min-height: 0;
  border-radius: 0;
  background: none;
  cursor: grab;
}

.hotspot:hover { box-shadow: 0 0 0 2px #1f6b6655; }
.hotspot[aria-pressed="true"] { box-shadow: 0 0 0 2px #fff, 0 0 0 5px #1f6b66; }
.hotspot.lifted { background: #fffa; }
