.strip {
  grid-area: strip;
  position: relative;
  display: flex;
  align-items: start;
  gap: 14px;
  padding: 14px 20px 6px;
  overflow-x: auto;
  border-top: 1px solid var(--border);
}

.strip :global(ul) { display: flex; flex: none; flex-wrap: nowrap; gap: 14px; }

.strip :global(li) {
  position: relative;
  padding: 0;
  border: 0;
  background: none;
  box-shadow: none;
}

/* In a book, each even page lies against the next. */
.bound :global(ul) { gap: 24px; }
.bound :global(li:nth-child(even):not(:last-child)) { margin-right: -22px; }

.strip :global(li > button:not(.miniature)) {
  position: absolute;
  z-index: 1;
  bottom: 0;
  left: -8px;
  scale: 0.8;
}

/* However narrow the page, there's room under it for its number and its handle. */
.miniature { position: relative; display: block; min-width: 44px; text-align: center; }
.bound :global(li:nth-child(even) .sheet) { margin-right: 0; }
.bound :global(li:nth-child(odd) .sheet) { margin-left: 0; }

.miniature :global(.sheet) {
  width: auto;
  height: 68px;
  margin-inline: auto;
  box-shadow: 0 0 0 1px var(--border), 0 1px 3px #0003;
}

.miniature[aria-current="true"] :global(.sheet) { box-shadow: 0 0 0 3px var(--primary); }
.page-number { font-size: 12px; line-height: 26px; color: var(--muted-foreground); }

.flag-count {
  position: absolute;
  z-index: 1;
  top: -8px;
  right: -8px;
  min-width: 19px;
  border-radius: 10px;
  background: var(--coarse);
  color: #fff;
  font-size: 11px;
  font-weight: 700;
  line-height: 19px;
}

.new-page {
  flex: none;
  display: grid;
  place-content: center;
  justify-items: center;
  gap: 2px;
  width: 92px;
  height: 68px;
  border: 1.5px dashed var(--input);
  border-radius: 4px;
  color: var(--muted-foreground);
  font-size: 12px;
}
