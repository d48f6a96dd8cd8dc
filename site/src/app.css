header {
  display: flex;
  flex-wrap: wrap;
  align-items: center;
  gap: 4px 16px;
  padding: 8px 16px;
  border-bottom: 1px solid var(--border);
}

h1 { flex: 1; display: flex; align-items: center; gap: 10px; min-width: 10rem; font-size: 22px; }
h1 span { overflow: hidden; text-overflow: ellipsis; white-space: nowrap; }
h1 :global(svg) { flex: none; color: var(--primary-text); }

.tools { flex: 1; display: flex; justify-content: end; gap: 6px; white-space: nowrap; }

.screens { flex: none; margin: 0; border: 0; box-shadow: none; }
.screen { margin: 0; padding: 0; }

@media screen and (min-width: 1000px) {
  .app { display: flex; flex-direction: column; height: 100dvh; min-height: 560px; }
  main { flex: 1; position: relative; min-height: 0; overflow: auto; }
  .screen { height: 100%; }
}
