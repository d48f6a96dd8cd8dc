header { display: flex; align-items: center; justify-content: space-between; }
header button { flex: none; }
.words { overflow: hidden; text-overflow: ellipsis; white-space: nowrap; }

dl { display: grid; grid-template-columns: auto 1fr; gap: 2px 12px; margin: 0; font-size: 13px; }
dt { margin: 0; color: var(--muted-foreground); font-weight: 400; }
dd { margin: 0; text-align: right; font-variant-numeric: tabular-nums; }

.actions { display: grid; grid-template-columns: 1fr 1fr; gap: 6px; }
.other { padding-block: 4px; overflow-wrap: anywhere; white-space: normal; }

@media (max-width: 999px) {
  .inspector {
    position: fixed;
    z-index: 5;
    inset: auto 0 0;
    max-height: 50svh;
    overflow: auto;
    padding: 12px 16px 16px;
    border-radius: 14px 14px 0 0;
    background: var(--background);
    box-shadow: 0 -4px 24px #0004;
  }
}
