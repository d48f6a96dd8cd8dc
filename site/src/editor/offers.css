.offers {
  display: grid;
  grid-template-columns: repeat(auto-fill, minmax(110px, 1fr));
  align-items: start;
  gap: 6px 12px;
}

.offers.tall { grid-template-columns: repeat(auto-fill, minmax(78px, 1fr)); column-gap: 10px; }

.offer { position: relative; display: grid; justify-items: center; gap: 3px; background: none; }
.offer small { font-size: 12px; color: var(--muted-foreground); text-align: center; }
.offer .flag { position: absolute; top: 3px; right: 3px; padding: 0 6px; font-size: 10.5px; }
.offer :global(.sheet) { box-shadow: 0 0 0 1px var(--border), 0 1px 3px #0002; }
.offer:hover :global(.sheet) { box-shadow: 0 0 0 2px var(--input); }
.offer[aria-pressed="true"] :global(.sheet) { box-shadow: 0 0 0 3px var(--primary); }
.offer[aria-pressed="true"] small { color: var(--primary-text); font-weight: 600; }
