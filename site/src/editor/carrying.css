.carried {
  position: fixed;
  z-index: 10;
  display: grid;
  justify-items: center;
  gap: 6px;
  translate: -50% -70px;
  pointer-events: none;
}

.thumbnail { height: auto; outline: 3px solid #fff; box-shadow: 0 8px 20px #0006; rotate: -4deg; }
.words { padding: 14px 24px; background: #fff; color: #38322c; font: 26px var(--font-heading); }

small {
  padding: 2px 10px;
  border-radius: 12px;
  background: var(--primary);
  color: var(--primary-foreground);
  white-space: nowrap;
}
