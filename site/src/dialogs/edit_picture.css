.picture { width: 62rem; }

h2 { outline: 0; }

.body { display: grid; grid-template-columns: minmax(0, 1fr) 260px; gap: 20px; }

.easel {
  display: grid;
  place-items: center;
  height: 490px;
  padding: 14px;
  border-radius: 8px;
  background: var(--desk);
  container-type: size;
}

.fields {
  display: grid;
  grid-template-columns: repeat(2, minmax(0, 1fr));
  align-content: start;
  gap: 8px;
}

.both { grid-column: 1 / -1; }
h3 { margin: 8px 0 0; font-size: 13px; color: var(--muted-foreground); }

.crops { display: flex; gap: 6px; }
.crops > svg { flex-basis: 0; min-width: 0; background: #fff; outline: 1px solid var(--border); }

footer .danger { margin-right: auto; }

@media (max-width: 720px) {
  .body { grid-template-columns: minmax(0, 1fr); }
  .easel { height: 280px; }
}
