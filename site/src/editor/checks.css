.check {
  --tone: var(--coarse);
  display: grid;
  justify-content: start;
  gap: 0;
  padding: 7px 10px;
  border-radius: 6px;
  background: color-mix(in srgb, var(--tone) 11%, transparent);
  font-size: 12.5px;
  line-height: 1.4;
  overflow-wrap: anywhere;
}

.check:hover { background: color-mix(in srgb, var(--tone) 20%, transparent); }
.check-repeated { --tone: var(--repeated); }
