.over { position: absolute; }

.flags {
  display: flex;
  flex-wrap: wrap;
  align-content: end;
  gap: 4px;
  padding: 6px;
  pointer-events: none;
}
