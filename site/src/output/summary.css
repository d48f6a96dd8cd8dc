header {
  display: flex;
  flex-wrap: wrap;
  align-items: center;
  justify-content: space-between;
  gap: 12px;
  margin-bottom: 20px;
}

.about { display: grid; gap: 6px; overflow-wrap: anywhere; }
h2 { font-size: 26px; }
p { margin: 0; }
.tallies { display: flex; flex-wrap: wrap; gap: 6px; }
