.listing { width: 34rem; }
.source { display: grid; gap: 10px; }

textarea { min-height: 8rem; max-height: 40vh; }

.previews { display: flex; gap: 6px; overflow: hidden; }
.previews:empty { display: none; }
.preview { flex: none; width: auto; height: 56px; border-radius: 3px; }
