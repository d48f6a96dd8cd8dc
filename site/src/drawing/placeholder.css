.scene-shore { --sky: #bfe5ef; --sun: #fff3b8; --far: #7db5a6; --middle: #3b9db8; --near: #f2dca8; }
.scene-dusk { --sky: #f7a877; --sun: #ffe9a3; --far: #a5587a; --middle: #6d5591; --near: #cf8f78; }
.scene-night { --sky: #1f2a52; --sun: #f4f0d8; --far: #3a4a7d; --middle: #274560; --near: #1f5350; }
.scene-snow { --sky: #c9dcf2; --sun: #fffdf0; --far: #8ba3cb; --middle: #d3e0f2; --near: #e9f0fa; }
.scene-party { --sky: #fbd9d4; --sun: #fff6d6; --far: #f0a9a6; --middle: #a6cfb4; --near: #74b5a0; }

.scene-highland {
  --sky: #a9d3ee;
  --sun: #fffbe0;
  --far: #6f86b0;
  --middle: #4f8a73;
  --near: #8fb86a;
}

.scene-town { --sky: #fbe6bd; --sun: #fffdf0; --far: #d9805f; --middle: #7fa9b0; --near: #cdb79c; }

.scene-meadow {
  --sky: #d3ecdf;
  --sun: #ffe483;
  --far: #9ccb8f;
  --middle: #6db071;
  --near: #a9cd68;
}

.scene-sepia { --sky: #e6d6b8; --sun: #f7eed8; --far: #bfa780; --middle: #a58b66; --near: #c4ad86; }

.sky { fill: var(--sky); }
.sun { fill: var(--sun); }
.far { fill: var(--far); }
.middle, .afloat .near { fill: var(--middle); }
.near { fill: var(--near); }
.cloud, .detail { fill: #fff; opacity: 0.65; }
.scene-night .cloud, .scene-dusk .cloud { opacity: 0.25; }

.scene-sepia .figure :global(.person) { --clothes: #7a6244; --skin: #e0c9a2; --hair: #4d3c28; }
