.look-0 { --clothes: #d6453d; --skin: #f0c29e; --hair: #5a3825; }
.look-1 { --clothes: #f4b63f; --skin: #b97c52; --hair: #2c2430; }
.look-2 { --clothes: #27808c; --skin: #e5ad85; --hair: #a8512a; }
.look-3 { --clothes: #e06c88; --skin: #f0c29e; --hair: #74421c; }
.look-4 { --clothes: #fffaf0; --skin: #9a6240; --hair: #2c2430; }

.clothes { fill: var(--clothes); }
.skin { fill: var(--skin); }
.hair { fill: var(--hair); }
.shadow { fill: #0002; }

.legs, .arms, .face, .limb { fill: none; stroke-linecap: round; stroke-width: 9; }
.legs { stroke: #3b4566; }
.arms { stroke: var(--skin); stroke-width: 6; }
.face { stroke: #2c2430; stroke-width: 1.3; }
