.rules { color: var(--muted-foreground); }
ul { display: grid; gap: 3px; margin: 0 0 6px; padding-left: 18px; line-height: 1.35; }
li::marker { color: var(--brass); }
b { color: var(--paper); font-weight: 600; }
.link { margin-left: 18px; color: var(--brass); }

header { display: flex; align-items: center; justify-content: space-between; }
h2 { margin: 0; }

.example { flex: none; width: 100%; border-radius: 10px; background: var(--paper); forced-color-adjust: none; }
.example circle { fill: var(--ball); }
.example text { fill: var(--ink); font: italic 14px var(--font-heading); }
.ruling { stroke: #e3d5b8; }
.route { stroke: var(--ball); stroke-width: 3; }
.blot { fill: #4a3d5860; filter: blur(2px); }
