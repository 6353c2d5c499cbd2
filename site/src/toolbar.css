.toolbar { display: flex; flex-wrap: wrap; align-items: center; gap: 4px; }
.toolbar button { min-height: 40px; border-radius: 99px; }

.play { width: 7.5rem; border: 0; background: var(--brass); color: var(--night); font-weight: 700; }
.play:hover { background: #ffdb8f; }
.tempo { display: flex; flex: 1; align-items: center; gap: 8px; margin-left: 10px; color: var(--muted-foreground); }
.tempo input { flex: 1; width: 0; accent-color: var(--brass); }
.hint { min-width: 7.5rem; margin-right: auto; border-color: var(--line); background: var(--panel); }
