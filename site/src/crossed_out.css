h3 { margin: 4px 0 -4px 12px; color: var(--brass); font-size: 1rem; }

/* A long list scrolls, and is cut off partway through an entry to show that it does. */
.crossed-out {
  max-height: 15rem;
  margin: 0;
  padding: 0;
  overflow-y: auto;
  border: 1px solid var(--line);
  border-radius: 14px;
  list-style: none;
  scrollbar-color: var(--line) transparent;
  scrollbar-width: thin;
}

li { display: flex; align-items: center; gap: 8px; min-height: 2.7rem; padding: 3px 6px 3px 12px; }
li + li { border-top: 1px solid var(--panel); }
.name { flex: 1; color: var(--muted-foreground); font-size: 0.82rem; line-height: 1.2; }
.gait { display: inline-block; }
