header { grid-area: masthead; display: grid; gap: clamp(4px, 1vw, 10px); }
h1 { margin: 0; color: var(--paper); font-size: 1.6rem; line-height: 1.2; }
h1 em { color: var(--brass); font-weight: 400; }
h2 { margin: 0 auto 0 0; font-size: 1.15rem; }

.levels { display: flex; padding: 3px; border-radius: 99px; background: var(--panel); }

.levels a {
  flex: 1;
  padding: 5px 0;
  border-radius: 99px;
  color: var(--muted-foreground);
  text-align: center;
  text-decoration: none;
}

.levels a:hover { color: var(--paper); }
.levels a[aria-current] { background: var(--line); color: var(--paper); font-weight: 600; }
.numbers { display: flex; align-items: center; gap: 2px; min-height: 36px; }

/* This has a row of its own, since a long title, "Solved" and the arrows fill theirs on a phone. */
.extra-smudge { justify-self: start; padding-block: 5px; color: var(--muted-foreground); }
