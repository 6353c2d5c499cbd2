.tray { display: grid; gap: 4px; margin: 0; padding: 0; list-style: none; }

li { display: flex; align-items: center; border-radius: 20px; background: var(--panel); }

li:has(.choose[aria-pressed="true"]) {
  background: color-mix(in oklab, var(--ball) 18%, var(--panel));
  box-shadow: inset 0 0 0 2px var(--ball);
}

.choose {
  --dot: 26px;
  display: flex;
  flex: 1;
  align-items: center;
  justify-content: start;
  gap: 10px;
  min-height: 36px;
  padding: 0 0 0 6px;
  border-radius: inherit;
  text-align: start;
}

.solo { width: 38px; height: 36px; border-radius: inherit; color: var(--ball); }
.faulty .choose { color: #ffb0b0; }

@media (max-width: 860px) {
  .tray { grid-template-columns: 1fr 1fr; }
  .choose { gap: 6px; min-height: 42px; font-size: 0.78rem; line-height: 1.15; }
}

/* Half of a phone's width has no room for a ball's gait beside its two buttons. */
@media (max-width: 540px) {
  .tray { grid-template-columns: 1fr; }
  .choose { gap: 8px; min-height: 40px; font-size: 0.82rem; }
}

/* The look puts a pressed button on the player's highlight, and leaves it the colors that it's given. */
@media (forced-colors: active) {
  .tray [aria-pressed="true"], .tray [aria-pressed="true"] .summary { color: HighlightText; }
}
