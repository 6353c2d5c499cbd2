.paper {
  display: grid;
  padding: 12px var(--margin) 22px;
  overflow: hidden;
  background: linear-gradient(#0005, #0000 14px), var(--paper);
  /* This tears the foot of the roll into a zigzag. */
  mask: conic-gradient(from -45deg at bottom, #0000, #000 1deg 89deg, #0000 90deg) 50% / 16px 100%;
}

.grid {
  --cell-width: calc(100cqw / var(--keys));
  --cell-height: calc(100cqh / var(--beats));
  --dot: min(var(--cell-width) * 0.9, var(--cell-height) * 0.84, 36px);
  position: relative;
  container-type: size;
  user-select: none;
}

.rulings { position: absolute; width: 100%; height: 100%; overflow: visible; }
.rulings line { stroke: #e3d5b8; }
.rulings line.strong { stroke: #cbb68e; }
.rulings text { fill: #75634a; font-size: 11px; text-anchor: end; dominant-baseline: central; }

.playhead {
  position: absolute;
  inset-inline: calc(-1 * var(--margin));
  height: 44px;
  border-bottom: 2px solid #d99a1c;
  background: linear-gradient(#f0c46a00, #f0c46a70);
  translate: 0 -100%;
}

.smudge {
  position: absolute;
  border-radius: 26px 16px 30px 18px / 18px 28px 16px 26px;
  background: repeating-linear-gradient(118deg, #2c223526 0 3px, #0000 3px 5px, #2c223514 5px 11px),
    radial-gradient(at 45% 55%, #4a3d5880, #4a3d5838);
  box-shadow: 0 0 6px 1px #4a3d5847;
  filter: blur(1.2px);
  scale: 0.94;
  transition: opacity 0.4s;
}

.smudge.restored { opacity: 0.4; }

.circled {
  position: absolute;
  border-radius: 24px;
  outline: 3px dashed #7b3fc4;
  outline-offset: 1px;
  background: #ab84f540;
}

.note {
  position: absolute;
  display: grid;
  place-items: center;
  width: var(--cell-width);
  height: var(--cell-height);
  min-width: 0;
  min-height: 0;
  padding: 0;
  border: 0;
  background: none;
  outline: none;
  translate: -50% -50%;
  cursor: pointer;
  touch-action: none;
}

.dot {
  width: var(--dot);
  height: var(--dot);
  border-radius: 50%;
  background: var(--ink);
  scale: 0.66;
  transition: scale 0.15s;
}

.smudged .dot { background: #fffaf0; scale: 0.26; }
.note:focus-visible span { outline: 3px solid var(--ink); outline-offset: 3px; }
.note:focus-visible .dot { scale: 0.8; }

.ringing span { box-shadow: 0 0 0 8px color-mix(in srgb, var(--ball, var(--ink)) 35%, transparent); }

@media (hover: hover) {
  .note:hover .dot { scale: 0.8; }
}

@media (prefers-reduced-motion: no-preference) {
  .note .ball { animation: land 0.3s cubic-bezier(0.3, 2, 0.5, 1); }
}

@keyframes land { from { scale: 0.6; } }

/* Both of these drop backgrounds and shadows, so each kind of note gets a shape in solid ink. */
@media (forced-colors: active), print {
  .dot { border: calc(var(--dot) / 2) solid var(--ink); print-color-adjust: exact; }
  .smudged .dot { border-width: calc(var(--dot) / 5); background: var(--paper); scale: 0.42; }

  .smudge {
    border: 2px solid var(--ink);
    background: repeating-linear-gradient(118deg, color-mix(in srgb, var(--ink) 30%, #0000) 0 2px, #0000 2px 7px);
    box-shadow: none;
    filter: none;
    print-color-adjust: exact;
  }

  .smudge.restored { background: none; opacity: 1; }
}

/* The roll takes the player's own colors for its paper and ink. */
@media (forced-colors: active) {
  .paper { --paper: Canvas; --ink: CanvasText; background: Canvas; forced-color-adjust: none; }
  .rulings line { stroke: var(--ink); opacity: 0.2; }
  .rulings line.strong { stroke: var(--ink); opacity: 0.4; }
  .rulings text { fill: var(--ink); }
  .circled { outline-color: LinkText; background: none; }

  /* A round focus would look like a ring. */
  .note:focus-visible { border-radius: 0; outline: 3px solid Highlight; outline-offset: -1px; }
  .note:focus-visible span { outline: none; }
}
