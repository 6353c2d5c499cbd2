.case {
  padding: 0 var(--margin) 5px;
  border-top: 4px solid #9c2338;
  background: linear-gradient(#3d2530, #1b1017);
}

.keys { position: relative; display: flex; height: clamp(42px, min(7.5dvh, 11vw), 68px); }

.white {
  display: grid;
  flex: 1;
  place-items: end center;
  place-content: end center;
  min-width: 0;
  padding: 0 0 5px;
  border-inline: 1px solid #1b1017;
  border-radius: 0 0 5px 5px;
  background: #fffcf4;
  box-shadow: inset 0 -4px #0002, inset 0 5px 5px -3px #0006;
  color: var(--ink);
  font: 600 clamp(9px, 2vw, 11px) / 1 var(--font-sans);
  transition: background-color 0.4s;
}

.white:active, .white.struck { background: var(--ball, #cfc4dc); translate: 0 2px; transition: none; }
.white:focus-visible { outline: 3px solid var(--ink); outline-offset: -5px; background: #cfc4dc; }

.black {
  position: absolute;
  width: calc(48% / var(--keys));
  height: 56%;
  border-radius: 0 0 3px 3px;
  background: linear-gradient(#120c18, #3a3044 84%, #120c18 86%);
  box-shadow: 0 2px 3px #0007;
  translate: -50%;
  pointer-events: none;
  print-color-adjust: exact;
}

@media (forced-colors: active) {
  .white.struck { forced-color-adjust: none; }
  .black { background: CanvasText; }
}
