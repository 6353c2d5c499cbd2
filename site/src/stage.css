.stage {
  position: relative;
  height: clamp(88px, min(19dvh, 24vw), 190px);
  overflow: hidden;
  border-radius: 18px 18px 0 0;
  background: radial-gradient(34% 120% at 50% 100%, #ffe2a070, #ffe2a020 60%, #0000),
    linear-gradient(#2a1640, #46235c);
}

/* These are the curtains. */
.stage::before, .stage::after {
  content: "";
  position: absolute;
  width: 13%;
  height: 100%;
  border-bottom-right-radius: 85% 100%;
  background: linear-gradient(#0005, #0000),
    repeating-linear-gradient(94deg, #7d1a30 0, #bd3049 9px, #7d1a30 18px);
  box-shadow: 2px 0 var(--brass), 6px 0 16px #0008;
}

.stage::after { right: 0; scale: -1 1; }

.air { --dot: clamp(18px, 3.6vmin, 30px); position: absolute; inset: 0 var(--margin); z-index: 1; }
.air .ball { position: absolute; translate: -50%; }

.juggler { position: absolute; width: 100%; height: 100%; }
.coat { fill: #d63a52; }
.sleeve { fill: none; stroke: #bd3049; stroke-width: 9; stroke-linecap: round; stroke-linejoin: round; }
.white { fill: #fffcf4; }
.black { fill: var(--night); }
.brass { fill: var(--brass); }
.face { fill: #e9b48c; }
.features { fill: none; stroke: var(--night); stroke-width: 1.8; stroke-linecap: round; }
.smile { fill: none; }
.cheering .smile { fill: #7d1a30; }
.arm.left { transform-origin: 66px 96px; }
.arm.right { transform-origin: 94px 96px; }

.juggled {
  fill: var(--ball);
  offset-path: path("M33 92C28 -14 132 -14 127 92Q80 122 33 92");
  offset-distance: calc(var(--turn) * 100%);
  transition: opacity 0.15s;
}

.thrown { opacity: 0; }

@media (prefers-reduced-motion: no-preference) {
  .juggled { animation: circle 4.2s calc(var(--turn) * -4.2s) linear infinite; }
  .arm { animation: toss 0.7s ease-in-out infinite alternate; }
}

@keyframes circle { from { offset-distance: 0%; } to { offset-distance: 100%; } }
@keyframes toss { from { rotate: -6deg; } to { rotate: 6deg; } }
