@import "stet/look";

@palette { color: #8a5cc9 }

:root {
  --font-heading: "Iowan Old Style", "Palatino Linotype", Palatino, Georgia, serif;
  --night: #170e21;
  --panel: #251834;
  --line: #43305a;
  --paper: #f7eedb;
  --ink: #2c2235;
  --brass: #f0c46a;
  --alarm: #d0263a;
  /* The paper has this margin on each side of the grid, and the keys line up with the grid. */
  --margin: clamp(18px, 4vw, 34px);
}

body {
  background: radial-gradient(120% 80% at 35% 0, #35194a, var(--night) 70%) no-repeat var(--night);
}

dialog { border-color: var(--line); background: var(--panel); }

.color-red { --ball: #f4595e; }
.color-blue { --ball: #4f9df7; }
.color-gold { --ball: #f7c531; }
.color-green { --ball: #6cc24a; }
.color-violet { --ball: #ab84f5; }
.color-orange { --ball: #fb923c; }
.color-teal { --ball: #2ccfc4; }
.color-pink { --ball: #f78fcb; }

/* A ball looks the same on the roll, in the tray and on the stage. */
.ball {
  display: grid;
  flex: none;
  place-items: center;
  width: var(--dot);
  height: var(--dot);
  border-radius: 50%;
  background: radial-gradient(circle at 32% 26%, #fff9, #fff0 46%), var(--ball);
  box-shadow: inset -2px -3px 5px #0004, 0 1px 3px #0005;
  color: var(--night);
  font: 700 calc(var(--dot) * 0.52) / 1 var(--font-sans);
}

/* The advice calls a ball by its color, so it keeps that, inside an edge that shows on any paper. */
@media (forced-colors: active), print {
  .ball {
    border: 2px solid CanvasText;
    background: var(--ball);
    box-shadow: none;
    forced-color-adjust: none;
    print-color-adjust: exact;
  }
}

/* These are the small buttons that cross a ball out, and restore it. */
.pill {
  flex: none;
  min-height: 28px;
  padding: 0 10px;
  border-radius: 99px;
  background: var(--line);
  color: var(--paper);
  font-size: 0.78rem;
}

.pill:hover { background: #5b4379; }

@media (max-width: 860px) {
  .pill { min-height: 34px; }
}
