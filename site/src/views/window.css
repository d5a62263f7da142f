.window {
  position: relative;
  width: min(100%, max(22rem, 100dvh - 17.6rem));
  margin: 0 auto;
  aspect-ratio: 1;
  border-radius: 50%;
  isolation: isolate;
  /* The beam is a square that turns, and its corners mustn't widen the page. */
  contain: layout;
  user-select: none;
  -webkit-tap-highlight-color: transparent;
  box-shadow: 0 0 120px 10px rgb(255 170 90 / 0.12), 0 10px 40px #000;
}

svg {
  position: absolute;
  inset: 0;
  width: 100%;
  height: 100%;
  pointer-events: none;
  will-change: transform;
}

.surface { pointer-events: auto; border-radius: 50%; cursor: pointer; touch-action: manipulation }
.surface.drawing { cursor: crosshair; touch-action: none }

/* Only the keyboard's pointer needs drawing. */
.cursor { display: none; fill: #fff; stroke: #15121a; stroke-width: 8 }
.surface:focus-visible .cursor { display: inline }
.surface:focus:not(:focus-visible) { outline: none }

.pane.rippling { transition: fill 0.3s }

.grain { mix-blend-mode: soft-light; opacity: 0.55 }

.leading { fill: none; stroke-linecap: round; stroke-linejoin: round }
.lead-shadow { stroke: rgb(10 2 20 / 0.22); stroke-width: 26 }
.lead { stroke: #15121a; stroke-width: 12 }
.lead-shine { stroke: #4d4857; stroke-width: 3 }
.stone { stroke: #2f2936; stroke-width: 100 }
.stone-joints { stroke: #17131c; stroke-width: 100; stroke-dasharray: 0.02 0.98; stroke-linecap: butt }
.stone-lip { stroke: #15121a; stroke-width: 22 }
