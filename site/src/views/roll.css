.roll {
  position: relative;
  height: 8.6rem;
  overflow: hidden;
  border-radius: 8px;
  background: #17131d;
  box-shadow: 0 0 0 1px #2a2432;
  cursor: ew-resize;
  touch-action: pan-y;
  user-select: none;
}

svg { display: block; width: 100%; height: 100% }

.ribbon {
  stroke: #17131d;
  stroke-width: 0.7px;
  vector-effect: non-scaling-stroke;
  transition: translate 0.5s, fill 0.5s;
}

.ribbon.hovered { fill: #fff; transition: translate 0.5s }

.playhead {
  position: absolute;
  inset: 0;
  border-left: 2px solid #fff6dc;
  filter: drop-shadow(0 0 4px #ffc86e);
  will-change: translate;
}

@media (prefers-reduced-motion: reduce) {
  .ribbon, .ribbon.hovered { transition: none }
}

@media (max-width: 56rem) {
  .roll { height: 5.5rem }
}
