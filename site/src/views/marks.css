path { fill: none; stroke-linecap: round; stroke-linejoin: round }

.hovered { fill: rgb(255 255 255 / 0.16) }

.member { stroke: #fff; stroke-width: 9 }
.veil { fill-rule: evenodd }

.preview .member { stroke-width: 7 }
.preview.blocked .member { stroke-dasharray: 1 18; stroke-width: 9 }

.swapped { opacity: 0; animation: fade 1.8s ease-in }
.swapped .veil, .altered .veil { fill: rgb(11 6 24 / 0.4) }
.refused .veil { fill: rgb(11 6 24 / 0.7) }

.sketch-shadow { stroke: #15121a; stroke-width: 18 }
.sketch { stroke: #fff; stroke-width: 8 }
.doomed { stroke: #fff; stroke-width: 16 }

.name {
  fill: #fff;
  stroke: #15121a;
  stroke-width: 11;
  stroke-linejoin: round;
  paint-order: stroke;
  font-size: 46px;
  font-weight: 700;
  text-anchor: middle;
  dominant-baseline: central;
}

.padlock circle { fill: #15121a; stroke: var(--sunlight); stroke-width: 4 }
.padlock path { stroke: var(--sunlight); stroke-width: 6 }
.padlock rect { fill: var(--sunlight) }
.padlock.blocker { scale: 1.5; animation: rattle 0.12s 4 }
.padlock.blocker circle, .clash circle { fill: #d40f32; stroke: #fff; stroke-width: 6 }
.clash path { stroke: #fff; stroke-width: 9 }

@keyframes fade { from { opacity: 1 } }
@keyframes rattle { 25% { rotate: 14deg } 75% { rotate: -14deg } }

@media (prefers-reduced-motion: reduce) {
  .padlock.blocker { animation: none }
}
