svg, .dusk, .beam { position: absolute; inset: 0; width: 100%; height: 100%; pointer-events: none }
svg, .dusk, .beam { will-change: transform }

/* The rest of the window dims while the beam shines. */
.dusk { border-radius: 50%; background: #0b0618; opacity: 0; transition: opacity 0.8s }
.dusk.fallen { opacity: 0.24 }

.beam.shining::before {
  content: "";
  position: absolute;
  inset: 4.6%;
  border-radius: 50%;
  background: conic-gradient(rgb(255 236 190 / 0.22), transparent 3deg 332deg, rgb(255 236 190 / 0.22));
}

.ray {
  position: absolute;
  inset: 3% calc(50% - 1px) 50%;
  border-radius: 1px;
  background: #fffaf0;
  box-shadow: 0 0 9px 2px rgb(255 226 160 / 0.8);
  opacity: 0.4;
  transition: opacity 0.5s;
}

.shining .ray { opacity: 1 }

.sun {
  position: absolute;
  inset: 0.7% 48.4% 96.1%;
  border-radius: 50%;
  background: #fff6dc;
  box-shadow: 0 0 18px 7px rgb(255 200 110 / 0.75);
}
