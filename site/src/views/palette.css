/* Each note is a little lancet window. */
.choices > .swatch, .choices > .swatch[aria-pressed=true] {
  align-items: end;
  height: 3.7rem;
  padding: 0 0 0.3rem;
  border: 3px solid #3a3443;
  border-radius: 50% 50% 4px 4px / 62% 62% 4px 4px;
  background: radial-gradient(at 50% 35%, rgb(255 255 255 / 0.35), transparent 70%) var(--glass);
}

.choices > .swatch[aria-pressed=true] { border-color: #fff; box-shadow: 0 0 18px var(--glass) }

.swatch span, .key[aria-pressed=true] span {
  min-width: 1.7rem;
  border-radius: 1rem;
  background: #15121a;
  color: #fff;
}

.piano { display: flex; height: 5.6rem }

.key {
  display: flex;
  flex: 1;
  align-items: end;
  justify-content: center;
  min-width: 0;
  padding: 0 0 0.3rem;
  border: 2px solid #0e0b13;
  border-radius: 0 0 7px 7px;
  background: #57515f;
  color: #e6e1ea;
  font-size: 0.8rem;
  line-height: 1.5;
  text-align: center;
}

/* A black key takes no room of its own, and lies over the crack between two white ones. */
.key.black { z-index: 1; flex: 0 0 10%; height: 60%; margin: 0 -5%; background: #211d28; color: #b3acbb }
.key[aria-pressed=true] { background: var(--glass) }
.key:hover { filter: brightness(1.2) }

.scale { font-size: 0.76rem }
