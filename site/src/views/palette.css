/* Each note is a little lancet window. */
.swatch, .swatch[aria-pressed=true] {
  align-items: end;
  height: 3.7rem;
  padding: 0 0 0.3rem;
  border: 3px solid #3a3443;
  border-radius: 50% 50% 4px 4px / 62% 62% 4px 4px;
  background: radial-gradient(at 50% 35%, rgb(255 255 255 / 0.35), transparent 70%) var(--glass);
}

.swatch[aria-pressed=true] { border-color: #fff; box-shadow: 0 0 18px var(--glass) }
.swatch span { min-width: 1.9rem; border-radius: 1rem; background: #15121a; color: #fff; line-height: 1.4 }
