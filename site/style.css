@import "stet/look";

@palette { color: #f0b95a }

:root {
  --font-heading: "Iowan Old Style", "Palatino Linotype", Palatino, Georgia, serif;
  --font-size: 14px;
  --sunlight: #ffe6b0;
}

html, body { background: #0e0b13 }

/* The window takes what room it can, and the controls stand beside it. */
.nave {
  display: grid;
  grid-template: "stage header" auto "stage bench" 1fr / minmax(0, 1fr) 24rem;
  gap: 1rem 2.5rem;
  max-width: 100rem;
  min-height: 100dvh;
  margin: 0 auto;
  padding: 1.25rem 2rem;
  background: none;
}

.nave > header { grid-area: header }
.nave > header p { margin: 0.4rem 0 0; color: var(--muted-foreground) }

h1 { margin: 0; font-size: 1.9rem; font-weight: 500; line-height: 1.1; color: var(--sunlight) }
h1 span { display: block; font-size: 0.7em; font-style: italic; color: var(--muted-foreground) }

.stage {
  grid-area: stage;
  display: grid;
  grid-template-columns: minmax(0, 1fr);
  align-content: start;
  gap: 0.6rem;
}

.caption { position: relative; min-height: 1.5em; margin: 0; text-align: center; color: var(--sunlight) }
.caption.refusal { color: #ff9aa6; font-weight: 600 }

.bench { grid-area: bench; display: grid; align-content: start; gap: 1.1rem }
.bench section { display: grid; grid-template-columns: minmax(0, 1fr); gap: 0.5rem }

.bench section > header { display: flex; align-items: center; gap: 0.2rem; min-height: 1.5rem }

.bench h2 {
  margin: 0 auto 0 0;
  font: 600 0.72rem var(--font-sans);
  letter-spacing: 0.12em;
  text-transform: uppercase;
  color: var(--muted-foreground);
}

/* A row of buttons that share its width equally. */
.choices { display: flex; gap: 0.35rem }
.choices > * { flex: 1; min-width: 0; padding-inline: 0.3rem }

.choices > [aria-pressed=true], .verses [aria-pressed=true] {
  background: #4a3a22;
  color: var(--sunlight);
  box-shadow: inset 0 0 0 1px var(--primary);
}

.bench > footer { padding-top: 0.5rem; border-top: 1px solid #2a2432 }

/* On a phone the controls are below the window, so the caption follows the page down to them. */
@media (max-width: 56rem) {
  .nave { display: flex; flex-direction: column; gap: 0.7rem; padding: 0.9rem }
  .stage, .bench { display: contents }
  .bench > :not(.swatches) { margin-bottom: 0.4rem }

  /* The swatches and Let the sun in come up to the window, so that neither takes any scrolling. */
  .nave > header, .window, .caption, .stage > .alert, .swatches { order: -2 }
  .playback { order: -1 }

  h1 { font-size: 1.5rem }
  h1 span { display: inline; font-size: 0.8em }

  .caption {
    position: sticky;
    top: 0;
    z-index: 2;
    display: grid;
    align-items: center;
    min-height: 3.4em;
    background: #0e0b13;
  }
}

/* On a narrow phone, the rows of buttons need all the width that there is. */
@media (max-width: 24rem) {
  .nave { padding-inline: 0.5rem }
  .choices { gap: 0.2rem }
  .choices > * { padding-inline: 0 }
}

/* On a short phone, the sentence under the title makes way for them. */
@media (max-width: 56rem) and (max-height: 46rem) {
  .nave > header p { display: none }
}
