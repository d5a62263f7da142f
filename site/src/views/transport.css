.transport { display: grid; grid-template-columns: 1fr 1fr; gap: 1rem; align-items: center }
button { height: 2.9rem; font-size: 1.1rem; font-weight: 600 }
label { gap: 0.15rem; font-weight: 400; color: var(--muted-foreground) }
