.tool { flex-direction: column; gap: 0.3rem; height: 3.6rem; font-size: 0.74rem }
.tool :global(svg) { width: 1.25rem; height: 1.25rem }

.symmetry { align-items: center; transition: opacity 0.2s }
.symmetry.idle { opacity: 0.7 }
.symmetry span { flex: 1.7; padding: 0; color: var(--muted-foreground) }
.symmetry .mirror { flex: 1.8 }

@media (max-width: 24rem) {
  .tool { font-size: 0.66rem }
}
