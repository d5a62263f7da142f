.tool { flex-direction: column; gap: 0.3rem; height: 3.6rem; font-size: 0.8rem }
.tool :global(svg) { width: 1.25rem; height: 1.25rem }
