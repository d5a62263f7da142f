.showing { margin: 0; padding: 0 }
.verses { display: flex; flex-wrap: wrap; gap: 0.4rem 1rem; align-items: center }

/* There's always room for eight, so that adding one doesn't move the buttons. */
.pictures {
  display: grid;
  flex: 1 1 17rem;
  max-width: 26rem;
  grid-template-columns: repeat(8, minmax(0, 1fr));
  gap: 0.15rem;
  overflow: visible;
  border: 0;
  box-shadow: none;
}

.pictures :global([role=tab]) {
  position: relative;
  height: auto;
  min-height: 0;
  margin: 0;
  padding: 2px;
  aspect-ratio: 1;
  border: 2px solid transparent;
  border-radius: 50%;
  box-shadow: none;
}

.pictures :global([aria-selected=true]) { border-color: var(--sunlight) }

.number {
  position: absolute;
  right: -2px;
  bottom: -2px;
  width: 1.15rem;
  border-radius: 50%;
  background: #15121a;
  color: #fff;
  font-size: 0.75rem;
  font-weight: 600;
  line-height: 1.15rem;
  text-align: center;
}

.pictures :global([aria-selected=true]) .number { background: var(--sunlight); color: #15121a }

.buttons { display: flex; flex: 1 1 auto; flex-wrap: wrap; max-width: 24rem; margin-left: auto }
.buttons button { flex: 1 1 auto; flex-direction: column; gap: 0.15rem; height: 3rem; padding: 0 0.4rem; font-size: 0.74rem }

@media (max-width: 24rem) {
  .buttons button { padding: 0 }
}
