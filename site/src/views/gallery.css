/* A long list scrolls, and part of the next row shows that there's more. */
.gallery {
  display: grid;
  grid-template-columns: repeat(auto-fill, minmax(5.1rem, 1fr));
  gap: 0.5rem;
  max-height: 8rem;
  margin: -4px;
  padding: 4px;
  overflow-y: auto;
  scrollbar-width: thin;
  list-style: none;
}

li { position: relative }

.remove {
  position: absolute;
  top: 0;
  left: 3.7rem;
  width: 1.5rem;
  height: 1.5rem;
  min-height: 0;
  padding: 0;
  border-radius: 50%;
  color: var(--muted-foreground);
}

a { display: block; width: 4.4rem; height: 4.4rem; border-radius: 50%; background: #2f2936; text-decoration: none }
.in-question a { outline: 3px solid #fff }
a:hover { filter: brightness(1.2) }

.count {
  position: absolute;
  bottom: 0;
  left: 0.3rem;
  width: 3.8rem;
  border-radius: 1rem;
  background: #15121a;
  color: #fff;
  font-size: 0.75rem;
  text-align: center;
}

.damaged {
  display: grid;
  place-content: center;
  justify-items: center;
  height: 100%;
  border: 2px dashed;
  border-radius: 50%;
  color: #ff9aa6;
  font-size: 0.75rem;
}
