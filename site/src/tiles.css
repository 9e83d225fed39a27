.tiles {
  display: flex;
  flex-wrap: wrap;
  gap: 0.3rem;
}

.tile {
  display: grid;
  grid-template-rows: auto 1fr;
  justify-items: center;
  width: min-content;
  min-width: 3.6rem;
  padding: 0.3rem 0.3rem 0.4rem;
  background: var(--paper);
  border: 2px solid var(--rule);
  border-radius: 0.5rem;
}

.tile b { font: 400 2.1rem / 1.25 var(--font-scan) }

.tile small {
  align-self: center;
  color: inherit;
  font-size: 0.78rem;
  line-height: 1.15;
  text-align: center;
}

.suspect {
  background: var(--highlight);
  border: 2px dashed var(--highlight-edge);
}

.suspect b, .suspect small { font-weight: 700 }

@media (max-width: 34rem) {
  .tiles { gap: 0.2rem }
  .tile { min-width: 2.7rem; padding-inline: 0.1rem }
  .tile b { font-size: 1.6rem }
  .tile small { font-size: 0.7rem }
}
