.start {
  display: grid;
  grid-template-columns: repeat(auto-fit, minmax(min(26rem, 100%), 1fr));
  align-items: start;
  gap: 2rem 3.5rem;
  padding-top: clamp(0rem, 3vw, 2.5rem);
}

.pitch {
  display: grid;
  gap: 1.5rem;
}

h1 {
  font-size: clamp(2.1rem, 4.5vw, 3.4rem);
  line-height: 1.05;
}

.lede { font-size: 1.2rem }

.pitch :global(.tile:not(.suspect)) { background: var(--sheet) }

.promises {
  display: grid;
  gap: 0.5rem;
  padding: 0;
  list-style: none;
}

textarea {
  field-sizing: fixed;
  height: 18rem;
  font-family: var(--font-scan);
}

.samples {
  display: flex;
  flex-wrap: wrap;
  align-items: center;
  gap: 0.5rem;
  padding-top: 1rem;
  border-top: 1px solid var(--rule);
}
