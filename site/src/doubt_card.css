.doubt h2 {
  margin-top: -0.7rem;
  font-size: 1.75rem;
  line-height: 1.15;
}

h3 {
  padding-top: 0.9rem;
  border-top: 1px solid var(--rule);
  font: 700 1rem var(--font-sans);
}

.figures, .offers {
  display: grid;
  margin: 0;
  padding: 0;
  list-style: none;
}

.figures {
  padding: 0.6rem 1rem;
  background: var(--paper);
  border-radius: 0.6rem;
}

.figures li {
  display: flex;
  justify-content: space-between;
  gap: 1rem;
  margin: 0;
}

.figures b { font: 400 1.05rem / 1.55 var(--font-scan) }

.figures .stated {
  margin-top: 0.3rem;
  padding-top: 0.3rem;
  border-top: 2px solid currentColor;
}

.stated span, .stated b { font-weight: 700 }

.offers { gap: 0.9rem }
.offers li { margin: 0 }

.offer {
  justify-content: space-between;
  width: 100%;
  height: auto;
  padding-block: 0.5rem;
  color: var(--primary-text);
  background: color-mix(in srgb, var(--primary) 6%, var(--sheet));
  border: 2px solid var(--primary-text);
  font-weight: 700;
  text-align: start;
  white-space: normal;
  overflow-wrap: anywhere;
}

.offer:hover { background: color-mix(in srgb, var(--primary) 14%, var(--sheet)) }
.offer-details { padding: 0.35rem 0.9rem 0 }
.impact-fixed, .impact-broken, .impact-lost { font-weight: 600 }
.impact-fixed { color: var(--good) }
.impact-broken, .impact-lost { color: var(--bad) }

.verdicts, .listening {
  display: flex;
  flex-wrap: wrap;
  gap: 0.5rem;
}

.verdicts :global(button) { flex: 1 1 auto }

.listening {
  gap: 0;
  margin: 0 -0.5rem -0.6rem;
  padding-top: 0.4rem;
  border-top: 1px solid var(--rule);
}
