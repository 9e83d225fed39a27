.lines, .sums {
  margin: 0;
  padding: 0;
  list-style: none;
}

.lines {
  padding-top: 0.75rem;
  border-top: 1px solid var(--rule);
}

.lines li {
  display: flex;
  align-items: baseline;
  gap: 0.75rem;
  margin: 0;
  font: 0.86rem / 1.7 var(--font-scan);
}

.line-number {
  flex: none;
  min-width: 2ch;
  color: var(--muted-foreground);
  text-align: end;
}

.line-text {
  flex: 1;
  min-width: 0;
  white-space: pre-wrap;
  overflow-wrap: anywhere;
}

mark {
  padding: 0;
  color: inherit;
  background: var(--highlight);
  outline: 1px dashed var(--highlight-edge);
  font-weight: 700;
}

.tags {
  flex: none;
  max-width: 5.2rem;
  text-align: end;
  color: var(--primary-text);
  font: 600 0.8rem var(--font-sans);
}

.left-out, .counts {
  margin: 0;
  overflow-wrap: anywhere;
}

.sums li {
  display: flex;
  gap: 0.5rem;
  margin: 0.25rem 0 0;
}

.sums :global(svg) {
  flex: none;
  margin-top: 0.25em;
  color: var(--bad);
}

.matching :global(svg) { color: var(--good) }

@media (max-width: 34rem) {
  .lines li { gap: 0.5rem }
  .line-text { white-space: normal }
}
