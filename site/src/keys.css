.key-hint {
  flex: none;
  font-size: 0.8em;
  font-weight: 400;
}

.key-hint :global(kbd kbd) {
  color: var(--foreground);
  background: var(--sheet);
  border-color: var(--rule);
}

/* A touch screen has no keys to hint at. */
@media (hover: none), (max-width: 34rem) {
  .key-hint { display: none }
}
