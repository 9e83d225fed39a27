.key-hint {
  flex: none;
  font-size: 0.8em;
  font-weight: 400;
}

/* A touch screen has no keys to hint at. */
@media (hover: none), (max-width: 34rem) {
  .key-hint { display: none }
}
