form { grid-template-columns: minmax(0, 1fr) }
form :global(select), form :global(input) { width: 100% }

form :global([role="status"]) {
  min-height: 3lh;
  font-weight: 600;
}
