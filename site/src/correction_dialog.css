input { font-family: var(--font-scan) }
