form { grid-template-columns: minmax(0, 1fr) }
select, input { width: 100% }
input { font-family: var(--font-scan) }

#typed-status {
  min-height: 3lh;
  font-weight: 600;
}
