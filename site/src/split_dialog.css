form { grid-template-columns: minmax(0, 1fr) }
select { width: 100% }

#split-status {
  min-height: 3lh;
  font-weight: 600;
  overflow-wrap: anywhere;
}
