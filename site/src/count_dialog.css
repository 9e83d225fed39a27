form { grid-template-columns: minmax(0, 1fr) }
select { width: 100% }

#count-status {
  min-height: 3lh;
  font-weight: 600;
}
