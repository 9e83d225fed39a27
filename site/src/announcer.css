.news {
  padding: 0.7rem 1.1rem;
  scroll-margin-top: 6rem;
  color: var(--primary-foreground);
  background: var(--primary);
  border-radius: 0.75rem;
  font-weight: 600;
}

/* It's no part of the layout, and mustn't make the page scroll. */
#announcement { top: 0 }
