.finish h2 { font-size: 1.75rem }

ul, ol {
  display: grid;
  gap: 0.5rem;
  margin: 0;
}

li { margin: 0 }
.closing { font-size: 1.1rem }
.link { min-height: 2rem }
.questions p { white-space: pre-line }
