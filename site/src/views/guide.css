.guide-dialog { width: min(44rem, 100vw - 1.5rem); max-width: none; background: var(--paper) }
header { display: flex; align-items: center; justify-content: space-between }
h2 { margin: 0; font: 600 1.3rem var(--serif) }

.guide { display: grid; gap: 1rem; font-size: 0.9rem }
p { margin: 0 }

.samples { margin: 0; padding: 0; list-style: none }

.samples li {
  display: grid;
  grid-template-columns: 2fr 3fr;
  gap: 0.2rem 1rem;
  margin: 0;
  padding: 0.45rem 0 0.25rem;
  border-top: 1px solid var(--rule);
}

.samples :global(.thin) { margin-top: 3px }
strong { font: italic 1.05rem var(--serif) }
small { color: var(--muted-foreground); font-size: 0.76rem }

dl { display: grid; align-items: baseline; grid-template-columns: auto 1fr; gap: 0.3rem 1rem; margin: 0 }
dt { color: var(--text); font-weight: 600 }
dd { margin: 0 }

@media (max-width: 36rem) {
  .samples li { grid-template-columns: minmax(0, 1fr) }
}
