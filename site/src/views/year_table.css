.class {
  padding: 0.1rem 0.55rem;
  border-radius: 1rem;
  background: var(--soft);
  color: var(--text);
  font-size: 0.8rem;
  font-weight: 600;
  white-space: nowrap;
}

.summary, .words { white-space: normal; overflow-wrap: anywhere }
.words { color: var(--muted-foreground); font: italic 0.95rem / 1.35 var(--serif) }

section :global(tr) { --row-background: var(--paper) }
section :global(tbody tr:hover) { --row-background: var(--desk) }

/* On a phone each row is a card, whose parts are too long to sit side by side. */
@media screen and (max-width: 40rem) {
  section :global(tbody tr) { display: grid; grid-template-columns: minmax(0, 1fr); gap: 0.1rem }
  section :global(td)::before { display: none }
}
