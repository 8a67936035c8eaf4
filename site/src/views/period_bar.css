.period-bar { display: flex; flex-wrap: wrap; align-items: center; gap: 0.3rem }
.title { margin-right: 0.25rem; color: var(--muted-foreground); font-size: 0.85rem }

input {
  width: 3.9rem;
  min-height: 0;
  padding: 0.25rem;
  font-variant-numeric: tabular-nums;
  text-align: center;
}

@media (max-width: 36rem) {
  .title { flex-basis: 100% }
  input { width: 3.3rem }
  button { padding-inline: 0.3rem }
  button :global(svg) { display: none }
}
