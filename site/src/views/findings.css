.open-years { margin: 0.1rem 0 0; color: var(--muted-foreground); font-variant-numeric: tabular-nums }

.tiles { display: grid; grid-template-columns: repeat(auto-fill, minmax(3.1rem, 1fr)); gap: 4px }

/* The edge differs in style as well as in color, for those who can't tell the colors apart. */
.tile {
  height: auto;
  min-height: 0;
  box-shadow: none;
  padding: 0.4rem 0 0.3rem;
  border: 0;
  border-bottom: 4px solid var(--tone);
  border-radius: 4px 4px 0 0;
  background: var(--soft);
  color: var(--text);
  font-size: 0.85rem;
  font-weight: 600;
  text-align: center;
}

.tile.pointed { outline: 2px solid var(--foreground) }
.tile.uncertain { border-bottom-style: dotted }
.tile.contradictory { border-bottom-style: double }

.tally, .leads { margin: 0; padding: 0; list-style: none }
.tally { display: flex; flex-wrap: wrap; gap: 0.25rem 1.1rem; font-size: 0.85rem }
.tally li { margin: 0; color: var(--text) }

.tally li::before {
  content: "";
  display: inline-block;
  width: 0.6rem;
  height: 0.6rem;
  margin-right: 0.4rem;
  border-radius: 50%;
  background: var(--tone);
}

.leads li {
  display: grid;
  grid-template-columns: 7.5rem minmax(0, 1fr);
  gap: 0.25rem 1rem;
  margin: 0;
  padding: 0.85rem 0;
  border-top: 1px solid var(--rule);
}

.leads li:last-child { padding-bottom: 0 }
.when { display: grid; align-content: start; margin: 0; color: var(--text) }
.when strong { font: 600 1.2rem / 1.25 var(--serif) }
.when small { color: inherit }
h3 { margin: 0; font-size: 0.98rem; font-weight: 600; overflow-wrap: anywhere }
.task { margin: 0.15rem 0 0.45rem; font-size: 0.9rem; overflow-wrap: anywhere }

blockquote {
  margin: 0;
  padding: 0 0 0 0.7rem;
  border-left: 3px solid var(--tone);
  color: var(--muted-foreground);
  font: italic 1rem / 1.45 var(--serif);
  overflow-wrap: anywhere;
}

@media (max-width: 36rem) {
  .leads li { grid-template-columns: minmax(0, 1fr) }
  .when { display: flex; align-items: baseline; gap: 0.6rem }
}
