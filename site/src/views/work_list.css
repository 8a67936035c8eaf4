.works { margin-top: 0.5rem }
h2 { margin: 0 0 0.3rem; color: var(--muted-foreground); font-size: 0.85rem; font-weight: 600 }
ul { margin: 0; padding: 0; outline: 0; list-style: none }
li { display: flex; align-items: center; gap: 0.25rem; margin: 0 }

.open {
  display: grid;
  flex: 1;
  grid-template-columns: minmax(0, 1fr) auto;
  align-items: baseline;
  gap: 0.25rem 0.75rem;
  min-width: 0;
  padding: 0.4rem 0.65rem 0.55rem;
  border: 1px solid transparent;
  border-radius: var(--radius);
  text-align: start;
}

.open:hover, .open[aria-current="true"] { border-color: var(--rule); background: var(--paper) }
.name { overflow: hidden; font: 1rem var(--serif); text-overflow: ellipsis; white-space: nowrap }
.count { color: var(--muted-foreground); font-size: 0.78rem }
.strip { display: flex; grid-column: 1 / -1; height: 4px; overflow: hidden; border-radius: 2px }
.strip span { background: var(--tone) }
.icon { color: var(--muted-foreground) }
