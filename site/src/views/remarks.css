.remarks { padding: 0.7rem 1rem; border-radius: var(--radius); background: var(--uncertain-soft) }
h2 { margin: 0; color: var(--uncertain-text); font-size: 0.85rem; font-weight: 600 }
ul { margin: 0; padding: 0; list-style: none }
li { margin: 0.35rem 0 0; font-size: 0.85rem; line-height: 1.4; overflow-wrap: anywhere }
strong { font: 600 0.98rem var(--serif) }
