.title {
  width: 100%;
  padding: 0.2rem 0.1rem;
  border: 0;
  border-bottom: 1px dashed var(--input);
  border-radius: 0;
  box-shadow: none;
  background: none;
  font: italic 1.3rem var(--serif);
  text-overflow: ellipsis;
}

.title:focus { border-bottom: 1px solid var(--ring); outline: 0; box-shadow: 0 1px var(--ring) }

.editor {
  display: grid;
  border: 1px solid var(--input);
  border-radius: var(--radius);
  background: var(--paper);
}

.editor:focus-within { outline: 2px solid var(--ring); outline-offset: -1px }

/* The field and its colored copy have to break their lines at just the same places. */
.inked, textarea {
  grid-area: 1 / 1;
  box-sizing: border-box;
  min-width: 0;
  min-height: 11rem;
  margin: 0;
  padding: 1rem 1.15rem;
  border: 0;
  font: 1.09rem / 1.8 var(--serif);
  font-kerning: none;
  font-variant-ligatures: none;
  letter-spacing: normal;
  white-space: pre-wrap;
  overflow-wrap: anywhere;
}

.inked { color: var(--muted-foreground) }

textarea {
  width: 100%;
  height: 100%;
  max-height: none;
  field-sizing: fixed;
  overflow: hidden;
  resize: none;
  outline: 0;
  box-shadow: none;
  background: transparent;
  color: transparent;
  caret-color: var(--foreground);
}

textarea::selection { background: color-mix(in srgb, var(--primary) 25%, transparent) }

.inked span { border-radius: 3px; text-underline-offset: 0.28em }

/* A shadow thickens the letters without making them wider, as bold type would. */
.ink-owner, .ink-dealer, .ink-holder, .ink-direct, .ink-gap { text-shadow: 0.02em 0 currentColor }
.ink-owner { color: var(--foreground) }
.ink-dealer { color: var(--dealer) }
.ink-holder, .ink-custody { color: var(--custody) }
.ink-date, .ink-hedged { color: var(--foreground); text-decoration: underline 2px var(--documented) }
.ink-hedged { text-decoration: underline dotted 2px var(--uncertain) }
.ink-unread { color: var(--contradictory-text); text-decoration: underline wavy 1px }
.ink-aside { color: color-mix(in srgb, var(--muted-foreground) 75%, transparent) }
.ink-direct { --mark: var(--documented-soft); color: var(--documented-text) }
.ink-gap { --mark: var(--uncertain); color: #2b1d00 }
.ink-direct, .ink-gap { background: var(--mark); box-shadow: 1px 0 0 1px var(--mark) }

.lit:not(.ink-gap) { background: var(--highlight); box-shadow: 0 2px var(--highlight), 0 -2px var(--highlight) }

.house-style {
  display: flex;
  flex-wrap: wrap;
  gap: 0.3rem 0.9rem;
  margin: 0;
  padding: 0;
  list-style: none;
  color: var(--muted-foreground);
  font-size: 0.8rem;
}

.sample { margin-right: 0.4em; padding: 0 0.15em; border-radius: 3px; font: 1rem var(--serif) }
