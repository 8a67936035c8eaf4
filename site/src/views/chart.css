.chart { position: relative; user-select: none }

/* These are drawn over the brush, which still has to get the pointer. */
.ticks, .strip, .owners { pointer-events: none }

.ticks { position: relative; height: 1.55rem }

.ticks span {
  position: absolute;
  translate: -50%;
  color: var(--muted-foreground);
  font-size: 0.75rem;
  font-variant-numeric: tabular-nums;
}

.track { position: relative; height: 0.85rem }
.track > div { position: absolute; inset-block: 0; box-sizing: border-box; min-width: 2px }

.strip { height: 1.3rem; overflow: hidden; border-radius: 3px }
.verdict { background: var(--tone) }

.owners { margin: 0.2rem 0 0; padding: 0 0 0.5rem; list-style: none }
.owners li { position: relative; margin: 0; padding-top: 0.4rem }

.caption { position: relative; display: flex }

.caption p {
  flex: none;
  max-width: 100%;
  display: flex;
  flex-wrap: wrap;
  align-items: baseline;
  gap: 0 0.5rem;
  margin: 0 0 0.1rem;
  line-height: 1.35;
  text-shadow: 0 0 2px var(--paper), 0 0 3px var(--paper), 0 0 4px var(--paper);
}

.owners strong { font: 600 0.98rem / 1.35 var(--serif); overflow-wrap: anywhere }
.owners small { color: var(--muted-foreground); font-size: 0.78rem }
.dealer strong { color: var(--dealer) }

.tag {
  padding: 0 0.4rem;
  border: 1px solid;
  border-radius: 1rem;
  color: var(--uncertain-text);
  font-size: 0.68rem;
}

.dealer-tag { color: var(--dealer) }

.owners .custody { padding-top: 0.15rem }
.holder { color: var(--custody); font: italic 0.92rem / 1.35 var(--serif); overflow-wrap: anywhere }
.holder::before { content: "↳ " / "held by " }
.custody-tag { color: var(--custody) }

.gap-row em { color: var(--uncertain-text); font: italic 0.92rem / 1.35 var(--serif) }

.folded { color: var(--muted-foreground); font: italic 0.92rem / 1.35 var(--serif) }
.folded.later { text-align: right }

.handover { background: color-mix(in srgb, var(--documented) 14%, transparent) }
.owner > .handover { position: absolute; inset-block: 0 0.85rem; min-width: 2px }

.bar { border-radius: 3px }
.bar.runs-off-left { border-left: 0; border-radius: 0 3px 3px 0 }
.bar.runs-off-right { border-right: 0; border-top-right-radius: 0; border-bottom-right-radius: 0 }
.certain { background: var(--documented) }
.unnamed { background: light-dark(#a39a88, #857d6e) }

.possible {
  border: 1px solid color-mix(in srgb, var(--documented) 55%, transparent);
  background:
    repeating-linear-gradient(
      135deg,
      color-mix(in srgb, var(--documented) 45%, transparent) 0 1.5px,
      transparent 1.5px 5px
    ),
    var(--paper);
}

.gap { border: 1.5px dashed var(--uncertain-text); background: var(--uncertain-soft) }
.disputed { background: var(--contradictory); box-shadow: 0 0 0 2px var(--contradictory-soft) }

/* A custody is a line, where an ownership is a band. */
.track.thin { height: 4px }
.held { background: var(--custody) }
.maybe-held { background: repeating-linear-gradient(90deg, var(--custody) 0 2px, transparent 2px 5px) }

.keys { display: grid; gap: 0.2rem }
.key-title { width: 3.6rem; font-weight: 600 }

.key {
  display: flex;
  flex-wrap: wrap;
  gap: 0.2rem 0.8rem;
  margin: 0;
  padding: 0;
  list-style: none;
  color: var(--muted-foreground);
  font-size: 0.78rem;
}

.key li { display: flex; align-items: center; gap: 0.35rem; margin: 0 }
.swatch { box-sizing: border-box; width: 1.3rem; height: 0.7rem; border-radius: 3px }
.swatch.held, .swatch.maybe-held { height: 4px; border-radius: 0 }
