@import "stet/look";

@palette { color: #1f5f5b; gray: warm }

:root {
  --serif: "Iowan Old Style", "Palatino Linotype", Palatino, Georgia, "Liberation Serif", serif;
  --font-heading: var(--serif);
  --radius: 6px;

  --desk: light-dark(#f5f1e8, #171614);
  --paper: light-dark(#fffdf8, #211f1c);
  --rule: light-dark(#e2dbcb, #3a3630);
  --highlight: light-dark(#cfe4fb, #27486b);
  --period: light-dark(#27548f, #8ab6f0);
  --dealer: light-dark(#5b4a9e, #b9abf2);
  --custody: light-dark(#9a3f86, #e59ad3);

  --documented: light-dark(#25706a, #4fb0a6);
  --documented-soft: light-dark(#d6eae5, #1d3b38);
  --documented-text: light-dark(#17554f, #93d9d0);
  --uncertain: light-dark(#e8ab38, #dba43e);
  --uncertain-soft: light-dark(#fbecc8, #43351a);
  --uncertain-text: light-dark(#7a5000, #f0c877);
  --contradictory: light-dark(#bb3441, #e5646f);
  --contradictory-soft: light-dark(#f9dcdc, #4a2226);
  --contradictory-text: light-dark(#9d1f2c, #f7a3aa);
}

/* Each verdict's name is a class, which gives an element that verdict's colors. */
.documented { --tone: var(--documented); --soft: var(--documented-soft); --text: var(--documented-text) }
.uncertain { --tone: var(--uncertain); --soft: var(--uncertain-soft); --text: var(--uncertain-text) }

.contradictory {
  --tone: var(--contradictory);
  --soft: var(--contradictory-soft);
  --text: var(--contradictory-text);
}

html, body { background: var(--desk) }

.desk { max-width: 92rem; margin: 0 auto; padding: 0 1.75rem 3rem }

.masthead {
  display: flex;
  flex-wrap: wrap;
  align-items: center;
  gap: 0.5rem 1rem;
  padding: 1rem 0;
}

.masthead hgroup { display: flex; flex: 1 1 18rem; flex-wrap: wrap; align-items: baseline; gap: 0 1rem }
.masthead h1 { margin: 0; font-size: 1.45rem; font-weight: 600 }
.masthead p { margin: 0; color: var(--muted-foreground); font-size: 0.88rem }

.desk > main {
  display: grid;
  grid-template-columns: minmax(20rem, 26rem) minmax(0, 1fr);
  align-items: start;
  gap: 1.75rem;
  padding: 0;
}

.source { display: grid; grid-template-columns: minmax(0, 1fr); gap: 0.75rem }

/* The paragraph stays in view, so that its words can light up from anywhere on the page. */
@media screen and (min-width: 58.01rem) {
  .source {
    position: sticky;
    top: 1rem;
    max-height: calc(100dvh - 2rem);
    overflow-y: auto;
  }
}

.results { display: grid; grid-template-columns: minmax(0, 1fr); gap: 1.25rem }

.sheet {
  display: grid;
  grid-template-columns: minmax(0, 1fr);
  gap: 0.75rem;
  padding: 1rem 1.5rem 1.15rem;
  border: 1px solid var(--rule);
  border-radius: var(--radius);
  background: var(--paper);
}

.sheet > header {
  display: flex;
  flex-wrap: wrap;
  align-items: center;
  justify-content: space-between;
  gap: 0.5rem 1rem;
}

.sheet > h2 + p { margin: 0; font-size: 0.9rem }
.tools { --gap: 0.15rem }
.sheet h2 { margin: 0; font: 600 1.3rem / 1.3 var(--serif) }

@media (max-width: 58rem) {
  .desk { padding-inline: 0.85rem }
  .desk > main { grid-template-columns: minmax(0, 1fr); gap: 0.75rem }
  .sheet { padding-inline: 1.1rem }

  /* The collection goes last, so that the timeline comes straight after its paragraph. */
  .source { display: contents }
  .source > nav { order: 1 }
}

@media print {
  html, body { background: none }
  .source { display: grid }
  .desk { padding: 0 1rem; print-color-adjust: exact }
  .desk > main, .results { display: block }
  .sheet { margin-top: 1.25rem; padding: 0; border: 0; background: none }
  .sheet:first-child { break-inside: avoid }

  /* A printout is about one work, so it leaves out the controls and the rest of the collection. */
  .masthead button, .masthead p, .source nav, .source textarea,
  .tools, .period-bar button, .slider, .readout { display: none !important }
}
