// The years of the period that still need documents, and what to look for in each.
import ../desk
import ../period
import ../rules/review { Passage, count_of, passages }
import ../rules/verdict { Verdict }
import ../showing/explanation { excerpt, headline, list_runs, summary_of, task_of }
import ../spotlight
import ./export { ExportButtons }

// A longer period would be a wall of tiles, and the timeline's strip shows it better.
const most_tiles = 60

pub view Findings() {
  live open = passages(desk.reviewed).filter(passage => passage.finding.verdict != :documented)

  <section class="sheet" aria-labelledby="findings-title">
    <header>
      <div role="status">
        <h2 id="findings-title">
          {headline(period.years, desk.open_runs, desk.reading.remarks.size)}
        </h2>
        if not desk.open_runs.is_empty() { <p class="open-years">{list_runs(desk.open_runs)}</p> }
      </div>
      <ExportButtons/>
    </header>
    if desk.reviewed.size <= most_tiles { <Tiles/> }
    <Tally/>
    if not @open.is_empty() {
      <ol class="leads" aria-label="Years that need documents">
        for at, passage in @open key at { <Lead passage={passage}/> }
      </ol>
    }
  </section>
}

view Tiles() {
  <div class="tiles" on.pointerleave={if not event.touch { spotlight.clear() }}>
    for row in desk.reviewed {
      <button
        class="tile {row.finding.verdict.name}"
        class.pointed={spotlight.year == row.year}
        aria-label="{row.year}, {row.finding.verdict.name}"
        on.pointerenter={spotlight.point_at(row.year)}
        on.focus={spotlight.point_at(row.year)}
        on.click={spotlight.point_at(row.year)}
        on.blur={spotlight.clear()}
      >
        "{row.year}"
      </button>
    }
  </div>
}

view Tally() {
  <ul class="tally" aria-label="Years by class">
    for verdict in Verdict.all {
      <li class={verdict.name}>"{count_of(desk.reviewed, verdict)} {verdict.name}"</li>
    }
  </ul>
}

view Lead(passage: Passage) {
  finding = passage.finding

  <li
    class={finding.verdict.name}
    on.pointerenter={spotlight.point_at(passage.years.first)}
    on.pointerleave={spotlight.clear()}
  >
    <p class="when">
      <strong>{passage.years.label()}</strong><small>{finding.verdict.label}</small>
    </p>
    <div>
      <h3>{summary_of(desk.reading, finding)}</h3>
      <p class="task">{task_of(desk.reading, finding)}</p>
      <blockquote>{excerpt(desk.reading, finding.words)}</blockquote>
    </div>
  </li>
}
