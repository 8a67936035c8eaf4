// The collection, with how each work stands in the period of concern.
import icons { Icon }
import ../collection { Work }
import ../period
import ../reading/paragraph { read_paragraph }
import ../rules/review { years_needing_documents }
import ../showing/explanation { status }
import ../showing/rows { verdict_runs }
import ../today
import ../works

pub view WorkList() {
  if works.all.is_empty() { return }
  <nav class="works" aria-labelledby="works-title">
    <h2 id="works-title">"Your collection in {period.years.label()}"</h2>
    <ul tabindex="-1">
      for work in works.all { <WorkRow work={work}/> }
    </ul>
  </nav>
}

view WorkRow(work: Work) {
  live reading = read_paragraph(work.paragraph, today.year)
  live open_runs = years_needing_documents(@reading.timeline, period.years)

  <li>
    <button
      class="plain open"
      aria-label="Open {work.name()}"
      aria-current={work.id == works.current.id}
      on.click={works.open(work.id)}
    >
      <span class="name">{work.name()}</span>
      <span class="count">{status(@open_runs, @reading.remarks.size)}</span>
      <span class="strip">
        for at, run in verdict_runs(@reading.timeline, period.years) key at {
          <span class={run.verdict.name} style.flex-grow="{run.years.count()}"></span>
        }
      </span>
    </button>
    <button
      class="ghost icon small"
      aria-label="Delete {work.name()}"
      on.click={works.delete(work.id)}
    >
      <Icon name={icons.trash}/>
    </button>
  </li>
}
