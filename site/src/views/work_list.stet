// The collection, with how each work stands in the period of concern.
import icons { Icon }
import ../collection { Work }
import ../period
import ../reading/paragraph { read_paragraph }
import ../rules/review { years_needing_documents }
import ../showing/rows { verdict_runs }
import ../today
import ../works

pub view WorkList() {
  if works.all.is_empty() { return }
  <nav class="works" aria-labelledby="works-title">
    <h2 id="works-title">"Your collection in {period.years.label()}"</h2>
    <ul tabindex="-1">
      for work in works.all { <WorkRow work={work}/> }
    </ul>
  </nav>
}

view WorkRow(work: Work) {
  live timeline = read_paragraph(work.paragraph, today.year).timeline
  live open_count = years_needing_documents(@timeline, period.years).sum(run => run.count())

  <li>
    <button
      class="plain open"
      aria-label="Open {work.name()}"
      aria-current={work.id == works.current.id}
      on.click={works.open(work.id)}
    >
      <span class="name">{work.name()}</span>
      <span class="count">
        if @open_count == 0 {
          "documented"
        } else {
          "{@open_count.with_noun("year", "years")} open"
        }
      </span>
      <span class="strip">
        for at, run in verdict_runs(@timeline, period.years) key at {
          <span class={run.verdict.name} style.flex-grow="{run.years.count()}"></span>
        }
      </span>
    </button>
    <button
      class="ghost icon small"
      aria-label="Delete {work.name()}"
      on.click={works.delete(work.id)}
    >
      <Icon name={icons.trash}/>
    </button>
  </li>
}
