// The timeline: each owner's certain and possible years, under a strip of verdicts.
import ../desk
import ../rules/verdict { Verdict }
import ../rules/years { Years, all_time }
import ../showing/axis { Axis }
import ../showing/rows { Bar, CustodyRow, Fill, Gap, OwnerRow, chart_rows, verdict_runs }
import ../today
import ./brush { Brush }

pub view Chart() {
  live rows =
    chart_rows(desk.reading, today.year, if desk.is_zoomed { desk.axis.years } else { all_time })

  <div class="chart">
    <Brush/>
    <div class="ticks" aria-hidden="true">
      for year in desk.axis.ticks() {
        <span style.left="{desk.axis.middle_of(year)}%">"{year}"</span>
      }
    </div>
    <div class="track strip">
      for at, run in verdict_runs(desk.reading.timeline, desk.axis.years) key at {
        <Stretch
          axis={desk.axis}
          years={run.years}
          label={run.verdict.label}
          class="verdict {run.verdict.name}"
        />
      }
    </div>
    <ol class="owners" aria-label="Owners">
      for at, row in @rows key at {
        match row {
          :owner(owner) => {
            <Owner row={owner}/>
            for position, custody in owner.custodies key position {
              <Custody row={custody} owner={owner}/>
            }
          }
          :gap(gap) => <PossibleGap gap={gap}/>
          :earlier(count) => <li class="folded">
            {count.with_noun("earlier owner", "earlier owners")}
          </li>
          :later(count) => <li class="folded later">
            {count.with_noun("later owner", "later owners")}
          </li>
        }
      }
    </ol>
  </div>
}

view Owner(row: OwnerRow) {
  <li class="owner" class.dealer={row.is_dealer}>
    if row.handover is some(years) {
      <Stretch axis={desk.axis} years={years} label="Direct transfer" class="handover"/>
    }
    <Caption years={row.bars.first()?.years}>
      <strong>{row.name}</strong>
      if row.is_dealer { <span class="tag dealer-tag">"dealer"</span> }
      if row.standing != :named { <span class="tag">{row.standing.name}</span> }
      <small>{row.dates}</small>
    </Caption>
    <Bars axis={desk.axis} bars={row.bars}/>
  </li>
}

pub view Bars(axis: Axis, bars: [Bar]) {
  <div class="track">
    for at, bar in bars key at {
      <Stretch axis={axis} years={bar.years} label={bar.fill.label} class="bar {bar.fill.name}"/>
    }
  </div>
}

// With no bar of its own, its caption starts where its owner's does.
view Custody(row: CustodyRow, owner: OwnerRow) {
  <li class="custody">
    <Caption years={row.possible else row.sure else owner.bars.first()?.years}>
      <span class="holder">{row.holder}</span>
      <span class="tag custody-tag">{row.kind.name}</span>
      <small>{row.dates}</small>
    </Caption>
    <CustodyBars axis={desk.axis} row={row}/>
  </li>
}

pub view CustodyBars(axis: Axis, row: CustodyRow) {
  if row.possible is none and row.sure is none { return }
  <div class="track thin">
    if row.possible is some(years) {
      <Stretch axis={axis} years={years} label="Possible custody" class="maybe-held"/>
    }
    if row.sure is some(years) {
      <Stretch axis={axis} years={years} label="Custody" class="held"/>
    }
  </div>
}

view PossibleGap(gap: Gap) {
  <li class="gap-row">
    <Caption years={gap.years}><em>"Possible gap"</em></Caption>
    <div class="track">
      if gap.years is some(years) {
        <Stretch axis={desk.axis} years={years} label={Fill.gap.label} class="bar gap"/>
      }
    </div>
  </li>
}

// A caption starts where its bar does, or as near to that as leaves it room.
view Caption(years: Years?, children: view()) {
  indent = years.map(it => desk.axis.left_of(it.first)) else 0.0

  <div class="caption">
    <span style.width="{indent}%"></span>
    <p>children()</p>
  </div>
}

// A box that covers some years of the axis. An end that runs off the chart is left square.
view Stretch(axis: Axis, years: Years, label: Str, ...div) {
  extent = axis.extent(years) else return
  shown = axis.years.overlap(years) else return
  <div
    ...
    role="img"
    aria-label="{label} {shown.label()}"
    class.runs-off-left={years.first < shown.first}
    class.runs-off-right={years.last > shown.last}
    style.left="{extent.left}%"
    style.width="{extent.width}%"
  ></div>
}

pub view ChartKey() {
  <div class="keys">
    <ul class="key" aria-label="Key to the top strip">
      <li class="key-title">"Top strip"</li>
      for verdict in Verdict.all {
        <li><span class="swatch verdict {verdict.name}"></span>{verdict.label}</li>
      }
    </ul>
    <ul class="key" aria-label="Key to the owners">
      <li class="key-title">"Owners"</li>
      for fill in Fill.all {
        <li><span class="swatch bar {fill.name}"></span>{fill.label}</li>
      }
      <li><span class="swatch handover"></span>"Direct transfer"</li>
    </ul>
    <ul class="key" aria-label="Key to the holders">
      <li class="key-title">"Holders"</li>
      <li><span class="swatch held"></span>"Custody, not ownership"</li>
      <li><span class="swatch maybe-held"></span>"Possible custody"</li>
    </ul>
  </div>
}
