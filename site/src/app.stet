import icons { Icon }
import widgets/toasts
import ./desk
import ./period
import ./views/brush { PeriodSlider }
import ./views/chart { Chart, ChartKey }
import ./views/editor { Editor, HouseStyle, Title }
import ./views/findings { Findings }
import ./views/guide { Guide, GuideButton }
import ./views/period_bar { PeriodBar }
import ./views/readout { Readout }
import ./views/remarks { Remarks }
import ./views/work_list { WorkList }
import ./views/year_table { YearTable }
import ./works

view Page() {
  <div class="desk" on.keydown.escape={period.cancel_drag()}>
    <header class="masthead">
      <hgroup>
        <h1>"Provenance Paragraph Reader"</h1>
        <p>"See which years a painting’s ownership history really accounts for."</p>
      </hgroup>
      <GuideButton/>
      <button class="primary" on.click={works.start_new()}>
        <Icon name={icons.plus}/>"New work"
      </button>
    </header>
    <main>
      <section class="source" aria-label="The paragraph">
        <Title/>
        <Editor/>
        <HouseStyle/>
        <Remarks/>
        <WorkList/>
      </section>
      <div class="results">
        if desk.reading.timeline.entries.is_empty() {
          <Invitation/>
        } else {
          <Timeline/>
          <Findings/>
          <YearTable/>
        }
      </div>
    </main>
    <toasts.ToastList/>
  </div>
}

view Timeline() {
  <section class="sheet" aria-labelledby="timeline-title">
    <header>
      <h2 id="timeline-title">"Timeline"</h2>
      <PeriodBar/>
    </header>
    <Chart/>
    <PeriodSlider/>
    <Readout/>
    <ChartKey/>
  </section>
}

view Invitation() {
  <section class="sheet">
    <h2>"Paste a provenance to begin"</h2>
    <p>
      "List the owners from first to last. The timeline is drawn as you type, and nothing leaves this browser."
    </p>
    <Guide/>
  </section>
}
