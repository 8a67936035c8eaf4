import widgets/toasts
import ./period
import ./views/brush { PeriodSlider }
import ./views/chart { Chart, ChartKey }
import ./views/editor { Editor, HouseStyle }
import ./views/findings { Findings }
import ./views/period_bar { PeriodBar }
import ./views/readout { Readout }
import ./views/remarks { Remarks }
import ./views/year_table { YearTable }

view Page() {
  <div class="desk" on.keydown.escape={period.cancel_drag()}>
    <header class="masthead">
      <h1>"Provenance Paragraph Reader"</h1>
    </header>
    <main>
      <section class="source" aria-label="The paragraph">
        <Editor/>
        <HouseStyle/>
        <Remarks/>
      </section>
      <div class="results">
        <section class="sheet" aria-labelledby="timeline-title">
          <header><h2 id="timeline-title">"Timeline"</h2><PeriodBar/></header>
          <Chart/>
          <PeriodSlider/>
          <ChartKey/>
          <Readout/>
        </section>
        <Findings/>
        <YearTable/>
      </div>
    </main>
    <toasts.ToastList/>
  </div>
}
