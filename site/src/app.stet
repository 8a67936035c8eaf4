import ./views/chart { Chart, ChartKey }
import ./views/editor { Editor, HouseStyle }
import ./views/findings { Findings }

view Page() {
  <div class="desk">
    <header class="masthead">
      <h1>"Provenance Paragraph Reader"</h1>
    </header>
    <main>
      <section class="source" aria-label="The paragraph">
        <Editor/>
        <HouseStyle/>
      </section>
      <div class="results">
        <section class="sheet" aria-labelledby="timeline-title">
          <header><h2 id="timeline-title">"Timeline"</h2></header>
          <Chart/>
          <ChartKey/>
        </section>
        <Findings/>
      </div>
    </main>
  </div>
}
