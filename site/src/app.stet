import ./views/editor { Editor, HouseStyle }

view Page() {
  <div class="desk">
    <header class="masthead">
      <h1>"Provenance Paragraph Reader"</h1>
    </header>
    <main>
      <section class="source" aria-label="The paragraph">
        <Editor/>
        <HouseStyle/>
      </section>
    </main>
  </div>
}
