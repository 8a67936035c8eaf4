// The paragraph, which is edited in place and colored as it's read.
import ../desk
import ../showing/markup { pieces_of }
import ../spotlight
import ../works

pub view Title() {
  <input
    class="title"
    aria-label="Title"
    placeholder="Untitled work"
    key={works.current.id}
    value={works.current.title}
    on.input={works.set_title(value)}
  />
}

pub view Editor() {
  live pieces = pieces_of(desk.reading, spotlight.finding?.words else [])

  // The field's own text is transparent, and the colored copy shows through from behind it.
  <div class="editor">
    <div class="inked" aria-hidden="true">
      for at, piece in @pieces key at {
        <span class="ink-{piece.ink.name}" class.lit={piece.is_lit}>{piece.text}</span>
      }
      " "
    </div>
    <textarea
      id="paragraph"
      key={works.current.id}
      aria-label="Provenance"
      placeholder="Paste the paragraph that lists the work’s past owners."
      spellcheck="false"
      value={works.current.paragraph}
      on.input={works.set_paragraph(value)}
    ></textarea>
  </div>
}

pub view HouseStyle() {
  <ul class="house-style" aria-label="House style">
    <li><span class="sample ink-direct">";"</span>"direct transfer"</li>
    <li><span class="sample ink-gap">"."</span>"possible gap"</li>
    <li><span class="sample ink-dealer">"( )"</span>"dealer"</li>
    <li><span class="sample ink-custody">"lent to"</span>"custody"</li>
    <li><span class="sample ink-aside">"[ ]"</span>"set aside"</li>
  </ul>
}
