// Shows how dates are read. Each sample goes through the real reader, so this can't drift from it.
import icons { Icon }
import widgets/dialog
import ../reading/dates/dates { circa_margin }
import ../reading/paragraph { read_paragraph }
import ../rules/years { Years }
import ../showing/axis { Axis }
import ../showing/rows { owner_rows }
import ../today
import ./chart { Bars, CustodyBars }

const samples: List<Text> = [
  "1931–50",
  "by 1931",
  "by 1931, until at least 1950",
  "c. 1931, sold by 1950",
  "before 1931, until the late 1940s",
  "after 1931, until 1950",
  "exhibited 1938",
  "by 1931, probably until 1950",
]

const custody_samples: List<Text> = [
  "on loan to a museum, 1935–40",
  "stored with Schenker, 1939",
  "possibly lent to Weiss, 1936–39",
  "his sale, Graupe, 1936, bought in",
  "1925; lent to Weiss, 1935; returned to the owner, 1940",
]

const sample_axis = Axis { years: Years { first: 1920, last: 1960 }, step: 10 }

pub view GuideButton() {
  var is_open = false

  <button class="ghost" on.click={@is_open = true}>
    <Icon name={icons.book_open}/>"How it reads"
  </button>
  if @is_open {
    <dialog.Dialog class="guide-dialog" aria-labelledby="guide-title" on.close={@is_open = false}>
      <header>
        <h2 id="guide-title">"How it reads a paragraph"</h2>
        <button class="ghost icon" aria-label="Close" on.click={@is_open = false}>
          <Icon name={icons.x}/>
        </button>
      </header>
      <Guide/>
    </dialog.Dialog>
  }
}

pub view Guide() {
  <div class="guide">
    <p>
      "A semicolon makes one owner’s last year the next one’s first. A period gives only the order. "
      "“Circa” allows {circa_margin} years either way, and a date or an owner that’s hedged with "
      "“possibly”, “probably” or “?” narrows nothing."
    </p>
    <ul class="samples" aria-label="Sample dates">
      for sample in samples { <Sample phrase={sample}/> }
    </ul>
    <p>
      "Holding a work isn’t owning it. A loan, a deposit, a consignment or an unsold lot is a "
      "custody, whose dates say only that its owner had the work then. If it comes first, or after a "
      "possible gap or a loss, that owner is unnamed. If a semicolon leads from it back to its "
      "owner, the same ownership goes on."
    </p>
    <ul class="samples" aria-label="Sample custodies">
      for sample in custody_samples { <Sample phrase={sample}/> }
    </ul>
    <dl>
      <dt class="documented">"Documented"</dt>
      <dd>"The words put the work with a named owner at some time in that year."</dd>
      <dt class="uncertain">"Uncertain"</dt>
      <dd>"They don’t say who had it, or a short gap could be hiding in that year."</dd>
      <dt class="contradictory">"Contradictory"</dt>
      <dd>"The year lies between two dates that can’t both be true."</dd>
    </dl>
  </div>
}

view Sample(phrase: Str) {
  row = owner_rows(read_paragraph("Roth, {phrase}", today.year), today.year).first() else return

  <li>
    <strong>{phrase}</strong>
    <div>
      <Bars axis={sample_axis} bars={row.bars}/>
      for at, custody in row.custodies key at { <CustodyBars axis={sample_axis} row={custody}/> }
      <small>{row.dates}</small>
    </div>
  </li>
}
