// What the reader passed over or had doubts about.
import ../desk
import ../reading/remark { advice }
import ../showing/explanation { excerpt }

pub view Remarks() {
  if desk.reading.remarks.is_empty() { return }
  <section class="remarks" aria-labelledby="remarks-title">
    <h2 id="remarks-title">"Worth a second look"</h2>
    <ul>
      for at, remark in desk.reading.remarks key at {
        <li>
          <strong>"“{excerpt(desk.reading, [remark.words])}”"</strong>" {advice(remark.concern)}"
        </li>
      }
    </ul>
  </section>
}
