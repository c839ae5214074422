// Says again why there are no counts, in the side column, since the top of the page may be out of
// sight. A screen reader is told by the copy that's there.
import ../desk
import ./clashes { ClashList }

pub view NoCounts() {
  if not desk.is_blocked { return }
  <section class="no-counts" aria-label="Why there are no counts" tabindex="0">
    if desk.shortfall is some(shortfall) {
      <div>
        <h2>{shortfall.heading}</h2>
        <p>{shortfall.detail}</p>
      </div>
    }
    if not desk.clashes.is_empty() { <div><ClashList/></div> }
  </section>
}
