// Says why there are no counts, at the top of the page and again in the side column.
import ../desk
import ../obstacle_words { heading_of, shortage_detail }
import ../rules/obstacles { Obstacle }
import ./clashes { ClashList }
import ./shortage { Remedies }

// Stands in for the versions. The key lets a link in the clashes keep the focus as a shortage comes
// or goes.
pub view NoCounts() {
  for obstacle in desk.obstacles key obstacle is :shortage(_) {
    <div class={if obstacle is :shortage(_) { "shortage" } else { "clashes" }} role="status">
      <Explanation obstacle={obstacle}/>
      if obstacle is :shortage(shortage) { <Remedies shortage={shortage}/> }
    </div>
  }
}

// The top of the page may be out of sight. A screen reader is told by the copy that's there.
pub view NoCountsAgain() {
  if desk.obstacles.is_empty() { return }
  <section class="no-counts" aria-label="Why there are no counts" tabindex="0">
    for obstacle in desk.obstacles key obstacle is :shortage(_) {
      <div><Explanation obstacle={obstacle}/></div>
    }
  </section>
}

view Explanation(obstacle: Obstacle) {
  <h2>{heading_of(obstacle)}</h2>
  match obstacle {
    :shortage(shortage) => <p>{shortage_detail(shortage)}</p>
    :clashing_guarantees(clashes) | :clashing_turns(clashes) => <ClashList clashes={clashes}/>
  }
}
