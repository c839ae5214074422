// Stands in for the versions while the guarantees and the topics' turns can't all be kept.
import ../clash_words { clash_detail, clash_title, clashes_heading }
import ../desk

pub view Clashes() {
  if desk.clashes.is_empty() { return }
  <div class="clashes" role="status"><ClashList/></div>
}

pub view ClashList() {
  <h2>{clashes_heading(desk.is_only_turns)}</h2>
  <ul>
    for clash in desk.clashes key clash.branch.id {
      <li>
        <h3>
          if clash.is_of_the_paper() {
            {clash_title(clash)}
          } else {
            <button class="link" on.click={desk.select(clash.branch.id)}>
              {clash_title(clash)}
            </button>
          }
        </h3>
        <p>{clash_detail(clash)}</p>
      </li>
    }
  </ul>
}
