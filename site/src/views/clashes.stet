// Names each clash, with a link to its branch.
import ../clash_words { clash_detail, clash_title }
import ../desk
import ../rules/clashes { Clash }

pub view ClashList(clashes: [Clash]) {
  <ul>
    for clash in clashes key clash.branch.id {
      <li>
        <h3>
          if clash.is_of_the_paper() {
            {clash_title(clash)}
          } else {
            <button class="link" on.click={desk.select(clash.branch.id)}>
              {clash_title(clash)}
            </button>
          }
        </h3>
        <p>{clash_detail(clash)}</p>
      </li>
    }
  </ul>
}
