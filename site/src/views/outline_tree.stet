// The outline, with each branch's weight, its ideal and its count in every version.
import icons { Icon }
import extra/tree_view
import extra/tree_view/movable
import extra/viewers/trees
import ../desk
import ../reshaping
import ../rules/editing { can_hold_parts }
import ../rules/lines { Line }
import ../rules/outline { Branch, Id }
import ../rules/paper { version_name }
import ../words { column_figure, guarantee_text, hundredths_text }
import ./hues { hue_class }

pub view OutlineTree() {
  live content = trees.from_items(desk.exam.outline.parts.map(subject_item))
  live selected: Text? = if desk.reveals_selected {
    desk.selected.map(line => "{line.id}")
  } else {
    none
  }

  live tree = tree_view.tree(
    @content,
    selected: @selected,
    selects_branches: true,
    on.select: desk.select(id_from(value)),
  )

  if desk.topics.is_empty() {
    <Beginning/>
    return
  }

  <div class="outline" class.three-digits={desk.exam.paper.length >= 100}>
    <div class="figures heading" aria-hidden="true">
      <span class="name">"Subject or topic"</span>
      <span class="weight">"Weight"</span>
      <span class="ideal">"Ideal"</span>
      <span class="counts">
        for version in 0..desk.whole.versions().size { <span>{version_name(version)}</span> }
      </span>
    </div>
    <movable.Movable tree={@tree} label="Outline" class="branches" on.move={move(value)}>
      view text(row) {
        if desk.line_for(id_from(row.id)) is some(line) { <Figures line={line}/> }
      }
    </movable.Movable>
    <div class="figures total">
      <span class="name">"Whole paper"</span>
      <span class="ideal">"{desk.exam.paper.length}"</span>
      <Counts line={desk.whole}/>
    </div>
    <footer>
      <AddSubject/>
      <small class="muted">
        "Select a row to edit it, or drag it to move it. A topic's weight is its share of its subject."
      </small>
    </footer>
  </div>
}

view Beginning() {
  <div class="empty">
    <h2>"Begin with a subject"</h2>
    <p>"Give it a weight, put topics inside it, and say how many questions each one has."</p>
    <AddSubject/>
  </div>
}

view AddSubject() {
  <button on.click={reshaping.add_part(desk.whole.id)}>
    <Icon name={icons.plus}/>"Add a subject"
  </button>
}

// A subject that's still empty takes rows that are dropped on it.
fn subject_item(subject: Branch) -> trees.Item {
  trees.Item { ..item_for(subject), is_branch: can_hold_parts(subject) }
}

fn item_for(branch: Branch) -> trees.Item {
  trees.Item {
    id: "{branch.id}",
    label: branch.name,
    children: branch.parts.map(item_for),
    starts_open: true,
  }
}

fn id_from(text: Str?) -> Id? { Id.of(try (try text).to_int()) }

fn move(to: movable.Move) {
  id = id_from(to.id) else return
  parent = id_from(to.parent) else desk.whole.id
  reshaping.move(id, parent, id_from(to.before))
}

view Figures(line: Line) {
  <span
    class="figures {hue_class(line.subject)}"
    data-branch={line.branch.name}
    class.group={line.is_subject() or not line.is_topic()}
  >
    <span class="name">
      <span class="words">{line.branch.name}</span>
      if line.is_thin() {
        <span class="badge warning">"Thin score"</span>
      } else if line.branch.is_reported {
        <span class="badge scored">"Scored"</span>
      }
      if line.is_off_share() { <span class="badge danger">"Off share"</span> }
      if guarantee_text(line.branch.guarantee) is some(text) {
        <span class="guarantee">{text}</span>
      }
    </span>
    <span class="weight">
      <span class="sr-only">"weight "</span>"{hundredths_text(line.branch.weight.units)}%"
    </span>
    <span class="ideal"><span class="sr-only">"ideal "</span>{column_figure(line.ideal())}</span>
    <Counts line={line}/>
  </span>
}

view Counts(line: Line) {
  <span class="counts">
    for version, count in line.counts() key version {
      <span class.zero={count == 0}>
        <span class="sr-only">" {version_name(version)}: "</span><data>"{count}"</data>
      </span>
    }
  </span>
}
