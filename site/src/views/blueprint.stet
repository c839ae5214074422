// The table to hand to those who assemble the papers: each branch's questions, by version and
// difficulty.
import fields
import icons { Icon }
import extra/data_table
import ../desk
import ../documents
import ../obstacle_words { awaited }
import ../rules/lines { Line }
import ../rules/mix { Mix }
import ../rules/outline { Id }
import ../rules/paper { version_name }
import ../words { guarantee_text }

data Entry { id: Id, name: Text }
Entry is fields.Fields

pub view Blueprint() {
  live entries = entries_in(desk.lines)
  live columns = columns_for(desk.whole.versions())
  live table = data_table.table(@entries, entry => "{entry.id}", @columns, is_paged: false)

  <div class="row">
    <p class="hint">"Each version's questions, and then how many are easy · medium · hard."</p>
    <button class="small end" disabled={@entries.is_empty()} on.click={documents.save_blueprint()}>
      <Icon name={icons.sheet}/>"Download CSV"
    </button>
  </div>
  <data_table.Table
    table={@table}
    label="Questions by version"
    empty="There's no blueprint until {awaited(desk.obstacles)}."
    cards={false}
    class="blueprint pin-first"
  >
    view cell(entry, field) {
      line = desk.line_for(entry.id) else return
      if field.to_int() is some(version) {
        if line.versions().get(version) is some(mix) { <Cell line={line} mix={mix}/> }
      } else {
        <span
          class="label"
          class.group={not line.is_topic()}
          style.padding-inline-start="{max(line.above.size - 1, 0)}rem"
        >
          <span>{entry.name}</span>
          if guarantee_text(line.branch.guarantee) is some(text) {
            " " <small class="guarantee">{text}</small>
          }
        </span>
      }
    }
  </data_table.Table>
}

// The whole paper goes last, as a total does.
fn entries_in(lines: [Line]) -> List<Entry> {
  if lines[0].verdict is none { return [] }
  branches = lines[1..].map(line => Entry { id: line.id, name: line.branch.name })
  branches + [Entry { id: lines[0].id, name: "Whole paper" }]
}

// A version's column has room for its widest cell, such as "200 60 · 100 · 40", on one line. That's
// 8 pixels for each digit, and 48 for the padding, the gap after the total and the two dots.
const digit_width = 8
const width_without_digits = 48

// A short paper's columns are as wide as the example's, whose "40 12 · 20 · 8" has this many.
const fewest_digits = 7

// A version's column has its number as its field. No branch has more digits than the whole paper.
fn columns_for(versions: [Mix]) -> List<data_table.Column> {
  digits = versions.map(mix => "{mix.total()}{mix.easy}{mix.medium}{mix.hard}".size).max() else 0
  width = width_without_digits + digit_width * max(digits, fewest_digits)
  [data_table.column("name", "Subject or topic", sortable: false, width: 200)] + List.filled_by(
    versions.size,
    it => data_table.column("{it}", "Version {version_name(it)}", width: width, has_data: false),
  )
}

view Cell(line: Line, mix: Mix) {
  <span class="cell" class.group={not line.is_topic()} class.muted={mix.total() == 0}>
    <span class="sum">"{mix.total()} "</span>
    if mix.total() > 0 { <small>"{mix.easy} · {mix.medium} · {mix.hard}"</small> }
  </span>
}
