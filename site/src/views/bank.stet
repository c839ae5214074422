// Every topic's weight and stock in one grid, for entering many at once.
import browser
import fields
import extra/data_table
import extra/data_table/cells
import extra/data_table/clipboard_text
import extra/data_table/grid
import ../desk
import ../entering
import ../rules/lines { Line, names_above }
import ../rules/mix { Difficulty }
import ../rules/outline { Branch, Id, Name, StockCount, Weight, weight_text }
import ../rules/reading { read_weight, weight_rule }

data Entry {
  id: Id,
  topic: Name,
  within: Text,
  // It's text, so that the grid leaves it to `read_weight`. Both its decimals are written, which
  // makes it sort as a number.
  weight: Text?,
  // A blank count is none, and is saved as 0.
  easy: StockCount?,
  medium: StockCount?,
  hard: StockCount?,
  spare: Int,
  has_decimal_comma: Bool,
}
  where read_weight(weight else "", has_decimal_comma) is not none,
    "Weight: Enter a percentage from 0.01 to 100, with two decimal places at most."

Entry is fields.Fields

fn weight_of(entry: Entry) -> Weight {
  read_weight(entry.weight else "", entry.has_decimal_comma) else panic("an entry's weight reads")
}

// These are the least widths. style.css keeps room for them beside the side column.
const columns = [
  data_table.column("topic", "Topic", width: 160),
  data_table.column("within", "In", width: 90),
  data_table.column("weight", "Weight", width: 78, numeric: true),
  data_table.column("easy", "Easy", width: 76),
  data_table.column("medium", "Medium", width: 86),
  data_table.column("hard", "Hard", width: 76),
  data_table.column("spare", "Unused", width: 84),
]

pub view Bank() {
  live entries = desk.topics.map(entry_for)
  live table = data_table.table(@entries, entry => "{entry.id}", columns, is_paged: false)
  live cursor = grid.cursor(
    @table,
    can_edit: (entry, field) => fixed_text(entry, field) is none,
    on.edit: @changed = save(value),
  )

  var changed: Size? = none
  var last_edit: grid.Editing<Entry>? = none
  var was_open = false
  var is_typed_over = false
  var outside_changes = desk.outside_changes

  // A refusal that's repeated leaves the grid's news as it was, so this tells the two apart.
  var attempts = 0

  // What was typed was meant for the exam as it stood, so it's dropped if another tab changes that.
  // If its row has gone, the grid has closed it already. The reason waits for the designer's
  // return.
  task follow_the_edit {
    restart on @cursor.editing, desk.outside_changes

    if @was_open and @outside_changes != desk.outside_changes and @last_edit is some(dropped) {
      @cursor.cancel()
      entering.refuse(overtaken(dropped), duration: 0s)
    }

    (@was_open, @outside_changes) = (@cursor.editing is not none, desk.outside_changes)
    if @was_open { @last_edit = @cursor.editing }
  }

  task catch_up_on_return {
    run while @cursor.editing is not none

    loop {
      await Window.wait_for(["visibilitychange"])
      desk.catch_up()
    }
  }

  // The grid gives its news under its last row, which may be off the screen.
  task show_refusal {
    restart on @cursor.news, @attempts

    if refusal_in(@cursor.news, @cursor.editing, @last_edit) is some(reason) {
      entering.refuse(reason)
    }
  }

  // The grid doesn't say how a cell was opened, and keeps that key to itself, so this hears it
  // first.
  fn watch_openings(box: HTMLElement) {
    box.on_keydown(
      key => if @cursor.editing is none { @is_typed_over = key.key is not "Enter" | "F2" },
      capture: true,
    )
    box.on_pointerdown(_ => if @cursor.editing is none { @is_typed_over = false }, capture: true)
  }

  // The grid leaves the arrows to an open cell's caret. Enter and Tab finish the cell and move on,
  // or back with Shift, so an arrow is passed to it as one of those.
  fn finish_by_arrow(key: KeyEvent) {
    if @cursor.editing is none { return }
    finishing = match key.key {
      "ArrowUp" | "ArrowDown" => "Enter"
      "ArrowLeft" | "ArrowRight" if @is_typed_over => "Tab"
      else => return
    }

    is_backward = key.key is "ArrowUp" | "ArrowLeft"
    @cursor.press_in_editor(KeyEvent { key: finishing, shift: is_backward, handle: key.handle })
    @attempts += 1
  }

  // The grid would skip the cells that can't be edited and take the rest, so this hears it first.
  fn screen_pastes(box: HTMLElement) {
    box.on_paste(paste => {
      if @cursor.editing is not none { return }
      text = paste.clipboard_data?.get_data("text/plain") else ""
      reason = loss_in(text, @cursor.block else return, @table.matching_rows()) else return
      paste.stop_propagation()
      @changed = none
      entering.refuse(reason)
    }, capture: true)
  }

  <p class="hint">
    "How many questions each topic has. Click a cell and type, or paste a block from a spreadsheet. The bars show how many are used."
  </p>
  <grid.Grid
    table={@table}
    cursor={@cursor}
    label="Question bank"
    empty="There are no topics yet."
    class="bank pin-first"
    on.mount={
      screen_pastes(element)
      watch_openings(element)
    }
    on.paste={@attempts += 1}
    on.keydown={finish_by_arrow(event)}
    on.keyup={if event.key is "Enter" | "Delete" | "Backspace" { @attempts += 1 }}
  >
    view cell(entry, field) {
      if Difficulty.from_name(field) is some(difficulty) {
        if desk.line_for(entry.id) is some(line) { <Usage line={line} difficulty={difficulty}/> }
      } else if field == "weight" {
        "{weight_text(weight_of(entry).units)}%"
      } else {
        "{@table.cell_text(entry, field)}"
      }
    }
  </grid.Grid>
  <p class="news" role="status">{corrected(@cursor.news, @changed)}</p>
}

fn entry_for(line: Line) -> Entry {
  stock = line.branch.stock
  Entry {
    id: line.id,
    topic: line.branch.name,
    within: names_above(desk.lines, line).join(" › "),
    weight: line.branch.weight.text(),
    easy: stock.easy,
    medium: stock.medium,
    hard: stock.hard,
    spare: stock.total() - line.used().total(),
    has_decimal_comma: entering.has_decimal_comma,
  }
}

// A paste is one change, however many rows it covers. Returns how many cells got a new value, or
// none if the change was refused.
fn save(edits: [grid.Edit<Entry>]) -> Size? {
  entering.withdraw_refusal()
  var changed = 0
  is_saved = desk.change_outline(
    outline => for change in edits {
      for field in change.fields {
        outline.change(change.after.id, topic => {
          was = copy topic
          set_cell(edit topic, change.after, field)
          if topic != was { changed += 1 }
        })
      }
    }
  )

  if is_saved { changed } else { none }
}

fn set_cell(edit topic: Branch, entry: Entry, field: Str) {
  match field {
    "topic" => topic.name = entry.topic
    "weight" => topic.weight = weight_of(entry)
    "easy" => topic.stock.easy = entry.easy else 0
    "medium" => topic.stock.medium = entry.medium else 0
    "hard" => topic.stock.hard = entry.hard else 0
    else => panic("no other column can be edited")
  }
}

// Says why a paste wouldn't be taken whole. It may pass over a column that can't be edited if it's
// blank there or agrees with it, as rows that were copied from the bank do.
fn loss_in(text: Str, block: cells.Block, entries: [Entry]) -> Text? {
  if text.is_empty() {
    return "Nothing was pasted, since the clipboard has no text."
  }

  rows = try cells.paste(
    clipboard_text.read(text),
    List.filled_by(entries.size - block.top, it => block.top + it),
    columns.size - block.left,
    block.bottom - block.top + 1,
    block.right - block.left + 1,
  )

  for pasted in rows {
    entry = entries[pasted.row]
    for i, cell in pasted.texts {
      column = columns[block.left + i]
      fixed = fixed_text(entry, column.field) else continue
      if cell.is_blank() or cell.trim() == fixed.trim() { continue }
      return "Nothing was changed. In {entry.topic}, {column.label}: This column can't be edited."
    }
  }

  none
}

// What's in a cell that can't be edited, or none for any other.
fn fixed_text(entry: Entry, field: Str) -> Text? {
  match field {
    "within" => entry.within
    "spare" => "{entry.spare}"
    else => none
  }
}

// The grid counts each cell that's spelled differently, such as a blank for a 0, and doesn't know
// whether the change was saved. If it found none, there was nothing to save.
fn corrected(news: Str, changed: Size?) -> Text {
  if not news.starts_with("Changed ") or news.starts_with("Changed 0 ") { return news }
  count = changed else return ""
  summary = "Changed {count.with_noun("cell", "cells")}"
  if news.cut('.').1 is some(rest) { "{summary}.{rest}" } else { summary }
}

// The grid only tells a refusal from its other news by its words.
fn refusal_in(news: Str, editing: grid.Editing<Entry>?, last_edit: grid.Editing<Entry>?) -> Text? {
  if news.starts_with("Nothing was") { return news }
  if editing is some(open) and open.problem is not none { return "In {open.record.topic}, {news}" }
  if not news.ends_with("wasn't kept.") { return none }
  dropped = try last_edit
  reason = "In {dropped.record.topic}, {dropped.column.label}: {news}"
  if dropped.column.field == "weight" { "{reason} {weight_rule}" } else { reason }
}

fn overtaken(dropped: grid.Editing<Entry>) -> Text {
  place = "{dropped.record.topic}, {dropped.column.label}"
  "Another tab has changed the exam, so “{dropped.text}” wasn't kept in {place}."
}

view Usage(line: Line, difficulty: Difficulty) {
  (available, used) = (line.branch.stock.at(difficulty), line.used().at(difficulty))

  <span class="usage subject-{line.subject % 8}" data-tip="{used} of {available} used">
    <span class="meter"><i style.width="{used * 100 / max(available, 1)}%"></i></span>
    <span class="available">"{available}"</span>
  </span>
}
