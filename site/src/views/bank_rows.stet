// The question bank's rows and columns, and how a change to its cells reaches the exam.
import fields
import extra/data_table
import extra/data_table/cells
import extra/data_table/clipboard_text
import extra/data_table/grid
import ../desk
import ../entering
import ../rules/lines { Line, names_above }
import ../rules/outline { Branch, Id, Name, StockCount, Weight }
import ../rules/reading { read_weight }

pub data Entry {
  id: Id,
  topic: Name,
  within: Text,
  // It's text, so that the grid leaves it to `read_weight`. Both its decimals are written, which
  // makes it sort as a number.
  weight: Text?,
  // A blank count is none, and is saved as 0.
  easy: StockCount?,
  medium: StockCount?,
  hard: StockCount?,
  spare: Int,
  has_decimal_comma: Bool,
}
  where read_weight(weight else "", has_decimal_comma) is not none,
    "Weight: Enter a percentage from 0.01 to 100, with two decimal places at most."

pub Entry is fields.Fields

pub fn weight_of(entry: Entry) -> Weight {
  read_weight(entry.weight else "", entry.has_decimal_comma) else panic("an entry's weight reads")
}

// Each is named after the field of `Entry` that it shows. The widths are the least, in pixels, and
// style.css keeps room for them beside the side column.
pub table Column | label: Str | width: Int {
  topic          | "Topic"    | 160
  within         | "In"       | 90
  weight         | "Weight"   | 78
  easy           | "Easy"     | 76
  medium         | "Medium"   | 86
  hard           | "Hard"     | 76
  spare          | "Unused"   | 84
}

// The grid sees that the other figures are numbers, but a weight is text to it.
pub const grid_columns = Column.all.map(
  it => data_table.column(it.name, it.label, width: it.width, numeric: it == :weight)
)

// The grid knows a column by its field's name.
pub fn column_of(field: Str) -> Column {
  Column.from_name(field) else panic("the grid has only these columns")
}

pub fn can_edit(entry: Entry, field: Str) -> Bool { fixed_text(entry, column_of(field)) is none }

// What's in a cell that can't be edited, or none for any other.
fn fixed_text(entry: Entry, column: Column) -> Text? {
  match column {
    :within => entry.within
    :spare => "{entry.spare}"
    :topic | :weight | :easy | :medium | :hard => none
  }
}

pub fn entry_for(line: Line) -> Entry {
  stock = line.branch.stock
  Entry {
    id: line.id,
    topic: line.branch.name,
    within: names_above(desk.lines, line).join(" › "),
    weight: line.branch.weight.text(),
    easy: stock.easy,
    medium: stock.medium,
    hard: stock.hard,
    spare: stock.total() - line.used().total(),
    has_decimal_comma: entering.has_decimal_comma,
  }
}

// A paste is one change, however many rows it covers. Returns how many cells got a new value, or
// none if the change was refused.
pub fn save(edits: [grid.Edit<Entry>]) -> Size? {
  entering.withdraw_refusal()
  var changed = 0
  is_saved = desk.change_outline(
    outline => for change in edits {
      for field in change.fields {
        outline.change(change.after.id, topic => {
          was = copy topic
          set_cell(edit topic, change.after, column_of(field))
          if topic != was { changed += 1 }
        })
      }
    }
  )

  if is_saved { changed } else { none }
}

fn set_cell(edit topic: Branch, entry: Entry, column: Column) {
  match column {
    :topic => topic.name = entry.topic
    :weight => topic.weight = weight_of(entry)
    :easy => topic.stock.easy = entry.easy else 0
    :medium => topic.stock.medium = entry.medium else 0
    :hard => topic.stock.hard = entry.hard else 0
    :within | :spare => panic("the grid doesn't edit these")
  }
}

// Says why a paste wouldn't be taken whole. It may pass over a column that can't be edited if it's
// blank there or agrees with it, as rows that were copied from the bank do.
pub fn loss_in(text: Str, block: cells.Block, entries: [Entry]) -> Text? {
  if text.is_empty() {
    return "Nothing was pasted, since the clipboard has no text."
  }

  rows = try cells.paste(
    clipboard_text.read(text),
    List.filled_by(entries.size - block.top, it => block.top + it),
    Column.all.size - block.left,
    block.bottom - block.top + 1,
    block.right - block.left + 1,
  )

  for pasted in rows {
    entry = entries[pasted.row]
    for i, cell in pasted.texts {
      column = Column.all[block.left + i]
      fixed = fixed_text(entry, column) else continue
      if cell.is_blank() or cell.trim() == fixed.trim() { continue }
      return "Nothing was changed. In {entry.topic}, {column.label}: This column can't be edited."
    }
  }

  none
}
