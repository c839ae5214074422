// What the bank says of an edit, a paste or Delete. It starts from the grid's own news, which has
// the wrong count, and comes under the last row, where a refusal may be off the screen.
import extra/data_table/grid
import ../entering
import ../rules/reading { weight_rule }
import ./bank_rows { Entry, column_of }
import ./open_cell { cell_watch, place_of }

// A change's `remark` is what follows its count, such as ". 1 cell can't be edited."
type News = changed(remark: Text) | block_refused | cell_dropped | other

// The grid only tells its news apart by the words, and no other code depends on those.
fn read_news(words: Str) -> News {
  // If it found no cell to change, there was nothing to save, and its count is right.
  if words.starts_with("Changed ") and not words.starts_with("Changed 0 ") {
    return :changed(words[(words.find('.') else words.size)..])
  }

  if words.starts_with("Nothing was") { return :block_refused }
  if words.ends_with("wasn't kept.") { :cell_dropped } else { :other }
}

// The line under the bank. The grid counts each cell that's spelled differently, such as a blank
// for a 0, and doesn't know whether the change was saved. `saved` is the true count, if it was.
pub fn news_line(words: Str, saved: Size?) -> Text {
  :changed(remark) = read_news(words) else return words
  count = saved else return ""
  "Changed {count.with_noun("cell", "cells")}{remark}"
}

// Says in the window's corner why the grid has refused something.
pub helper refusal_notices(cursor: grid.cursor<Entry>, watch: cell_watch) {
  // A refusal that's repeated leaves the grid's news as it was, so this tells the two apart.
  var attempts = 0

  pub fn note_attempt() { @attempts += 1 }

  task show {
    restart on cursor.news, @attempts

    if reason_in(cursor.news, cursor.editing, watch.latest) is some(reason) {
      entering.refuse(reason)
    }
  }
}

fn reason_in(words: Str, open: grid.Editing<Entry>?, latest: grid.Editing<Entry>?) -> Text? {
  match read_news(words) {
    :block_refused => words
    _ if open is some(cell) and cell.problem is not none => "In {cell.record.topic}, {words}"
    :cell_dropped => {
      cell = try latest
      reason = "In {place_of(cell)}: {words}"
      if column_of(cell.column.field) == :weight { "{reason} {weight_rule}" } else { reason }
    }
    :changed(_) | :other => none
  }
}
