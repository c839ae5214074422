// What the bank adds to the grid's handling of a cell that's open, which is one that's being typed
// in.
import browser
import extra/data_table/grid
import ../desk
import ../entering
import ./bank_rows { Entry }

// What was typed was meant for the exam as it stood, so it's dropped if another tab changes that.
pub helper cell_watch(cursor: grid.cursor<Entry>) {
  // The cell that's open, or else the last one that was. The grid forgets a cell as it closes.
  pub var latest: grid.Editing<Entry>? = none

  // How things stood when `drop_if_overtaken` last ran.
  var was_open = false
  var outside_changes = desk.outside_changes

  // If the cell's row has gone, the grid has closed it already. The reason waits for the designer's
  // return.
  task drop_if_overtaken {
    restart on cursor.editing, desk.outside_changes

    if @was_open and @outside_changes != desk.outside_changes and @latest is some(dropped) {
      cursor.cancel()
      entering.refuse(overtaken(dropped), duration: 0s)
    }

    (@was_open, @outside_changes) = (cursor.editing is not none, desk.outside_changes)
    if @was_open { @latest = cursor.editing }
  }

  task catch_up_on_return {
    run while cursor.editing is not none

    loop {
      await Window.wait_for(["visibilitychange"])
      desk.catch_up()
    }
  }
}

fn overtaken(dropped: grid.Editing<Entry>) -> Text {
  "Another tab has changed the exam, so “{dropped.text}” wasn't kept in {place_of(dropped)}."
}

// Such as "Kidneys, Easy".
pub fn place_of(cell: grid.Editing<Entry>) -> Text { "{cell.record.topic}, {cell.column.label}" }

// The grid leaves the arrows to an open cell's caret. This has them finish the cell, as a
// spreadsheet's do, and sends `on.attempt` whether or not the grid takes what was typed.
pub helper arrow_keys(cursor: grid.cursor<Entry>, on.attempt) {
  var is_typed_over = false

  // The grid doesn't say how a cell was opened, and keeps that key to itself, so this hears it
  // first.
  pub fn watch_openings(box: HTMLElement) {
    box.on_keydown(
      key => if cursor.editing is none { @is_typed_over = key.key is not "Enter" | "F2" },
      capture: true,
    )
    box.on_pointerdown(_ => if cursor.editing is none { @is_typed_over = false }, capture: true)
  }

  // Enter and Tab finish a cell and move on, or back with Shift, so an arrow is passed to the grid
  // as one of those.
  pub fn press(key: KeyEvent) {
    if cursor.editing is none { return }
    finishing = match key.key {
      "ArrowUp" | "ArrowDown" => "Enter"
      "ArrowLeft" | "ArrowRight" if @is_typed_over => "Tab"
      else => return
    }

    is_backward = key.key is "ArrowUp" | "ArrowLeft"
    cursor.press_in_editor(KeyEvent { key: finishing, shift: is_backward, handle: key.handle })
    on.attempt()
  }
}
