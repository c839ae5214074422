// Every topic's weight and stock in one grid, for entering many at once.
import browser
import extra/data_table
import extra/data_table/grid
import ../desk
import ../entering
import ../rules/mix { Difficulty }
import ../rules/outline { Id, weight_text }
import ../rules/reading { weight_rule }
import ./bank_rows { Entry, can_edit, column_of, entry_for, grid_columns, loss_in, save, weight_of }

pub view Bank() {
  live entries = desk.topics.map(entry_for)
  live table = data_table.table(@entries, entry => "{entry.id}", grid_columns, is_paged: false)
  live cursor = grid.cursor(@table, can_edit: can_edit, on.edit: @changed = save(value))

  var changed: Size? = none
  var last_edit: grid.Editing<Entry>? = none
  var was_open = false
  var is_typed_over = false
  var outside_changes = desk.outside_changes

  // A refusal that's repeated leaves the grid's news as it was, so this tells the two apart.
  var attempts = 0

  // What was typed was meant for the exam as it stood, so it's dropped if another tab changes that.
  // If its row has gone, the grid has closed it already. The reason waits for the designer's
  // return.
  task follow_the_edit {
    restart on @cursor.editing, desk.outside_changes

    if @was_open and @outside_changes != desk.outside_changes and @last_edit is some(dropped) {
      @cursor.cancel()
      entering.refuse(overtaken(dropped), duration: 0s)
    }

    (@was_open, @outside_changes) = (@cursor.editing is not none, desk.outside_changes)
    if @was_open { @last_edit = @cursor.editing }
  }

  task catch_up_on_return {
    run while @cursor.editing is not none

    loop {
      await Window.wait_for(["visibilitychange"])
      desk.catch_up()
    }
  }

  // The grid gives its news under its last row, which may be off the screen.
  task show_refusal {
    restart on @cursor.news, @attempts

    if refusal_in(@cursor.news, @cursor.editing, @last_edit) is some(reason) {
      entering.refuse(reason)
    }
  }

  // The grid doesn't say how a cell was opened, and keeps that key to itself, so this hears it
  // first.
  fn watch_openings(box: HTMLElement) {
    box.on_keydown(
      key => if @cursor.editing is none { @is_typed_over = key.key is not "Enter" | "F2" },
      capture: true,
    )
    box.on_pointerdown(_ => if @cursor.editing is none { @is_typed_over = false }, capture: true)
  }

  // The grid leaves the arrows to an open cell's caret. Enter and Tab finish the cell and move on,
  // or back with Shift, so an arrow is passed to it as one of those.
  fn finish_by_arrow(key: KeyEvent) {
    if @cursor.editing is none { return }
    finishing = match key.key {
      "ArrowUp" | "ArrowDown" => "Enter"
      "ArrowLeft" | "ArrowRight" if @is_typed_over => "Tab"
      else => return
    }

    is_backward = key.key is "ArrowUp" | "ArrowLeft"
    @cursor.press_in_editor(KeyEvent { key: finishing, shift: is_backward, handle: key.handle })
    @attempts += 1
  }

  // The grid would skip the cells that can't be edited and take the rest, so this hears it first.
  fn screen_pastes(box: HTMLElement) {
    box.on_paste(paste => {
      if @cursor.editing is not none { return }
      text = paste.clipboard_data?.get_data("text/plain") else ""
      reason = loss_in(text, @cursor.block else return, @table.matching_rows()) else return
      paste.stop_propagation()
      @changed = none
      entering.refuse(reason)
    }, capture: true)
  }

  <p class="hint">
    "How many questions each topic has. Click a cell and type, or paste a block from a spreadsheet. The bars show how many are used."
  </p>
  <grid.Grid
    table={@table}
    cursor={@cursor}
    label="Question bank"
    empty="There are no topics yet."
    class="bank pin-first"
    on.mount={
      screen_pastes(element)
      watch_openings(element)
    }
    on.paste={@attempts += 1}
    on.keydown={finish_by_arrow(event)}
    on.keyup={if event.key is "Enter" | "Delete" | "Backspace" { @attempts += 1 }}
  >
    view cell(entry, field) {
      match column_of(field) {
        :easy => <Usage topic={entry.id} difficulty={:easy}/>
        :medium => <Usage topic={entry.id} difficulty={:medium}/>
        :hard => <Usage topic={entry.id} difficulty={:hard}/>
        :weight => "{weight_text(weight_of(entry).units)}%"
        :topic | :within | :spare => "{@table.cell_text(entry, field)}"
      }
    }
  </grid.Grid>
  <p class="news" role="status">{corrected(@cursor.news, @changed)}</p>
}

// The grid counts each cell that's spelled differently, such as a blank for a 0, and doesn't know
// whether the change was saved. If it found none, there was nothing to save.
fn corrected(news: Str, changed: Size?) -> Text {
  if not news.starts_with("Changed ") or news.starts_with("Changed 0 ") { return news }
  count = changed else return ""
  summary = "Changed {count.with_noun("cell", "cells")}"
  if news.cut('.').1 is some(rest) { "{summary}.{rest}" } else { summary }
}

// The grid only tells a refusal from its other news by its words.
fn refusal_in(news: Str, editing: grid.Editing<Entry>?, last_edit: grid.Editing<Entry>?) -> Text? {
  if news.starts_with("Nothing was") { return news }
  if editing is some(open) and open.problem is not none { return "In {open.record.topic}, {news}" }
  if not news.ends_with("wasn't kept.") { return none }
  dropped = try last_edit
  reason = "In {dropped.record.topic}, {dropped.column.label}: {news}"
  if column_of(dropped.column.field) == :weight { "{reason} {weight_rule}" } else { reason }
}

fn overtaken(dropped: grid.Editing<Entry>) -> Text {
  place = "{dropped.record.topic}, {dropped.column.label}"
  "Another tab has changed the exam, so “{dropped.text}” wasn't kept in {place}."
}

view Usage(topic: Id, difficulty: Difficulty) {
  line = desk.line_for(topic) else return
  (available, used) = (line.branch.stock.at(difficulty), line.used().at(difficulty))

  <span class="usage subject-{line.subject % 8}" data-tip="{used} of {available} used">
    <span class="meter"><i style.width="{used * 100 / max(available, 1)}%"></i></span>
    <span class="available">"{available}"</span>
  </span>
}
