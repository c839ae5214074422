// Every topic's weight and stock in one grid, for entering many at once.
import browser
import extra/data_table
import extra/data_table/grid
import ../desk
import ../entering
import ../rules/mix { Difficulty }
import ../rules/outline { Id }
import ../words { hundredths_text }
import ./bank_news { news_line, refusal_notices }
import ./bank_rows { can_edit, column_of, entry_for, grid_columns, loss_in, save, weight_of }
import ./hues { hue_class }
import ./open_cell { arrow_keys, cell_watch }

pub view Bank() {
  live entries = desk.topics.map(entry_for)
  live table = data_table.table(@entries, entry => "{entry.id}", grid_columns, is_paged: false)
  live cursor = grid.cursor(@table, can_edit: can_edit, on.edit: @changed = save(value))
  live watch = cell_watch(@cursor)
  live refusals = refusal_notices(@cursor, @watch)
  live arrows = arrow_keys(@cursor, on.attempt: @refusals.note_attempt())

  // How many cells the last change gave a new value, or none if it was refused.
  var changed: Size? = none

  // The grid would skip the cells that can't be edited and take the rest, so this hears it first.
  fn screen_pastes(box: HTMLElement) {
    box.on_paste(paste => {
      if @cursor.editing is not none { return }
      text = paste.clipboard_data?.get_data("text/plain") else ""
      reason = loss_in(text, @cursor.block else return, @table.matching_rows()) else return
      paste.stop_propagation()
      @changed = none
      entering.refuse(reason)
    }, capture: true)
  }

  <p class="hint">
    "How many questions each topic has. Click a cell and type, or paste a block from a spreadsheet. The bars show how many are used."
  </p>
  <grid.Grid
    table={@table}
    cursor={@cursor}
    label="Question bank"
    empty="There are no topics yet."
    class="bank pin-first"
    on.mount={
      screen_pastes(element)
      @arrows.watch_openings(element)
    }
    on.paste={@refusals.note_attempt()}
    on.keydown={@arrows.press(event)}
    on.keyup={if event.key is "Enter" | "Delete" | "Backspace" { @refusals.note_attempt() }}
  >
    view cell(entry, field) {
      match column_of(field) {
        :easy => <Usage topic={entry.id} difficulty={:easy}/>
        :medium => <Usage topic={entry.id} difficulty={:medium}/>
        :hard => <Usage topic={entry.id} difficulty={:hard}/>
        :weight => "{hundredths_text(weight_of(entry).units)}%"
        :topic | :within | :spare => "{@table.cell_text(entry, field)}"
      }
    }
  </grid.Grid>
  <p class="news" role="status">{news_line(@cursor.news, @changed)}</p>
}

view Usage(topic: Id, difficulty: Difficulty) {
  line = desk.line_for(topic) else return
  (available, used) = (line.branch.stock.at(difficulty), line.used().at(difficulty))

  <span class="usage {hue_class(line.subject)}" data-tip="{used} of {available} used">
    <span class="meter"><i style.width="{used * 100 / max(available, 1)}%"></i></span>
    <span class="available">"{available}"</span>
  </span>
}
