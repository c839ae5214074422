// The page's name, with Undo, Redo and the menu of exams.
import icons { Icon }
import uploads
import widgets/menus
import ../desk
import ../documents
import ../examples

pub view Masthead() {
  <header>
    <hgroup>
      <h1>"Questions for Every Topic"</h1>
      <p>"Turn promised weights into whole questions, and see which scores rest on too few."</p>
    </hgroup>
    <div class="row tools">
      <button
        class="ghost icon"
        aria-label="Undo"
        data-tip="Undo"
        disabled={not desk.can_undo}
        on.click={desk.step_back()}
      >
        <Icon name={icons.undo_2}/>
      </button>
      <button
        class="ghost icon"
        aria-label="Redo"
        data-tip="Redo"
        disabled={not desk.can_redo}
        on.click={desk.step_forward()}
      >
        <Icon name={icons.redo_2}/>
      </button>
      <uploads.FileButton
        class="ghost"
        accept=".json,application/json"
        multiple={false}
        on.files={for file in value { documents.open_file(file) }}
      >
        <Icon name={icons.folder_open}/>"Open"
      </uploads.FileButton>
      <button class="ghost" on.click={documents.save_file()}>
        <Icon name={icons.download}/>"Save"
      </button>
      <menus.Menu class="primary">
        view label() { "New" <Icon name={icons.chevron_down}/> }
        <menus.MenuItem on.click={documents.start(examples.blank())}>"Blank exam"</menus.MenuItem>
        <menus.MenuItem on.click={documents.start(examples.biology())}>
          "Example: biology"
        </menus.MenuItem>
        <menus.MenuItem on.click={documents.start(examples.driving())}>
          "Example: driving theory"
        </menus.MenuItem>
      </menus.Menu>
    </div>
  </header>
}
