import widgets/dialog
import widgets/shortcuts { Command }
import widgets/toasts
import widgets/tooltips
import ./desk
import ./documents
import ./views/attention { Attention }
import ./views/combine { CombineDialog }
import ./views/guarantee { GuaranteeDialog }
import ./views/inspector { Inspector }
import ./views/masthead { Masthead }
import ./views/no_counts { NoCounts, NoCountsAgain }
import ./views/papers { Papers }
import ./views/settings { Settings }
import ./views/workbench { Workbench }

type Shortcut = undo | redo | deselect

const commands = [
  Command { id: Shortcut.undo, label: "Undo", keys: "mod+z" },
  Command { id: Shortcut.redo, label: "Redo", keys: "mod+shift+z" },
  Command { id: Shortcut.deselect, label: "Close the selected branch", keys: "escape" },
]

view Page() {
  var listener = shortcuts.Listener()

  // In a narrow window, the reason for no counts is at the foot unless a form is under it.
  live is_reason_at_the_foot = not desk.obstacles.is_empty() and desk.selected is none

  fn press(key: KeyEvent) {
    shortcut = @listener.press(key, commands) else return
    match shortcut {
      :undo => desk.step_back()
      :redo => desk.step_forward()
      :deselect => desk.select(none)
    }
  }

  <div class="page" on.keydown={press(event)}>
    <Masthead/>
    <main>
      if desk.is_unreadable { <Unreadable/> }
      <section class="sheet" aria-label="The paper">
        <Settings/>
        <Papers/>
        <NoCounts/>
      </section>
      <div class="workbench">
        <Workbench/>
        <aside>
          <div class="in-view">
            <NoCountsAgain/>
            if desk.selected is some(line) { <Inspector key={line.id} line={line}/> }
          </div>
          <Attention/>
        </aside>
      </div>
    </main>
    if desk.combining is some(line) { <CombineDialog key={line.id} line={line}/> }
    if desk.guaranteeing is some(line) { <GuaranteeDialog key={line.id} line={line}/> }
    <dialog.ConfirmDialog/>
    <toasts.ToastList class.above-the-reason={@is_reason_at_the_foot}/>
    <tooltips.Tooltips/>
  </div>
}

view Unreadable() {
  <div class="alert warning row" role="alert">
    "The exam that this browser kept can't be read, so this is an example. Your next change replaces it."
    <button class="small" on.click={documents.save_kept_text()}>"Download what was kept"</button>
  </div>
}
