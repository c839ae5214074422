import widgets/toasts
import widgets/tooltips
import ./desk
import ./views/attention { Attention }
import ./views/combine { CombineDialog }
import ./views/inspector { Inspector }
import ./views/outline_tree { OutlineTree }
import ./views/papers { Papers }
import ./views/settings { Settings }
import ./views/shortage { Shortage }

view Page() {
  <div class="page">
    <header class="masthead">
      <h1>"Questions for Every Topic"</h1>
      <p>
        "Turn an exam's promised weights into whole questions, and see which scores rest on too few."
      </p>
    </header>
    <main>
      <section class="sheet" aria-label="The paper">
        <Settings/>
        <Papers/>
        <Shortage/>
      </section>
      <div class="workbench">
        <section class="sheet"><OutlineTree/></section>
        <aside>
          if desk.selected is some(line) { <Inspector key={line.id} line={line}/> }
          <Attention/>
        </aside>
      </div>
    </main>
    if desk.combining is some(line) { <CombineDialog key={line.id} line={line}/> }
    <toasts.ToastList/>
    <tooltips.Tooltips/>
  </div>
}
