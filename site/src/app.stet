import widgets/tooltips
import ./desk
import ./views/papers { Papers }

view Page() {
  <div class="page">
    <header class="masthead">
      <h1>"Questions for Every Topic"</h1>
      <p>
        "Turn an exam's promised weights into whole questions, and see which scores rest on too few."
      </p>
    </header>
    <main>
      <section class="sheet" aria-label="The paper">
        <Papers/>
      </section>
    </main>
    <tooltips.Tooltips/>
  </div>
}
