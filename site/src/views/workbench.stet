// The ways to look at the exam, each in a tab.
import widgets/tabs
import ./bank { Bank }
import ./blueprint { Blueprint }
import ./outline_tree { OutlineTree }
import ./scores { Scores }

table Tab   | label: Str {
  outline   | "Outline"
  bank      | "Question bank"
  scores    | "Scores"
  blueprint | "Blueprint"
}

pub view Workbench() {
  var current = Tab.outline

  <section class="sheet" aria-label="The exam in detail">
    <tabs.Tabs
      id="views"
      aria-label="Views"
      items={Tab.all}
      selected={@current}
      on.select={@current = value}
    >
      view label(tab) { {tab.label} }
    </tabs.Tabs>
    <tabs.Panel id="views">
      match @current {
        :outline => <OutlineTree/>
        :bank => <Bank/>
        :scores => <Scores/>
        :blueprint => <Blueprint/>
      }
    </tabs.Panel>
  </section>
}
