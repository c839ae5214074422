// The exam's title, and what's asked of the paper as a whole.
import widgets/range_slider { Range }
import ../desk
import ../rules/mix { Mix }
import ../rules/paper { max_length, max_versions }

// Each is on its label for the pointer, and on its field for the keys.
const minimum_tip =
  "A reported score is too thin if any version gives it fewer questions than this."

const reuse_tip = "When this is off, every version needs questions of its own."
const every_topic_tip = "When this is on, every topic has a question in at least one version."

pub view Settings() {
  live settings = desk.exam.paper

  <div class="settings">
    <input
      class="title"
      aria-label="Exam title"
      value={desk.exam.outline.name}
      on.change={desk.change_outline(outline => outline.name = value)}
    />
    <label>
      "Questions"
      <input
        type="number"
        min="1"
        max={max_length}
        value={@settings.length}
        on.change={desk.change_paper(it => it.length = value)}
      />
    </label>
    <label>
      "Versions"
      <input
        type="number"
        min="1"
        max={max_versions}
        value={@settings.versions}
        on.change={desk.change_paper(it => it.versions = value)}
      />
    </label>
    <label data-tip={minimum_tip}>
      "Least per score"
      <input
        type="number"
        min="1"
        max={max_length}
        data-tip={minimum_tip}
        value={@settings.score_minimum}
        on.change={desk.change_paper(it => it.score_minimum = value)}
      />
    </label>
    <MixSlider mix={@settings.mix}/>
    <div class="switches">
      <label data-tip={reuse_tip}>
        <input
          type="checkbox"
          role="switch"
          data-tip={reuse_tip}
          checked={@settings.reuses_questions}
          on.change={desk.change_paper(it => it.reuses_questions = checked)}
        />
        "Versions may share questions"
      </label>
      <label data-tip={every_topic_tip}>
        <input
          type="checkbox"
          role="switch"
          data-tip={every_topic_tip}
          checked={@settings.asks_every_topic}
          on.change={desk.change_paper(it => it.asks_every_topic = checked)}
        />
        "Ask every topic"
      </label>
    </div>
  </div>
}

// The thumbs divide 100% in three. The exam changes when one is let go, so a drag is one change.
view MixSlider(mix: Mix) {
  var thumbs = thumbs_for(mix)
  live shown = Mix {
    easy: @thumbs.low,
    medium: @thumbs.high - @thumbs.low,
    hard: 100 - @thumbs.high,
  }

  task follow_the_exam {
    restart on mix

    @thumbs = thumbs_for(mix)
  }

  // The change may be refused, and then the thumbs go back.
  fn let_go() {
    desk.change_paper(it => it.mix = @shown)
    @thumbs = thumbs_for(desk.exam.paper.mix)
  }

  <div class="mix" on.change={let_go()}>
    <p>
      <span>"{@shown.easy}% easy"</span>
      <span>"{@shown.medium}% medium"</span>
      <span>"{@shown.hard}% hard"</span>
    </p>
    <range_slider.Slider
      aria-label="Difficulty mix"
      low_label="Percent that are easy"
      high_label="Percent that are easy or medium"
      value={edit @thumbs}
    />
  </div>
}

fn thumbs_for(mix: Mix) -> Range { Range { low: mix.easy, high: mix.easy + mix.medium } }
