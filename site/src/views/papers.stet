// The picture at the top: the promised weights as a strip, and under it each version as a row of
// whole questions.
import ../desk
import ../rules/lines { Line }
import ../rules/mix { Difficulty, Mix }
import ../rules/paper { version_name }
import ../words { figure, mix_text, questions, versions_with }
import ./hues { hue_class }

pub view Papers() {
  if desk.topics.is_empty() { return }
  <div class="papers" class.dense={desk.exam.paper.length > 90}>
    <span class="row-name promised">"Promised"</span>
    <div class="strip subjects">
      for line in desk.lines {
        if line.is_subject() { <Promise line={line}/> }
      }
    </div>
    <div class="strip topics">
      for line in desk.topics { <Promise line={line}/> }
    </div>
    if desk.whole.verdict is not none { <Legend/> }
    for version, mix in desk.whole.versions() key version { <Version version={version} mix={mix}/> }
  </div>
  <Rotation/>
}

fn is_dimmed(line: Line) -> Bool {
  desk.selected is some(selected)
    and not line.is_within(selected.id)
    and not selected.is_within(line.id)
}

// The keyboard selects a branch in the outline, so these aren't among the Tab key's stops.
view Promise(line: Line) {
  percent = figure(line.percent())

  <div
    role="presentation"
    class="promise {hue_class(line.subject)}"
    class.dimmed={is_dimmed(line)}
    style.width="{line.percent().to_float()}%"
    data-tip="{line.branch.name}: {percent}% of the paper, or {figure(line.ideal())} questions"
    on.click={desk.toggle_selected(line.id)}
  >
    <div><span>{line.branch.name}</span> <small>"{percent}%"</small></div>
  </div>
}

view Legend() {
  <div class="legend" aria-hidden="true">
    for difficulty in Difficulty.all {
      <span><i class="tile {difficulty.name}"></i>{difficulty.label}</span>
    }
  </div>
}

view Version(version: Size, mix: Mix) {
  name = "Version {version_name(version)}"

  <span class="row-name" aria-hidden="true">
    <span class="wide-only">"Version "</span><b>{version_name(version)}</b>
  </span>
  <div class="strip version" role="img" aria-label="{name}: {mix_text(mix)}">
    for line in desk.topics {
      own = line.versions().get(version) else continue
      if own.total() > 0 { <Run line={line} mix={own} length={mix.total()}/> }
    }
  </div>
  <div class="tally" aria-hidden="true">
    for difficulty in Difficulty.all { <span>"{mix.at(difficulty)}"</span> }
  </div>
}

// One topic's questions in one version.
view Run(line: Line, mix: Mix, length: Size) {
  <div
    role="presentation"
    class="run {hue_class(line.subject)}"
    class.dimmed={is_dimmed(line)}
    class.rotating={line.rotates()}
    style.width="{F64(mix.total()) * 100.0 / F64(length)}%"
    data-tip="{line.branch.name}: {questions(mix.total())} ({mix_text(mix)})"
    on.click={desk.toggle_selected(line.id)}
  >
    for difficulty in Difficulty.all {
      for i in 0..mix.at(difficulty) { <i class="tile {difficulty.name}"></i> }
    }
  </div>
}

// How many of the rotating topics are named until the rest are asked for.
const few_chips = 8

view Rotation() {
  var shows_all = false
  live rotating = desk.topics.filter(line => line.rotates())
  live shown = if @shows_all { @rotating.size } else { min(@rotating.size, few_chips) }

  if not @rotating.is_empty() {
    <div class="rotation">
      <span class="muted">"Small topics take turns:"</span>
      for line in @rotating[..@shown] {
        <button
          class="plain rotation-chip {hue_class(line.subject)}"
          aria-pressed={desk.selected?.id == line.id}
          on.click={desk.toggle_selected(line.id)}
        >
          <i></i>"{line.branch.name} " <small>"in {versions_with(line.counts())}"</small>
        </button>
      }
      if @rotating.size > few_chips {
        <button class="link" on.click={@shows_all = not @shows_all}>
          if @shows_all { "Show fewer" } else { "Show all {@rotating.size}" }
        </button>
      }
    </div>
  }
}
