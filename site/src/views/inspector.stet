// The form for the branch that's selected.
import browser
import icons { Icon }
import unicode
import widgets/menus
import ../desk
import ../entering
import ../reshaping
import ../rules/editing { can_hold_parts }
import ../rules/guarantee { Bound, Guarantee }
import ../rules/lines { Line }
import ../rules/mix { Difficulty }
import ../rules/outline { Id, StockCount, max_stock }
import ../rules/paper { max_length }
import ../rules/reading { read_bound, read_weight, weight_rule }
import ../words { bound_text, figure }
import ./hues { hue_class }

pub view Inspector(line: Line) {
  parent = desk.line_for(line.above.last()) else return

  <section class="sheet inspector {hue_class(line.subject)}" aria-label="Selected branch">
    <header>
      <h2>
        if line.is_subject() { "Subject" } else { "In {parent.branch.name}" }
      </h2>
      <button class="ghost icon small" aria-label="Close" on.click={desk.select(none)}>
        <Icon name={icons.x}/>
      </button>
    </header>
    <div class="basics">
      <label>
        "Name"
        <input
          id={reshaping.name_field}
          value={line.branch.name}
          on.focus={select_text(event.handle)}
          on.change={desk.change_branch(line.id, it => it.name = value)}
        />
      </label>
      <label>
        "Weight, %"
        <input
          inputmode="decimal"
          value={line.branch.weight.text()}
          on.change={set_weight(line.id, value)}
        />
      </label>
    </div>
    <p class="share">
      "That's {figure(line.percent())}% of the paper, or {figure(line.ideal())} of its {desk.exam.paper.length} questions."
    </p>
    for finding in desk.findings.filter(it => it.branch == line.id) key finding.kind {
      <p class="note"><b>"{finding.kind.label}. "</b>{finding.detail}</p>
    }
    <Guarantees line={line}/>
    if line.is_topic() { <Stock line={line}/> }
    <label>
      <input
        type="checkbox"
        role="switch"
        checked={line.branch.is_reported}
        on.change={desk.change_branch(line.id, it => it.is_reported = checked)}
      />
      "Report a score for it"
    </label>
    <Actions line={line} parent={parent}/>
  </section>
}

fn set_weight(id: Id, text: Str) {
  weight = read_weight(text, entering.has_decimal_comma) else {
    entering.refuse("Weight: {weight_rule}")
    return
  }

  entering.withdraw_refusal()
  desk.change_branch(id, it => it.weight = weight)
}

// So that typing replaces a new branch's stand-in name.
fn select_text(focus: EventHandle) {
  field = browser.event_of(focus)?.target?.as<HTMLInputElement>() else return
  field.select()
}

table End | label: Str {
  least   | "At least"
  most    | "At most"
}

view Guarantees(line: Line) {
  <fieldset class="guarantee">
    <legend>"Questions in each version"</legend>
    for end in End.all {
      bound = if end == :least { line.branch.guarantee.least } else { line.branch.guarantee.most }
      <label>
        {end.label}
        <input
          inputmode="numeric"
          placeholder="Any"
          value={bound_text(bound)}
          on.change={set_bound(line.id, end, value)}
        />
      </label>
    }
  </fieldset>
}

fn set_bound(id: Id, end: End, text: Str) {
  was = copy (desk.line_for(id)?.branch.guarantee else return)
  guarantee = with_bound(was, end, text) else {
    entering.refuse("{end.label}: {bound_rule(end, was)}")
    return
  }

  entering.withdraw_refusal()
  desk.change_branch(id, it => it.guarantee = guarantee)
}

// A blank takes the bound off. Returns none for other text that isn't a bound that it can have.
fn with_bound(was: Guarantee, end: End, text: Str) -> Guarantee? {
  bound: Bound? = if unicode.trim(text).is_empty() { none } else { try read_bound(text) }
  match end {
    :least => Guarantee.between(bound, was.most)
    :most => Guarantee.between(was.least, bound)
  }
}

fn bound_rule(end: End, guarantee: Guarantee) -> Text {
  rule = "Enter a whole number from 0 to {max_length}, or leave it blank."
  match (end, guarantee.least, guarantee.most) {
    (:least, _, some(most)) => "{rule} It can't be above this branch's most, which is {most}."
    (:most, some(least), _) => "{rule} It can't be below this branch's least, which is {least}."
    else => rule
  }
}

view Stock(line: Line) {
  live used = line.used()

  <fieldset>
    <legend>"Questions available"</legend>
    for difficulty in Difficulty.all {
      available: StockCount = line.branch.stock.at(difficulty)
      <div>
        <label>
          {difficulty.label}
          <input
            type="number"
            min="0"
            max={max_stock}
            value={available}
            on.change={desk.change_branch(line.id, it => it.stock.at(difficulty) = value)}
          />
        </label>
        if line.verdict is not none { <small>"{@used.at(difficulty)} used"</small> }
      </div>
    }
  </fieldset>
}

view Actions(line: Line, parent: Line) {
  <div class="row actions">
    if line.is_topic() and not line.is_subject() {
      <button class="small" on.click={reshaping.add_part(parent.id)}>
        <Icon name={icons.plus}/>"Add a topic beside it"
      </button>
    } else {
      <button class="small" on.click={reshaping.add_part(line.id)}>
        <Icon name={icons.plus}/>"Add a topic inside"
      </button>
    }
    <menus.Menu class="small ghost end">
      view label() { "More" <Icon name={icons.chevron_down}/> }
      if not line.is_topic() {
        <menus.MenuItem on.click={reshaping.ungroup(line.id)}>"Ungroup its topics"</menus.MenuItem>
      } else if not line.is_subject() {
        <menus.MenuItem on.click={reshaping.add_part(line.id)}>
          "Split into subtopics"
        </menus.MenuItem>
      }
      if desk.can_combine(line.id) {
        <menus.MenuItem on.click={desk.preview_combining(line.id)}>"Combine with…"</menus.MenuItem>
      }
      <menus.Submenu>
        view label() { "Move to" }
        for place in desk.lines {
          if not can_hold_parts(place.branch) or place.is_within(line.id) { continue }
          <menus.MenuItem on.click={reshaping.move(line.id, place.id, none)}>
            if place.is_whole() { "The top level" } else { {place.branch.name} }
          </menus.MenuItem>
        }
      </menus.Submenu>
      <menus.MenuItem on.click={reshaping.remove(line.id)}>"Delete"</menus.MenuItem>
    </menus.Menu>
  </div>
}
