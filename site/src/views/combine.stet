// The preview of combining a branch with its siblings.
import ../desk
import ../preview_words { total_change }
import ../rules/combining { suggest_partners }
import ../rules/lines { Line }
import ../rules/outline { Id }
import ../rules/preview { Combination, try_combining }
import ../words { spread }
import ./hues { hue_class }
import ./luck_chart { LuckChart, LuckNote }
import ./preview_dialog { PreviewDialog }

type Outcome = too_few | refused(Text) | ready(Combination)

pub view CombineDialog(line: Line) {
  live siblings = desk.siblings_of(line)
  var chosen = suggestion(line)
  live outcome = outcome_of(line, @chosen)

  fn choose(id: Id, is_chosen: Bool) {
    @chosen.retain(other => other != id)
    if is_chosen { @chosen.push(id) }
  }

  fn accept() {
    :ready(found) = @outcome else return
    desk.preview_combining(none)
    desk.replace_exam(found.preview.exam)
    desk.select(none)
  }

  <PreviewDialog
    class="combine"
    aria-label="Combine scores"
    heading="Combine {line.branch.name} with…"
    accept_label="Combine"
    can_accept={@outcome is :ready(_)}
    on.accept={accept()}
    on.close={desk.preview_combining(none)}
  >
    <div class="choices">
      for sibling in @siblings {
        if sibling.id == line.id { continue }
        <label>
          <input
            type="checkbox"
            aria-label={sibling.branch.name}
            checked={@chosen.has(sibling.id)}
            on.change={choose(sibling.id, checked)}
          />
          <span>"{sibling.branch.name} " <small>{spread(sibling.counts())}</small></span>
        </label>
      }
    </div>
    <h3>"Now"</h3>
    <div class="now">
      for sibling in @siblings {
        if @chosen.has(sibling.id) { <Score line={sibling}/> }
      }
    </div>
    <h3>"Combined"</h3>
    <div class="after" aria-live="polite">
      match @outcome {
        :too_few => <p class="muted">"Tick at least one branch to combine it with."</p>
        :refused(why) => <p class="danger">{why}</p>
        :ready(found) => <CombinedScore found={found}/>
      }
    </div>
    <LuckNote/>
  </PreviewDialog>
}

fn suggestion(line: Line) -> List<Id> {
  verdict = line.verdict else return [line.id]
  suggest_partners(verdict, desk.siblings_of(line).filter_map(sibling => sibling.verdict))
}

fn outcome_of(line: Line, chosen: [Id]) -> Outcome {
  parent = line.above.last() else return :too_few
  found = try_combining(desk.exam, parent, chosen) catch refusal {
    return :refused(refusal.message())
  }

  :ready(found else return :too_few)
}

view CombinedScore(found: Combination) {
  shifts = found.preview.new_totals()

  <Score line={found.score}/>
  <ul>
    if found.score.is_whole() {
      <li>"That's every subject, so only the total would be reported."</li>
    }
    <li>"Thin scores on the paper: {found.thin_before} now, and {found.thin_after} after."</li>
    for shift in shifts key shift.after.id {
      <li>"{total_change(shift)} in all the versions together."</li>
    }
    if shifts.is_empty() {
      <li>"Every topic keeps its weight and its total. Questions may change version."</li>
    }
  </ul>
}

view Score(line: Line) {
  <div class="score {hue_class(line.subject)}">
    <div>
      <b>{line.branch.name}</b>
      <small>
        "{spread(line.counts())} "
        if line.is_thin() {
          <span class="badge warning">"Too thin"</span>
        } else if line.branch.is_reported {
          <span class="badge success">"Enough"</span>
        } else if not line.is_whole() {
          <span class="badge">"Not reported"</span>
        }
      </small>
    </div>
    <LuckChart questions={line.counts().min() else 0}/>
  </div>
}
