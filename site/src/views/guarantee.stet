// The preview of curing a thin score with a least.
import ../clash_words { clash_detail, clash_title }
import ../desk
import ../preview_words { flag_changes, total_change }
import ../rules/lines { Line }
import ../rules/preview { Preview, try_guarantee }
import ../words { questions }
import ./preview_dialog { PreviewDialog }

pub view GuaranteeDialog(line: Line) {
  live outcome = try_guarantee(desk.exam, line.id)
  live least = desk.exam.paper.score_minimum

  fn accept() {
    :ready(found) = @outcome else return
    desk.preview_guarantee(none)
    desk.replace_exam(found.exam)
  }

  <PreviewDialog
    class="guarantee-preview"
    aria-label="Preview a guarantee"
    heading="Give {line.branch.name} at least {questions(@least)} in each version"
    accept_label="Guarantee"
    can_accept={@outcome is :ready(_)}
    on.accept={accept()}
    on.close={desk.preview_guarantee(none)}
  >
    match @outcome {
      :over_its_most(most) => {
        <h3>"It would clash"</h3>
        <p><b>"{line.branch.name}. "</b>"Its least would be {@least}, where its most is {most}."</p>
      }
      :clashing(clashes) => {
        <h3>"It would clash"</h3>
        for clash in clashes key clash.branch.id {
          <p><b>"{clash_title(clash)}. "</b>{clash_detail(clash)}</p>
        }
      }
      :ready(found) => <TotalsAndFlags found={found}/>
    }
  </PreviewDialog>
}

view TotalsAndFlags(found: Preview) {
  <h3>"Totals in all the versions together"</h3>
  <ul class="totals">
    for shift in found.new_totals() key shift.after.id { <li>"{total_change(shift)}."</li> }
  </ul>
  <h3>"Flags"</h3>
  <ul class="flags">
    for sentence in flag_changes(found) { <li>{sentence}</li> }
  </ul>
}
