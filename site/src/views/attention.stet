// The list of what needs attention, with the ways to mend each thing.
import icons { Icon }
import ../desk
import ../findings { Finding, is_all_clear }
import ../reshaping

pub view Attention() {
  live is_clear = is_all_clear(desk.whole, desk.findings)

  if desk.findings.is_empty() and not @is_clear { return }
  <section class="sheet attention" aria-label="Needs attention" tabindex="-1">
    if @is_clear {
      <h2 class="all-clear"><Icon name={icons.circle_check}/>"Every promise is kept"</h2>
      <p>
        "Each branch is within one question of its share, and each reported score has enough behind it."
      </p>
    } else {
      <h2>"Needs attention " <span class="badge">"{desk.findings.size}"</span></h2>
      <ul>
        for finding in desk.findings key "{finding.kind.name} {finding.branch}" {
          <li>
            <h3>
              if finding.branch == desk.whole.id {
                {finding.title}
              } else {
                <button class="link" on.click={desk.select(finding.branch)}>{finding.title}</button>
              }
              <span class="badge {finding.kind.tone}">{finding.kind.label}</span>
            </h3>
            <p>{finding.detail}</p>
            <Remedies finding={finding}/>
          </li>
        }
      </ul>
    }
  </section>
}

view Remedies(finding: Finding) {
  match finding.kind {
    :thin => <div class="row">
      if desk.can_combine(finding.branch) {
        <button
          class="small"
          aria-label="Preview combining {finding.title}"
          on.click={desk.preview_combining(finding.branch)}
        >
          <Icon name={icons.merge}/>"Preview combining"
        </button>
      }
      if finding.branch != desk.whole.id {
        <button
          class="small"
          aria-label="Preview a guarantee for {finding.title}"
          on.click={desk.preview_guarantee(finding.branch)}
        >
          <Icon name={icons.shield_check}/>"Preview a guarantee"
        </button>
      }
      <button
        class="small ghost"
        aria-label="Stop reporting {finding.title}"
        on.click={desk.change_branch(finding.branch, it => it.is_reported = false)}
      >
        "Stop reporting"
      </button>
    </div>
    :weights => <div class="row">
      <button
        class="small"
        aria-label="Scale to 100% in {finding.title}"
        on.click={reshaping.scale_to_100(finding.branch)}
      >
        "Scale to 100%"
      </button>
    </div>
    else => {}
  }
}
