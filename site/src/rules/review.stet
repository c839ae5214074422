// Looks over every branch of a plan, and flags those that are off their share or too thin to score.
import ./allocate { allocate }
import ./fraction { Fraction }
import ./mix { Mix }
import ./outline { Branch, questions_under }
import ./paper { Paper }
import ./plan { Plan, fits }
import ./quota { Quota, has_run_out, ideals_from, is_over, supply_follows_the_stock }

part proofs/review

// Why a branch is more than one question from its ideal share.
pub type Reason = ran_out | covers_for(List<Quota>)

pub type Verdict {
  pub readonly quota: Quota,
  pub readonly versions: List<Mix>,
  pub readonly off_share: Reason?,
  pub readonly is_thin: Bool,
}
  claim @versions.size == @quota.paper.versions
  claim @versions.sum(mix => mix.easy + mix.medium + mix.hard) == @quota.total
  claim not @quota.branch.parts.is_empty() or fits(@versions, @quota.branch.stock, @quota.paper)
  // No version asks two more of a branch's questions than another does.
  claim every mix in @versions {
    every other in @versions {
      mix.easy + mix.medium + mix.hard <= other.easy + other.medium + other.hard + 1
    }
  }
  // A branch has a reason just when some version is more than one question from its ideal.
  claim (@off_share is not none)
    == any mix in @versions { is_under(mix, @quota) or is_above(mix, @quota) }
  // The reason is true, both of the quota and of the counts that are shown.
  claim (@off_share is some(:ran_out)) == any mix in @versions { is_under(mix, @quota) }
  claim if has_run_out(@quota.total, @quota.supply, @quota.ideal) {
    uses_every_question(@versions, @quota.branch, @quota.paper)
  }
  claim if @off_share is some(:ran_out) { has_run_out(@quota.total, @quota.supply, @quota.ideal) }
  claim if @off_share is some(:covers_for(others)) {
    is_over(@quota.total, @quota.ideal) and not others.is_empty() and have_run_out(others)
  }
  claim @is_thin
    == (@quota.branch.is_reported and any mix in @versions {
      mix.easy + mix.medium + mix.hard < @quota.paper.score_minimum
    })

// A quota's ideal is for all the versions together, so one version's is that over their number.
pub spec fn is_under(mix: Mix, quota: Quota) -> Bool {
  (mix.easy + mix.medium + mix.hard + 1) * quota.paper.versions * quota.ideal.bottom
    < quota.ideal.top
}

pub spec fn is_above(mix: Mix, quota: Quota) -> Bool {
  (mix.easy + mix.medium + mix.hard - 1) * quota.paper.versions * quota.ideal.bottom
    > quota.ideal.top
}

pub spec fn are_rounded(versions: [Mix], quota: Quota) -> Bool {
  one_question = quota.paper.versions * quota.ideal.bottom
  every mix in versions {
    count = mix.easy + mix.medium + mix.hard
    (count - 1) * one_question < quota.ideal.top < (count + 1) * one_question
  }
}

// Versions that share questions each ask all of the branch's. Others ask them all between them.
pub spec fn uses_every_question(versions: [Mix], branch: Branch, paper: Paper) -> Bool {
  if paper.reuses_questions {
    every mix in versions { mix.easy + mix.medium + mix.hard == questions_under(branch) }
  } else {
    versions.sum(mix => mix.easy + mix.medium + mix.hard) == questions_under(branch)
  }
}

pub spec fn have_run_out(quotas: [Quota]) -> Bool {
  every quota in quotas { has_run_out(quota.total, quota.supply, quota.ideal) }
}

// Each branch's quota and counts, in reading order.
pub spec fn branches_of(plan: Plan) -> [(Quota, List<Mix>)] {
  [(plan.quota, plan.versions)] + plan.parts.flat_map(part => branches_of(part))
}

// The branches that a verdict's reason names.
pub spec fn named_by(verdict: Verdict) -> [Quota] {
  if verdict.off_share is some(:covers_for(others)) { others } else { [] }
}

// Returns a verdict for each branch in reading order, beginning with the whole paper, or none if
// the outline has too few questions.
pub fn review(outline: Branch, paper: Paper) -> List<Verdict>? {
  claim terminates
  claim match allocate(outline, paper) {
    some(plan) => result is some(verdicts)
      and identical(verdicts.map(it => (it.quota, it.versions)), branches_of(plan))
    none => result is none
  }

  // Every branch of the outline has its verdict, which is judged by its true ideal.
  claim if result is some(verdicts) {
    identical(
      verdicts.map(it => (it.quota.branch, Int(it.quota.ideal.top), Int(it.quota.ideal.bottom))),
      ideals_from(outline, paper.length * paper.versions, 1),
    ) and every verdict in verdicts { verdict.quota.paper == paper }
  }

  // Unless some branch has run out, every count is its ideal rounded up or down.
  claim if result is some(verdicts) {
    verdicts.any(it => has_run_out(it.quota.total, it.quota.supply, it.quota.ideal))
      or every verdict in verdicts { are_rounded(verdict.versions, verdict.quota) }
  }

  // A reason names only branches of this outline, whose own verdicts show that they ran out.
  claim if result is some(verdicts) {
    every verdict in verdicts {
      every named in named_by(verdict) {
        any other in verdicts { identical(other.quota, named) }
      }
    }
  }

  plan = try allocate(outline, paper)
  var verdicts = List<Verdict>()
  add_verdicts(edit verdicts, plan, [])
  proof follows_the_outline(plan)
  proof rounded_if_none_ran_out(plan)
  prove every verdict in verdicts {
    every named in named_by(verdict) {
      any entry in branches_of(plan) { identical(entry.0, named) }
    }
  } by {
    is_listed(named, plan)
  }

  verdicts
}

// If the branch is over its share, `spent` has the branches that it's making up for.
fn add_verdicts(edit verdicts: List<Verdict>, plan: Plan, spent: List<Quota>) {
  proved require have_run_out(spent)
  proved require not is_over(plan.quota.total, plan.quota.ideal) or not spent.is_empty()
  spec before = (old verdicts).map(it => (it.quota, it.versions))
  claim identical(verdicts.map(it => (it.quota, it.versions)), before + branches_of(plan))
  claim every i, verdict in verdicts {
    if i < (old verdicts).size {
      identical(verdict, (old verdicts)[i])
    } else {
      names_only(verdict, spent, plan)
    }
  }

  verdicts.push(verdict_on(plan, spent))
  spent_inside = spent_around_parts(plan.quota, spent)
  for i, part in plan.parts {
    invariant identical(
      verdicts.map(it => (it.quota, it.versions)),
      before + [(plan.quota, plan.versions)] + plan.parts[..i].flat_map(done => branches_of(done)),
    )

    invariant every j, verdict in verdicts {
      if j < (old verdicts).size {
        identical(verdict, (old verdicts)[j])
      } else {
        names_only(verdict, spent, plan)
      }
    }

    add_verdicts(edit verdicts, part, spent_inside)
  }
}

// A part makes up for its siblings that have run out, and for whatever its parent makes up for.
fn spent_around_parts(parent: Quota, spent: List<Quota>) -> List<Quota> {
  proved require have_run_out(spent)
  proved require not is_over(parent.total, parent.ideal) or not spent.is_empty()
  claim have_run_out(result)
  claim every named in result { is_among(named, spent) or is_among(named, parent.parts) }
  claim every part in parent.parts { not is_over(part.total, part.ideal) or not result.is_empty() }

  siblings = parent.parts.filter(
    part => part.total == part.supply and part.total * part.ideal.bottom < part.ideal.top
  )
  is_parent_over = (parent.total - 1) * parent.ideal.bottom >= parent.ideal.top
  if is_parent_over { siblings + spent } else { siblings }
}

fn verdict_on(plan: Plan, spent: List<Quota>) -> Verdict {
  proved require have_run_out(spent)
  proved require not is_over(plan.quota.total, plan.quota.ideal) or not spent.is_empty()
  claim identical(result.quota, plan.quota) and result.versions == plan.versions
  claim every named in named_by(result) { is_among(named, spent) }

  (quota, versions) = (plan.quota, plan.versions)
  one_question = quota.ideal.bottom * quota.paper.versions
  off_share: Reason? = if versions.any(mix => (mix.total() + 1) * one_question < quota.ideal.top) {
    :ran_out
  } else if versions.any(mix => (mix.total() - 1) * one_question > quota.ideal.top) {
    :covers_for(spent)
  } else {
    none
  }

  is_thin =
    quota.branch.is_reported and versions.any(mix => mix.total() < quota.paper.score_minimum)
  proof supply_follows_the_stock(quota.branch, quota.paper)
  Verdict { quota, versions, off_share, is_thin }
}

pub fn Verdict.branch(self) -> read Branch { @quota.branch }

pub fn Verdict.counts(self) -> List<Size> { @versions.map(mix => mix.total()) }

pub fn Verdict.fewest(self) -> Size { @counts().min() else panic("there's a version") }

pub fn Verdict.most(self) -> Size { @counts().max() else panic("there's a version") }

// The branch's ideal number of questions in one version.
pub fn Verdict.ideal(self) -> Fraction {
  claim result.top == @quota.ideal.top
  claim result.bottom == @quota.ideal.bottom * @quota.paper.versions

  @quota.ideal.over(@versions.size)
}
