// Looks over every branch of a plan, and flags those that are off their share or too thin to score.
import ./allocate { allocate }
import ./causes {
  Cause, Pressures, accounts_for, can_blame, causes_of, come_from, has_cause, is_inside,
  pressures_inside,
}
import ./fraction { Fraction }
import ./guarantee { Bound }
import ./mix { Mix }
import ./outline { Branch, guarantees_in, questions_under }
import ./paper { Paper }
import ./plan { Plan, fits, is_asked, keeps }
import ./quota { Quota, ideals_from, is_short, parts_add_up, supply_follows_the_stock }
import ./room { only_the_bank_limits }

part proofs/review

pub type Verdict {
  pub readonly quota: Quota,
  pub readonly versions: List<Mix>,
  pub readonly is_off_share: Bool,
  // Why it doesn't have its ideal, nearest first. There are none if that's only from rounding.
  pub readonly causes: List<Cause>,
  pub readonly is_thin: Bool,
}
  claim @versions.size == @quota.paper.versions
  claim @versions.sum(mix => mix.easy + mix.medium + mix.hard) == @quota.total
  claim not @quota.branch.parts.is_empty() or fits(@versions, @quota.branch.stock, @quota.paper)
  claim keeps(@versions, @quota.branch.guarantee)
  claim if @quota.paper.asks_every_topic and @quota.branch.parts.is_empty() { is_asked(@versions) }
  // No version asks two more of a branch's questions than another does.
  claim every mix in @versions {
    every other in @versions {
      mix.easy + mix.medium + mix.hard <= other.easy + other.medium + other.hard + 1
    }
  }
  // A branch is flagged just when some version is more than one question from its ideal.
  claim @is_off_share == any mix in @versions { is_under(mix, @quota) or is_above(mix, @quota) }
  // It has a reason if it's flagged, or goes unasked with a most of 0 or a whole question's worth.
  claim if @is_off_share { not @causes.is_empty() }
  claim if @quota.total == 0 and is_short(0, @quota.ideal) { not @causes.is_empty() }
  claim if @quota.branch.guarantee.most == 0 and @quota.ideal.top > 0 { not @causes.is_empty() }
  claim not @causes.is_empty() or are_rounded(@versions, @quota)
  // One that has run out is told so.
  claim if can_blame(@quota, :bank) {
    any cause in @causes { identical(cause.quota, @quota) and cause.limit == :bank }
  }
  // What a reason can say of this branch is true of the counts that are shown.
  claim if can_blame(@quota, :bank) { uses_every_question(@versions, @quota.branch, @quota.paper) }
  claim if can_blame(@quota, :most) { has_exactly(@versions, @quota.branch.guarantee.most) }
  claim if can_blame(@quota, :least) { has_exactly(@versions, @quota.branch.guarantee.least) }
  claim if can_blame(@quota, :turn) { @versions.sum(mix => mix.easy + mix.medium + mix.hard) == 1 }
  claim @is_thin
    == (@quota.branch.is_reported and any mix in @versions {
      mix.easy + mix.medium + mix.hard < @quota.paper.score_minimum
    })

// A quota's ideal is for all the versions together, so one version's is that over their number.
pub spec fn is_under(mix: Mix, quota: Quota) -> Bool {
  (mix.easy + mix.medium + mix.hard + 1) * quota.paper.versions * quota.ideal.bottom
    < quota.ideal.top
}

pub spec fn is_above(mix: Mix, quota: Quota) -> Bool {
  (mix.easy + mix.medium + mix.hard - 1) * quota.paper.versions * quota.ideal.bottom
    > quota.ideal.top
}

pub spec fn are_rounded(versions: [Mix], quota: Quota) -> Bool {
  one_question = quota.paper.versions * quota.ideal.bottom
  every mix in versions {
    count = mix.easy + mix.medium + mix.hard
    (count - 1) * one_question < quota.ideal.top < (count + 1) * one_question
  }
}

// Versions that share questions each ask all of the branch's. Others ask them all between them.
pub spec fn uses_every_question(versions: [Mix], branch: Branch, paper: Paper) -> Bool {
  if paper.reuses_questions {
    every mix in versions { mix.easy + mix.medium + mix.hard == questions_under(branch) }
  } else {
    versions.sum(mix => mix.easy + mix.medium + mix.hard) == questions_under(branch)
  }
}

pub spec fn has_exactly(versions: [Mix], bound: Bound?) -> Bool {
  bound is some(count) and every mix in versions { mix.easy + mix.medium + mix.hard == count }
}

pub spec fn is_spent_if_short(quota: Quota) -> Bool {
  quota.total == quota.supply or not is_short(quota.total, quota.ideal)
}

pub spec fn is_blameless(quota: Quota) -> Bool {
  not can_blame(quota, :bank)
    and not can_blame(quota, :most)
    and not can_blame(quota, :least)
    and not can_blame(quota, :turn)
}

// Each branch's quota and counts, in reading order.
pub spec fn branches_of(plan: Plan) -> [(Quota, List<Mix>)] {
  [(plan.quota, plan.versions)] + plan.parts.flat_map(part => branches_of(part))
}

// Returns a verdict for each branch in reading order, beginning with the whole paper, or none if
// there's no allocation.
pub fn review(outline: Branch, paper: Paper) -> List<Verdict>? {
  claim terminates
  claim match allocate(outline, paper) {
    some(plan) => result is some(verdicts)
      and identical(verdicts.map(it => (it.quota, it.versions)), branches_of(plan))
    none => result is none
  }

  // Every branch of the outline has its verdict, which is judged by its true ideal.
  claim if result is some(verdicts) {
    identical(
      verdicts.map(it => (it.quota.branch, Int(it.quota.ideal.top), Int(it.quota.ideal.bottom))),
      ideals_from(outline, paper.length * paper.versions, 1),
    ) and every verdict in verdicts { verdict.quota.paper == paper }
  }

  // Unless something ran out or a guarantee or a turn can be blamed, every count is its ideal
  // rounded.
  claim if result is some(verdicts) {
    verdicts.any(it => not is_blameless(it.quota))
      or every verdict in verdicts { are_rounded(verdict.versions, verdict.quota) }
  }

  // Without guarantees or turns, a branch is a whole question short only if it has used all it has.
  claim if result is some(verdicts) and guarantees_in(outline) == 0 and not paper.asks_every_topic {
    every verdict in verdicts { is_spent_if_short(verdict.quota) }
  }

  // A reason names only branches of this outline, whose own verdicts show that it's true.
  claim if result is some(verdicts) {
    every verdict in verdicts {
      every cause in verdict.causes {
        any other in verdicts { identical(other.quota, cause.quota) }
      }
    }
  }

  plan = try allocate(outline, paper)
  var verdicts = List<Verdict>()
  add_verdicts(edit verdicts, plan, Pressures {})
  proof follows_the_outline(plan)
  proof short_only_if_spent(plan)
  prove every verdict in verdicts {
    every cause in verdict.causes {
      any entry in branches_of(plan) { identical(entry.0, cause.quota) }
    }
  } by {
    has_an_entry(cause.quota, plan)
  }

  proof rounded_if_blameless(verdicts)
  verdicts
}

fn add_verdicts(edit verdicts: List<Verdict>, plan: Plan, around: Pressures) {
  proved require accounts_for(around, plan.quota)
  spec before = (old verdicts).map(it => (it.quota, it.versions))
  claim identical(verdicts.map(it => (it.quota, it.versions)), before + branches_of(plan))
  claim every i, verdict in verdicts {
    if i < (old verdicts).size {
      identical(verdict, (old verdicts)[i])
    } else {
      come_from(verdict.causes, plan.quota, around)
    }
  }

  own = verdict_on(plan, around)
  inside = pressures_inside(plan.quota, own.causes)
  verdicts.push(own)
  for i, part in plan.parts {
    invariant identical(
      verdicts.map(it => (it.quota, it.versions)),
      before + [(plan.quota, plan.versions)] + plan.parts[..i].flat_map(done => branches_of(done)),
    )

    invariant every j, verdict in verdicts {
      if j < (old verdicts).size {
        identical(verdict, (old verdicts)[j])
      } else {
        come_from(verdict.causes, plan.quota, around)
      }
    }

    add_verdicts(edit verdicts, part, inside)
  }
}

fn verdict_on(plan: Plan, around: Pressures) -> Verdict {
  proved require accounts_for(around, plan.quota)
  claim identical(result.quota, plan.quota) and result.versions == plan.versions
  claim result.causes.is_empty() == not has_cause(plan.quota)
  claim come_from(result.causes, plan.quota, around)

  (quota, versions) = (plan.quota, plan.versions)
  one_question = quota.ideal.bottom * quota.paper.versions
  is_off_share =
    versions.any(mix => (mix.total() * one_question - quota.ideal.top).abs() > one_question)
  is_thin =
    quota.branch.is_reported and versions.any(mix => mix.total() < quota.paper.score_minimum)
  proof supply_follows_the_stock(quota.branch, quota.paper)
  prove has_cause(quota) or are_rounded(versions, quota)
  prove not is_off_share or not are_rounded(versions, quota)
  Verdict { quota, versions, is_off_share, causes: causes_of(quota, around), is_thin }
}

pub fn Verdict.branch(self) -> read Branch { @quota.branch }

pub fn Verdict.counts(self) -> List<Size> { @versions.map(mix => mix.total()) }

pub fn Verdict.fewest(self) -> Size { @counts().min() else panic("there's a version") }

// The branch's ideal number of questions in one version.
pub fn Verdict.ideal(self) -> Fraction {
  claim result.top == @quota.ideal.top
  claim result.bottom == @quota.ideal.bottom * @quota.paper.versions

  @quota.ideal.over(@versions.size)
}
