// A plan says how many easy, medium and hard questions each branch has in each version. The claims
// on its type hold for every branch in it, however the plan was made.
import ./apportion { Demand, apportion }
import ./deal { a_run_is_dealt_evenly, a_run_is_dealt_in_full, deal, dealt, is_even_share }
import ./guarantee { Guarantee }
import ./mix { Mix, add_up }
import ./paper { Paper }
import ./quota { Quota }

pub type Plan {
  pub readonly quota: Quota,
  pub readonly versions: List<Mix>,
  pub readonly parts: List<Plan>,
}
  claim @versions.size == @quota.paper.versions and @parts.size == @quota.parts.size
  claim every i, part in @parts { identical(part.quota, @quota.parts[i]) }
  // The counts add up, in each version and at each difficulty.
  claim @parts.is_empty() or is_sum_of(@versions, @parts)
  // No topic uses more questions of a difficulty than it has.
  claim not @parts.is_empty() or fits(@versions, @quota.branch.stock, @quota.paper)
  // The versions share the whole of the branch's quota, and differ by at most one question.
  claim @versions.sum(mix => mix.easy + mix.medium + mix.hard) == @quota.total
  claim every mix in @versions {
    is_even_share(mix.easy + mix.medium + mix.hard, @quota.total, @versions.size)
  }
  // Every version keeps the branch's guarantee.
  claim keeps(@versions, @quota.branch.guarantee)
  // If every topic has to be asked, each one is in some version.
  claim if @quota.paper.asks_every_topic and @parts.is_empty() { is_asked(@versions) }

pub spec fn is_asked(versions: [Mix]) -> Bool {
  any mix in versions { mix.easy + mix.medium + mix.hard > 0 }
}

pub spec fn keeps(versions: [Mix], guarantee: Guarantee) -> Bool {
  every mix in versions {
    count = mix.easy + mix.medium + mix.hard
    (guarantee.least else 0) <= count and if guarantee.most is some(most) { count <= most }
  }
}

pub spec fn is_sum_of(versions: [Mix], parts: [Plan]) -> Bool {
  every v, mix in versions {
    mix.easy == parts.sum(part => part.versions[v].easy)
      and mix.medium == parts.sum(part => part.versions[v].medium)
      and mix.hard == parts.sum(part => part.versions[v].hard)
  }
}

pub spec fn fits(versions: [Mix], stock: Mix, paper: Paper) -> Bool {
  if paper.reuses_questions {
    every mix in versions {
      mix.easy <= stock.easy and mix.medium <= stock.medium and mix.hard <= stock.hard
    }
  } else {
    versions.sum(mix => mix.easy) <= stock.easy
      and versions.sum(mix => mix.medium) <= stock.medium
      and versions.sum(mix => mix.hard) <= stock.hard
  }
}

// Deals a branch's quota to the versions, from position `start` of the pack.
pub fn Plan.dealt_from(quota: Quota, start: Size) -> Plan {
  claim identical(result.quota, quota)
  claim every v, mix in result.versions {
    mix.easy + mix.medium + mix.hard
      == dealt(start + quota.total, v, quota.paper.versions) - dealt(start, v, quota.paper.versions)
  }

  count = quota.paper.versions
  prove every v in 0..count {
    is_even_share(dealt(start + quota.total, v, count) - dealt(start, v, count), quota.total, count)
  } by {
    a_run_is_dealt_evenly(start, quota.total, v, count)
  }

  if quota.parts.is_empty() {
    return Plan { quota, versions: deal(closest_mix(quota), start, count), parts: [] }
  }

  var parts = List<Plan>(), next = start
  for i, part in quota.parts {
    invariant parts.size == i and next == start + quota.parts[..i].sum(done => done.total)
    invariant every j, done in parts {
      identical(done.quota, quota.parts[j]) and done.versions.size == count
    }

    invariant every v in 0..count {
      parts.sum(done => done.versions[v].easy)
          + parts.sum(done => done.versions[v].medium)
          + parts.sum(done => done.versions[v].hard)
        == dealt(next, v, count) - dealt(start, v, count)
    }

    parts.push(Plan.dealt_from(part, next))
    next += part.total
  }

  versions = sum_of(parts, count)
  proof a_run_is_dealt_in_full(start, quota.total, versions, count)
  Plan { quota, versions, parts }
}

// The same quotas with other counts. `topics` has each topic's versions, in the outline's order,
// and `next` is how many of them have been used. Returns none if the counts would break a rule.
pub fn Plan.rearranged(self, topics: [List<Mix>], edit next: Size) -> Plan? {
  claim if result is some(plan) { identical(plan.quota, @quota) }

  count = @versions.size
  var parts = List<Plan>()
  for i, part in @parts {
    invariant parts.size == i
    invariant every j, done in parts {
      identical(done.quota, @quota.parts[j]) and done.versions.size == count
    }

    parts.push(try part.rearranged(topics, edit next))
  }

  versions = if parts.is_empty() { try topics.get(next) } else { sum_of(parts, count) }
  if parts.is_empty() {
    next += 1
    if not is_in_stock(versions, @quota.branch.stock, @quota.paper) { return none }
  }

  if versions.size != count or not is_shared_evenly(versions, @quota.total) { return none }
  Plan { quota: @quota, versions, parts }
}

fn is_in_stock(versions: [Mix], stock: Mix, paper: Paper) -> Bool {
  if paper.reuses_questions { return versions.all(mix => mix.is_within(stock)) }
  add_up(versions).is_within(stock)
}

fn is_shared_evenly(versions: [Mix], total: Size) -> Bool {
  versions.sum(mix => mix.total()) == total
    and versions.all(mix => (mix.total() * versions.size - total).abs() < versions.size)
}

fn sum_of(parts: [Plan], count: Size) -> List<Mix> {
  proved require every part in parts { part.versions.size == count }
  claim result.size == count and is_sum_of(result, parts)

  List.filled_by(count, v => Mix {
    easy: parts.sum(part => part.versions[v].easy),
    medium: parts.sum(part => part.versions[v].medium),
    hard: parts.sum(part => part.versions[v].hard),
  })
}

// Splits a topic's quota by difficulty, as near to the paper's mix as its stock allows.
fn closest_mix(topic: Quota) -> Mix {
  proved require topic.parts.is_empty()
  spec uses = if topic.paper.reuses_questions { topic.paper.versions } else { 1 }
  spec stock = topic.branch.stock
  claim result.easy + result.medium + result.hard == topic.total
  claim result.easy <= stock.easy * uses
    and result.medium <= stock.medium * uses
    and result.hard <= stock.hard * uses

  (paper, available) = (topic.paper, topic.branch.stock)
  demands = [
    Demand { ideal: topic.total * paper.mix.easy, room: paper.reach(available.easy) },
    Demand { ideal: topic.total * paper.mix.medium, room: paper.reach(available.medium) },
    Demand { ideal: topic.total * paper.mix.hard, room: paper.reach(available.hard) },
  ]
  counts = apportion(topic.total, demands, 100)
  Mix { easy: counts[0], medium: counts[1], hard: counts[2] }
}
