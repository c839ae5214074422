// A draft is a plan that's been flattened to its topics, so that it's easy to rearrange. Nothing is
// proved about a draft. It counts only once `Plan.rearranged` has checked it.
import ./mix { Mix }
import ./plan { Plan }

pub data Topic {
  // The numbers of the branches that hold it, from the whole paper down to the topic itself.
  path: List<Size>,
  // How many places it can fill at each difficulty.
  supply: Mix,
  versions: List<Mix>,
}

pub data Draft { topics: List<Topic> = [], branch_count: Size = 0 }

pub fn Draft.of(plan: Plan) -> Draft {
  var draft = Draft {}
  draft.add(plan, [])
  draft
}

fn Draft.add(edit self, plan: Plan, above: List<Size>) {
  path = above + [@branch_count]
  @branch_count += 1
  for part in plan.parts { @add(part, path) }
  if not plan.parts.is_empty() { return }

  (paper, stock) = (plan.quota.paper, plan.quota.branch.stock)
  supply = Mix {
    easy: paper.reach(stock.easy),
    medium: paper.reach(stock.medium),
    hard: paper.reach(stock.hard),
  }

  @topics.push(Topic { path, supply, versions: plan.versions })
}
