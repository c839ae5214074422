// A draft is a plan that's been flattened to its topics, so that it's easy to rearrange. Nothing is
// proved about a draft's counts. They're used only once `Plan.rearranged` has checked them.
import ./mix { Mix }
import ./plan { Plan }

pub type Topic {
  // The numbers of the branches that hold it, from the whole paper down to the topic itself.
  pub readonly path: List<Size>,
  // How many places it can fill at each difficulty.
  pub readonly supply: Mix,
  pub versions: List<Mix>,
}
  claim starts_at_the_whole(@path)

// The whole paper is number 0, and a path has it just once.
pub spec fn starts_at_the_whole(path: [Size]) -> Bool {
  not path.is_empty() and every i, branch in path { (branch == 0) == (i == 0) }
}

pub data Draft { topics: List<Topic> = [], branch_count: Size = 0 }

pub fn Draft.of(plan: Plan) -> Draft {
  var draft = Draft {}
  draft.add(plan, [])
  draft
}

fn Draft.add(edit self, plan: Plan, above: List<Size>) {
  proved require if @branch_count == 0 { above.is_empty() } else { starts_at_the_whole(above) }
  claim @branch_count > 0

  path = above + [@branch_count]
  @branch_count += 1
  for part in plan.parts { @add(part, path) }
  if not plan.parts.is_empty() { return }

  (paper, stock) = (plan.quota.paper, plan.quota.branch.stock)
  supply = Mix {
    easy: paper.reach(stock.easy),
    medium: paper.reach(stock.medium),
    hard: paper.reach(stock.hard),
  }

  @topics.push(Topic { path, supply, versions: plan.versions })
}
