// Picks the callers that are worth showing for a slowdown, as a tree that's listed depth first.
import ./comparison { Comparison }
import ./tracing { CallGraph, Share, Source }

// At each fork, the largest share is followed, and up to two more if each is a twentieth of the
// whole.
const max_branches = 3
const smallest_fraction = 20

// `others` stands for that many callers with small shares.
pub type Callers = one(Source) | others(Size)

pub data Step {
  depth: Size,  // This is 0 for a direct caller.
  callers: Callers,
  added: Int,
  is_estimated: Bool,
  is_cut_off: Bool = false,  // It has callers of its own, beyond the depth that was asked for.
}

pub fn follow(compared: Comparison, calls: CallGraph, culprit: Size, max_depth: Int) -> List<Step> {
  smallest = compared.changes[culprit].added() / smallest_fraction
  var pending = steps_for(calls.direct_shares(compared, culprit), 0, smallest).reversed()
  var trail = List<Step>(), path: List<Size> = [culprit], on_path = Set.of(path)
  while pending.pop() is some(step) {
    var above = List<Step>()
    if step.added > 0 and step.callers is :one(:member(id)) {
      for group in path.split_off(step.depth + 1) { _ = on_path.swap_remove(group) }
      path.push(id.group)
      on_path.add(id.group)
      share = Share { source: :member(id), added: step.added, is_estimated: step.is_estimated }
      above = steps_for(calls.shares_above(id.group, share, on_path), step.depth + 1, smallest)
    }

    is_cut_off = step.depth + 1 >= max_depth and not above.is_empty()
    trail.push(Step { ..step, is_cut_off })
    if not is_cut_off { pending.append(above.reversed()) }
  }

  trail
}

fn steps_for(shares: [Share], depth: Size, smallest: Int) -> List<Step> {
  // That the outermost function has no caller goes without saying.
  if shares is [Share { source: :top_level, .. }] { return [] }

  ranked = shares.filter(share => share.added != 0).sorted_by(share => -share.added.abs())
  var steps = List<Step>()
  for share in ranked.first_items(max_branches) {
    if not steps.is_empty() and share.added.abs() < smallest { break }
    steps.push(Step {
      depth,
      callers: :one(share.source),
      added: share.added,
      is_estimated: share.is_estimated,
    })
  }

  rest = ranked[steps.size..]
  if not rest.is_empty() {
    added = rest.sum(share => share.added)
    is_estimated = rest.any(share => share.is_estimated)
    steps.push(Step { depth, callers: :others(rest.size), added, is_estimated })
  }

  steps
}
