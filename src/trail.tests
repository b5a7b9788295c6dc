import ./naming { name_of }
import ./recording { Sample, ms, run_of, sampled }

// Describes the trail from f, with a dot for each level.
fn trail_of(before: [Text], after: [Text], max_depth: Int = 9) -> List<Text> {
  compared = Comparison(run_of(before), run_of(after))
  functions = compared.after.profile.functions
  culprit = functions.find_where(function => function.site.name == "f") else panic("no f")
  follow(compared, CallGraph(compared), compared.after.group_of[culprit], max_depth).map(step => {
    name = match step.callers {
      :one(:member(id)) => name_of(compared.members[id.group][id.index], compared)
      :one(:top_level) => "top"
      :others(count) => "{count} others"
    }

    estimate = if step.is_estimated { "~" } else { "" }
    cut = if step.is_cut_off { " cut" } else { "" }
    "{".".repeat(step.depth)}{name} {estimate}{step.added / ms}{cut}"
  })
}

test "shares are estimated from the first fork above a direct caller" {
  before: List<Text> = ["main a load f 1 10", "main b load f 1 10"]
  after: List<Text> = ["main a load f 1 40", "main b load f 1 80"]
  expect trail_of(before, after) == ["load 100", ".b ~70", "..main ~70", ".a ~30", "..main ~30"]
  expect trail_of(before, after, max_depth: 2) == ["load 100", ".b ~70 cut", ".a ~30 cut"]
}

test "small shares are put together, and a caller that saved time isn't followed" {
  expect trail_of(
    ["m a f 1 0", "m b f 1 50", "m c f 1 0", "m d f 1 0"],
    ["m a f 1 200", "m b f 1 0", "m c f 1 2", "m d f 1 1"],
  ) == ["a 200", ".m 200", "b -50", "2 others 3"]
}

test "a call that changed direction doesn't lead in a circle" {
  expect trail_of(["m f g 1 0"], ["m g f 1 10"]) == ["g 10", ".m ~10"]
}

test "the callers under a step add up to it" (earlier: List<Sample>, later: List<Sample>) {
  compared = Comparison(sampled(earlier), sampled(later))
  calls = CallGraph(compared)
  for group, change in compared.changes {
    if change.added() <= 0 { continue }
    trail = follow(compared, calls, group, 99)
    if not trail.is_empty() {
      expect trail.filter(step => step.depth == 0).sum(step => step.added) == change.added()
    }

    for at, step in trail {
      rest = trail[at + 1..]
      branch = rest[..(rest.find_where(next => next.depth <= step.depth) else rest.size)]
      if branch.is_empty() { continue }
      expect branch.filter(next => next.depth == step.depth + 1).sum(next => next.added)
        == step.added
      expect not step.is_estimated or branch.all(next => next.is_estimated)
    }
  }
}
