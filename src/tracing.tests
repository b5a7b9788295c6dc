import ./naming { name_of }
import ./profile { Profile }
import ./recording { Sample, ms, run_of, sampled, stack_of, without_caller_times }

fn group_named(compared: Comparison, name: Str) -> Size {
  position = compared.after.profile.functions.find_where(function => function.site.name == name)
  compared.after.group_of[position else panic("no such function")]
}

// Describes each share, as in "load ~30" for an estimated 30 ms.
fn described(compared: Comparison, shares: [Share]) -> List<Text> {
  shares
    .map(share => {
      name = match share.source {
        :member(id) => name_of(compared.members[id.group][id.index], compared)
        :top_level => "top"
      }

      "{name} {if share.is_estimated { "~" } else { "" }}{share.added / ms}"
    })
    .sorted()
}

fn direct(name: Str, before: Profile, after: Profile) -> List<Text> {
  compared = Comparison(before, after)
  described(compared, CallGraph(compared).direct_shares(compared, group_named(compared, name)))
}

fn above(name: Str, before: [Text], after: [Text], is_estimated: Bool = false) -> List<Text> {
  compared = Comparison(run_of(before), run_of(after))
  below = Share { source: :top_level, added: 120 * ms, is_estimated }
  described(compared, CallGraph(compared).shares_above(group_named(compared, name), below, Set()))
}

test "direct callers' shares are measured, and needn't follow their calls" {
  before = run_of(["a f 99 10", "b f 1 10", "f 1 10"])
  after = run_of(["a f 99 5", "b f 1 70", "f 1 12"])
  expect direct("f", before, after) == ["a -5", "b 60", "top 2"]
}

test "a recursion's shares are measured unless it also waits for others" {
  before: List<Text> = ["a f g f 1 10", "b g f 1 10"]
  expect direct("f", run_of(before), run_of(["a f g f 1 40", "b g f 1 20"])) == ["a 30", "b 10"]
  expect direct("f", run_of(before), run_of(["a f g f 1 40", "b g f 1 20", "b g log 1 20"]))
    == ["a ~20", "b ~20"]
}

test "if callers were only counted, their shares are estimated" {
  before = without_caller_times(run_of(["a f 3 10", "b f 1 10"]))
  after = without_caller_times(run_of(["a f 3 10", "b f 1 50"]))
  expect direct("f", before, after) == ["a ~30", "b ~10"]
}

test "an only caller gets the whole share, which stays as sure as it was" {
  expect above("f", ["a f g 1 1"], ["a f g 1 121"]) == ["a 120"]
  expect above("f", ["a f g 1 1"], ["a f g 1 121"], is_estimated: true) == ["a ~120"]
}

test "several callers share by how much longer they waited, or else by how long" {
  before: List<Text> = ["a f g 1 900", "b f g 1 10", "c f g 1 10"]
  expect above("f", before, ["a f g 1 900", "b f g 1 100", "c f g 1 40"])
    == ["a ~0", "b ~90", "c ~30"]
  expect above("f", before, ["a f g 1 20", "b f g 1 10", "c f g 1 10"])
    == ["a ~60", "b ~30", "c ~30"]
}

test "a caller isn't given a share for what its callee did itself" {
  expect above("f", ["a f g 1 10", "b f 1 10"], ["a f g 1 130", "b f 1 900"]) == ["a ~120", "b ~0"]
}

// The own time in a group, on the stacks that last entered it from this source.
fn time_from(
  source: Source,
  group: Size,
  members: [List<Member>],
  run: Run,
  samples: [Sample],
  is_after: Bool,
) -> Int {
  samples.sum(sample => {
    positions = stack_of(sample).sites.map(site => {
      run.profile.functions.find_where(function => function.site == site)
        else panic("it was recorded")
    })

    outside = positions.last_where(position => run.group_of[position] != group)
    is_from_source = match source {
      :top_level => outside is none
      :member(id) => {
        found = members[id.group][id.index].found
        outside is some(caller) and (if is_after { found.after } else { found.before }).has(caller)
      }
    }

    if is_from_source and run.group_of[positions[positions.size - 1]] == group {
      Int(sample.own)
    } else {
      0
    }
  })
}

test "a share that isn't labeled as an estimate is what the stacks really took" (
  earlier: List<Sample>,
  later: List<Sample>,
) {
  compared = Comparison(sampled(earlier), sampled(later))
  calls = CallGraph(compared)
  for group, change in compared.changes {
    if change.added() <= 0 { continue }
    shares = calls.direct_shares(compared, group)
    expect shares.sum(share => share.added) == change.added()
    for share in shares.filter(share => not share.is_estimated) {
      expect share.added
        == time_from(share.source, group, compared.members, compared.after, later, true)
          - time_from(share.source, group, compared.members, compared.before, earlier, false)
    }
  }
}
