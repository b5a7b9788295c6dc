// Lines up two runs as groups. A group is one matched function, or all those of a recursion.
import graph
import ./change { Change, Usage }
import ./matching { Match }
import ./profile { Function, Profile }

pub data Member { found: Match, change: Change }

// `group_of` has the number of each function's group.
pub data Run { profile: Profile, group_of: List<Size> }

pub type Comparison {
  pub readonly before: Run,
  pub readonly after: Run,

  // These have an item for each group.
  pub readonly members: List<List<Member>>,
  pub readonly changes: List<Change>,
}
  // No recorded time is lost or counted twice.
  claim @changes.sum(change => change.before.own) == @before.profile.recorded
  claim @changes.sum(change => change.after.own) == @after.profile.recorded

  // A group is only charged for its own functions' own time, and never for waiting.
  claim every group, change in @changes {
    change.before.own == own_time_in(group, @before.profile.functions, @before.group_of)
      and change.after.own == own_time_in(group, @after.profile.functions, @after.group_of)
  }

spec fn own_time_in(bucket: Int, functions: [Function], bucket_of: [Size]) -> Int {
  range_list(0, functions.size).sum(at => {
    if bucket_of.get(at) == bucket { functions[at].times.own } else { 0 }
  })
}

pub fn Comparison.new(take before: Profile, take after: Profile) -> Comparison {
  claim result.before.profile.total == (old before).total
  claim result.after.profile.total == (old after).total

  matches = matching.match_runs(before, after)
  before_match = match_numbers(before, matches.map(found => copy found.before))
  after_match = match_numbers(after, matches.map(found => copy found.after))

  // Cycles are found in each run by itself. If f calls g in one and g calls f in the other, neither
  // recursed.
  var recursions = graph.UnionFind.new()
  join_cycles(edit recursions, before, before_match)
  join_cycles(edit recursions, after, after_match)
  (group_of, group_count) = numbered(recursions.labels(matches.size))

  var members = List.filled(group_count, List<Member>())
  for number, change in tally_both(before, before_match, after, after_match, matches.size) {
    members[group_of[number]].push(Member { found: matches[number], change })
  }

  before_group = before_match.map(number => group_of[number])
  after_group = after_match.map(number => group_of[number])
  changes = tally_both(before, before_group, after, after_group, group_count)
  Comparison {
    before: Run { profile: before, group_of: before_group },
    after: Run { profile: after, group_of: after_group },
    members,
    changes,
  }
}

// Given each match's functions, returns each function's match.
fn match_numbers(run: Profile, sides: [List<Size>]) -> List<Size> {
  var numbers: List<Size?> = List.filled(run.functions.size, none)
  for number, side in sides {
    for position in side { numbers[position] = number }
  }

  numbers.map(number => number else panic("every function is in a match"))
}

fn join_cycles(edit recursions: graph.UnionFind, run: Profile, match_of: [Size]) {
  roots = run.cycle_roots()
  for position, number in match_of { _ = recursions.union(number, match_of[roots[position]]) }
}

// Numbers the labels from 0 with no gaps, and says how many there are.
fn numbered(labels: [Size]) -> (List<Size>, Size) {
  var numbers = Map<Size, Size>()
  for label in labels {
    if not numbers.has(label) { numbers[label] = numbers.size }
  }

  (labels.map(label => numbers.get(label) else panic("it was just numbered")), numbers.size)
}

fn tally_both(
  before: Profile,
  before_buckets: [Size],
  after: Profile,
  after_buckets: [Size],
  count: Size,
) -> List<Change> {
  earlier = tally(before.functions, before_buckets, count)
  later = tally(after.functions, after_buckets, count)
  List.filled_by(count, bucket => Change { before: earlier[bucket], after: later[bucket] })
}

fn tally(functions: [Function], bucket_of: [Size], count: Size) -> List<Usage> {
  claim result.size == count
  claim result.sum(usage => usage.own) == functions.sum(function => function.times.own)
  claim every bucket, usage in result { usage.own == own_time_in(bucket, functions, bucket_of) }

  var usages = List.filled(count, Usage {})
  for position, function in functions {
    edit usage = usages[bucket_of[position]]
    usage.calls += function.calls
    usage.own += function.times.own
  }

  usages
}
