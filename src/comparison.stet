// Lines up two runs as groups. A group is one matched function, or all those of a recursion.
part proofs/comparison

import ./change { Change, Usage }
import ./grouping { Grouping, splits_no_recursion }
import ./matching { Match, follows_moves, marks_guess, times_after, times_before }
import ./profile { Function, Profile }

pub data Member { found: Match, change: Change }

// These lists have the number of each function's match, and of its group.
pub data Run { profile: Profile, match_of: List<Size>, group_of: List<Size> }

pub type Comparison {
  pub readonly before: Run,
  pub readonly after: Run,

  // These have an item for each group.
  pub readonly members: List<List<Member>>,
  pub readonly changes: List<Change>,
}
  claim @members.size == @changes.size

  // No recorded time is lost or counted twice.
  claim @changes.sum(change => change.before.time) == @before.profile.recorded
  claim @changes.sum(change => change.after.time) == @after.profile.recorded

  // A group is only charged for its own functions' own time, and never for waiting.
  claim every group, change in @changes {
    change.before.time == own_time_in(group, @before.profile.functions, @before.group_of)
      and change.after.time == own_time_in(group, @after.profile.functions, @after.group_of)
  }

spec fn own_time_in(bucket: Int, functions: [Function], bucket_of: [Size]) -> Int {
  range_list(0, functions.size).sum(at => {
    if bucket_of.get(at) == bucket { functions[at].times.own } else { 0 }
  })
}

spec fn calls_in(bucket: Int, functions: [Function], bucket_of: [Size]) -> Int {
  range_list(0, functions.size).sum(at => {
    if bucket_of.get(at) == bucket { functions[at].calls } else { 0 }
  })
}

spec fn groups_recursions(run: Run) -> Bool {
  run.group_of.size == run.profile.functions.size
    and run.match_of.size == run.group_of.size
    and every a, a_group in run.group_of {
      every b, b_group in run.group_of {
        if run.profile.recurse_together(a, b) { a_group == b_group }
      }
    }
}

spec fn groups_matches(one: Run, other: Run) -> Bool {
  every a, a_match in one.match_of {
    every b, b_match in other.match_of {
      if a_match == b_match { one.group_of.get(a) == other.group_of.get(b) }
    }
  }
}

spec fn splits_no_group(chosen: Set<Size>, one: Run, other: Run) -> Bool {
  every a, a_match in one.match_of {
    every b, b_match in other.match_of {
      if one.group_of.get(a) == other.group_of.get(b) { chosen.has(a_match) == chosen.has(b_match) }
    }
  }
}

// Whether these functions are in this group, and a lone one's figures are its own.
spec fn is_side(positions: [Size], usage: Usage, group: Int, run: Run) -> Bool {
  every position in positions {
    position < run.profile.functions.size
      and run.group_of.get(position) == group
      and if positions.size == 1 {
        function = run.profile.functions[position]
        usage.calls == function.calls and usage.time == function.times.own
      }
  }
}

spec fn is_member(member: Member, group: Int, before: Run, after: Run) -> Bool {
  follows_moves(member.found, before.profile, after.profile)
    and marks_guess(member.found, before.profile, after.profile)
    and is_side(member.found.before, member.change.before, group, before)
    and is_side(member.found.after, member.change.after, group, after)
}

pub fn Comparison.new(take before: Profile, take after: Profile) -> Comparison {
  claim result.before.profile == old before and result.after.profile == old after

  // What's proved of the matches holds of the members, which are what the report shows.
  claim every group, members in result.members {
    every member in members { is_member(member, group, result.before, result.after) }
  }

  // Mutually recursive functions are one group, and so are those that were matched with each other.
  claim groups_recursions(result.before) and groups_recursions(result.after)
  claim groups_matches(result.before, result.before) and groups_matches(result.after, result.after)
  claim groups_matches(result.before, result.after)

  // Nothing else shares a group: a set of matches that splits a group has to split a recursion.
  claim every chosen: Set<Size> {
    if splits_no_recursion(chosen, result.before.profile, result.before.match_of)
        and splits_no_recursion(chosen, result.after.profile, result.after.match_of) {
      splits_no_group(chosen, result.before, result.before)
        and splits_no_group(chosen, result.after, result.after)
        and splits_no_group(chosen, result.before, result.after)
    }
  }

  matches = matching.match_runs(before, after)
  before_sides = matches.map(found => copy found.before)
  after_sides = matches.map(found => copy found.after)
  prove every position: Size {
    times_in(before_sides, position) == times_before(matches, position)
  }

  prove every position: Size {
    times_in(after_sides, position) == times_after(matches, position)
  }

  before_match = match_numbers(before, before_sides)
  after_match = match_numbers(after, after_sides)

  Grouping { group_of, count: group_count } =
    Grouping(before, before_match, after, after_match, matches.size)
  tallies = tally_both(before, before_match, after, after_match, matches.size)
  before_group = before_match.map(number => group_of[number])
  after_group = after_match.map(number => group_of[number])
  changes = tally_both(before, before_group, after, after_group, group_count)
  earlier = Run { profile: before, match_of: before_match, group_of: before_group }
  later = Run { profile: after, match_of: after_match, group_of: after_group }

  var members = List.filled(group_count, List<Member>())
  for number, change in tallies {
    invariant every group, placed in members {
      every member in placed { is_member(member, group, earlier, later) }
    }

    member = Member { found: matches[number], change }
    proof tallied_side(matches[number].before, change.before, number, group_of, earlier)
    proof tallied_side(matches[number].after, change.after, number, group_of, later)
    prove is_member(member, group_of[number], earlier, later)
    members[group_of[number]].push(member)
  }

  Comparison { before: earlier, after: later, members, changes }
}

// Lists all the groups' members, so that a match's number is its member's position.
pub fn Comparison.members_by_match(self) -> List<Member> {
  @members.flat_map(members => copy members).sorted_by(member => {
    if member.found.after.first() is some(position) {
      @after.match_of[position]
    } else {
      @before.match_of[member.found.before[0]]
    }
  })
}

// Given each match's functions, returns each function's match.
fn match_numbers(run: Profile, sides: [List<Size>]) -> List<Size> {
  proved require every position: Size { times_in(sides, position) <= 1 }
  claim result.size == run.functions.size
  claim every number, side in sides { is_numbered(side, number, result) }

  var numbers: List<Size?> = List.filled(run.functions.size, none)
  for number, side in sides {
    invariant every position, mark in numbers {
      if mark is some(done) { done < number and sides[done].has(position) }
    }

    invariant every done in 0..number {
      every position in sides[done] { position < numbers.size and numbers[position] == done }
    }

    prove every done in 0..number {
      every position in sides[done] {
        if side.has(position) { times_in(sides, position) >= 2 }
      }
    }

    for position in side { numbers[position] = number }
  }

  numbers.map(number => number else panic("every function is in a match"))
}

fn tally_both(
  before: Profile,
  before_buckets: [Size],
  after: Profile,
  after_buckets: [Size],
  count: Size,
) -> List<Change> {
  earlier = tally(before.functions, before_buckets, count)
  later = tally(after.functions, after_buckets, count)
  List.filled_by(count, bucket => Change { before: earlier[bucket], after: later[bucket] })
}

fn tally(functions: [Function], bucket_of: [Size], count: Size) -> List<Usage> {
  claim result.size == count
  claim result.sum(usage => usage.time) == functions.sum(function => function.times.own)
  claim every bucket, usage in result { usage.time == own_time_in(bucket, functions, bucket_of) }
  claim every bucket, usage in result { usage.calls == calls_in(bucket, functions, bucket_of) }

  var usages = List.filled(count, Usage {})
  for position, function in functions {
    edit usage = usages[bucket_of[position]]
    usage.calls += function.calls
    usage.time += function.times.own
  }

  usages
}
