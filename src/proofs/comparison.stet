// Shows that what's tallied under a match's number is that match's functions, and no others.
part of comparison

proof fn tallied_side(side: [Size], usage: Usage, number: Size, group_of: [Size], run: Run) {
  require run.match_of.size == run.profile.functions.size and run.group_of.size == run.match_of.size
  require number < group_of.size and every position, other in run.match_of {
    if other == number { run.group_of[position] == group_of[number] }
  }

  require is_numbered(side, number, run.match_of)
  require usage.time == own_time_in(number, run.profile.functions, run.match_of)
  require usage.calls == calls_in(number, run.profile.functions, run.match_of)
  claim is_side(side, usage, group_of[number], run)

  if side.size == 1 {
    only_one(side[0], number, run.profile.functions, run.match_of, run.match_of.size)
  }
}

proof fn only_one(
  position: Size,
  bucket: Int,
  functions: [Function],
  bucket_of: [Size],
  count: Int,
) {
  require bucket_of.size == functions.size
    and position < functions.size
    and 0 <= count <= functions.size
  require every at, other in bucket_of { (other == bucket) == (at == position) }
  claim range_list(0, count)
      .sum(at => if bucket_of.get(at) == bucket { functions[at].times.own } else { 0 })
    == if position < count { functions[position].times.own } else { 0 }
  claim range_list(0, count)
      .sum(at => if bucket_of.get(at) == bucket { functions[at].calls } else { 0 })
    == if position < count { functions[position].calls } else { 0 }

  if count > 0 { only_one(position, bucket, functions, bucket_of, count - 1) }
}

spec fn times_in(sides: [List<Size>], position: Int) -> Int {
  sides.sum(side => side.count(other => other == position))
}

// Whether just these positions have this number.
spec fn is_numbered(side: [Size], number: Int, match_of: [Size]) -> Bool {
  (every position in side { match_of.get(position) == number })
    and every position, other in match_of {
      if other == number { side.has(position) }
    }
}
