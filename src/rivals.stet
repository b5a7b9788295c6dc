// Finds the pairs of namesakes that may be wrong, because a namesake that only one run has could
// have taken a function's line or its neighbors. Only their times can then tell them apart.
part of matching

// A time that turns up in another pair is taken for the same work if it's off by at most one part
// in this many. That's tighter than for jitter, since here any two times could meet by chance.
const same_work_fraction = 20

// Functions that any paired one may really be, by their own times in order.
data Rivals { before: List<Amount>, after: List<Amount> }

fn Rivals.new(family: Family) -> Rivals {
  Rivals {
    before: family.before.map(member => member.usage.own).sorted(),
    after: family.after.map(member => member.usage.own).sorted(),
  }
}

// Whether a rival's time is this near to that of the pair's function in the other run.
fn Rivals.come_within(self, distance: Int, pair: Pair) -> Bool {
  has_within(@after, distance, pair.before.usage.own)
    or has_within(@before, distance, pair.after.usage.own)
}

fn has_within(sorted: [Amount], distance: Int, time: Amount) -> Bool {
  first = sorted.partition_point(other => other < time - distance)
  sorted.get(first) is some(other) and other <= time + distance
}

// Whether these pairs, which were made by line and callers, leave no doubt that the rest came or
// went.
fn stayed_put(pairs: [Pair], rest: Family, tolerance: Amount) -> Bool {
  rivals = Rivals(rest)
  (rest.before.is_empty() or rest.after.is_empty())
    and pairs.all(pair => pair.kept_time(tolerance) and not rivals.come_within(pair.gap(), pair))
}

// For each pair, whether it's unclear that its two functions are one.
fn find_unclear(pairs: [Pair], rest: Family, tolerance: Amount) -> List<Bool> {
  claim result.size == pairs.size

  changed = pairs.filter(pair => not pair.kept_time(tolerance))
  are_mixed_up = if rest.before.is_empty() and rest.after.is_empty() {
    one_came_and_one_went(changed)
  } else {
    not (changed is [pair] and pair.dwarfs(rest))
  }

  var others = copy rest
  if are_mixed_up {
    for pair in changed { others.add(pair) }
  }

  rivals = Rivals(others)
  pairs.map(pair => {
    if not pair.kept_time(tolerance) { return are_mixed_up }

    // A pair that kept its line wins a tie.
    rivals.come_within(pair.gap() - (if pair.has_same_line() { 1 } else { 0 }), pair)
  })
}

// With as many namesakes in each run, the sign is that one function's time turns up in another
// pair. That's put down to chance if their lines and callers, or their neighbors, tell them apart.
fn one_came_and_one_went(changed: [Pair]) -> Bool {
  suspects = changed.filter(pair => not pair.kept_cost_per_call())
  is_in_place = suspects.all(pair => {
    pair.has_same_line() and pair.before.neighbors.callers == pair.after.neighbors.callers
  })

  if is_in_place { return false }
  if suspects.any(pair => pair.before.neighbors != pair.after.neighbors) {
    return share_a_time(suspects)
  }

  suspects.group_by(pair => copy pair.before.neighbors).any((_, alike) => share_a_time(alike))
}

// Whether some earlier function's time turns up again as some later one's.
fn share_a_time(pairs: [Pair]) -> Bool {
  later = pairs.map(pair => pair.after.usage.own).sorted()
  pairs.any(
    pair => has_within(later, pair.before.usage.own / same_work_fraction, pair.before.usage.own)
  )
}
