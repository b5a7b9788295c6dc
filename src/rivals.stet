// Finds the pairs of namesakes that may be wrong, because a namesake that only one run has could
// have taken a function's line or its neighbors. Only their times can then tell them apart.
part of matching

// A time that turns up in another pair is taken for the same work if it's off by at most one part
// in this many. That's tighter than for jitter, since here any two times could meet by chance.
const same_work_fraction = 20

// Functions that any paired one may really be, by their own times in order.
data Rivals { before: List<Amount>, after: List<Amount> }

fn Rivals.new(family: Family) -> Rivals {
  Rivals {
    before: family.before.map(member => member.usage.time).sorted(),
    after: family.after.map(member => member.usage.time).sorted(),
  }
}

// Whether some rival's time is closer to one of a pair's two times than they are to each other.
type Closeness = closer | as_close | further

fn Rivals.closeness(self, pair: Pair) -> Closeness {
  to_earlier = distance_to_nearest(@after, pair.before.usage.time)
  to_later = distance_to_nearest(@before, pair.after.usage.time)
  nearest = lesser(to_earlier, to_later) else return :further
  if nearest < pair.gap() { :closer } else if nearest == pair.gap() { :as_close } else { :further }
}

// A pair that kept its line wins a tie.
fn Rivals.outdo(self, pair: Pair) -> Bool {
  match @closeness(pair) {
    :closer => true
    :as_close => not pair.has_same_line()
    :further => false
  }
}

fn distance_to_nearest(sorted: [Amount], time: Amount) -> Int? {
  above = sorted.partition_point(other => other < time)
  lesser(
    sorted.get(above - 1).map(other => time - other),
    sorted.get(above).map(other => other - time),
  )
}

fn lesser(a: Int?, b: Int?) -> Int? {
  if a is some(first) and b is some(second) { min(first, second) } else { a else b }
}

// Whether these pairs, which were made by line and callers, leave no doubt that the rest came or
// went.
fn stayed_put(pairs: [Pair], rest: Family, tolerance: Amount) -> Bool {
  rivals = Rivals(rest)
  (rest.before.is_empty() or rest.after.is_empty())
    and pairs.all(pair => pair.kept_time(tolerance) and rivals.closeness(pair) == :further)
}

// Whether the work of the pairs that changed may really be that of an unpaired function. That's
// only ruled out for a single pair, whose calls dwarf theirs.
fn may_be_unpaired_work(changed: [Pair], unpaired: Family) -> Bool {
  not unpaired.is_empty() and not (changed is [pair] and pair.dwarfs(unpaired))
}

// Whether none is unpaired just because one came as another went. The sign is that one function's
// time turns up in another pair. That's put down to chance if their lines and callers, or their
// neighbors, tell them apart.
fn one_came_and_one_went(changed: [Pair], unpaired: Family) -> Bool {
  if not unpaired.is_empty() { return false }

  suspects = changed.filter(pair => not pair.kept_cost_per_call())
  is_in_place = suspects.all(pair => {
    pair.has_same_line() and pair.before.neighbors.callers == pair.after.neighbors.callers
  })

  if is_in_place { return false }
  if suspects.any(pair => pair.before.neighbors != pair.after.neighbors) {
    return share_a_time(suspects)
  }

  suspects.group_by(pair => copy pair.before.neighbors).any((_, alike) => share_a_time(alike))
}

// Whether some earlier function's time turns up again as some later one's.
fn share_a_time(pairs: [Pair]) -> Bool {
  later = pairs.map(pair => pair.after.usage.time).sorted()
  pairs.any(pair => {
    time = pair.before.usage.time
    distance_to_nearest(later, time) is some(distance) and distance <= time / same_work_fraction
  })
}
