// Divides the time of shared outside code among the calls that led into it, in both runs at once.
// A wait includes the user's functions that were called back, so it only limits a share. If each
// run were divided by its own waits, a slower callback would draw a share to whoever waited for it.
part of pots

// Returns each run's shares, in the order of its ways. The time that both runs spent is divided
// once, and given out alike in both. Only what's left in each can change a charge.
pub fn divide(before: Pot, after: Pot) -> (List<Int>, List<Int>) {
  claim is_division(result.0, before) and is_division(result.1, after)

  pairs = same_ways(before.ways, after.ways)
  common = Pot.common(before, after, pairs)
  var earlier: List<Kept?> = List.filled(before.ways.size, none)
  var later: List<Kept?> = List.filled(after.ways.size, none)
  for at, share in common.shares(List.filled(pairs.size, none)) {
    kept = Kept { share, limit: common.limit(common.ways[at]) }
    earlier[pairs[at].0] = kept
    later[pairs[at].1] = kept
  }

  (before.shares(earlier), after.shares(later))
}

pub spec fn is_division(shares: [Int], pot: Pot) -> Bool {
  shares.size == pot.ways.size and shares.sum() == pot.time and every at, share in shares {
    share >= 0 and if pot.spares_nobody and pot.ways[at].payer is :nobody { share == 0 }
  }
}

// A way's share of the time that both runs spent, and the lower of its two limits.
data Kept { share: Amount, limit: Amount }

// Pairs the positions of the ways that both runs have.
fn same_ways(before: [Way], after: [Way]) -> List<(Size, Size)> {
  var unpaired = Map<Call, Size>(), pairs = List<(Size, Size)>()
  for at, way in after { unpaired[way.call] = at }
  for at, way in before {
    if unpaired.swap_remove(way.call) is some(other) { pairs.push((at, other)) }
  }

  // Where callers weren't timed, a change in the counts is the only sign that work moved.
  is_timed = before.all(way => way.is_timed) and after.all(way => way.is_timed)
  has_same_counts = before.size == pairs.size
    and after.size == pairs.size
    and pairs.all(((at, other)) => before[at].calls == after[other].calls)
  if is_timed or has_same_counts { pairs } else { [] }
}

// The time that could have been spent alike in both runs, under the shorter of each way's waits.
fn Pot.common(before: Pot, after: Pot, pairs: [(Size, Size)]) -> Pot {
  var common = Pot {
    stage: before.stage,
    spares_nobody: before.spares_nobody or after.spares_nobody,
  }

  for (at, other) in pairs {
    earlier = before.ways[at]
    later = after.ways[other]
    common.ways.push(Way {
      ..earlier,
      payer: if later.payer is :nobody { :nobody } else { earlier.payer },
      calls: min(earlier.calls, later.calls),
      waited: min(earlier.waited, later.waited),
    })
  }

  if common.ways.all(way => common.spares(way)) { return common }

  // Only certain time shows, by not fitting, that work moved. The rest may be a poor estimate.
  room = all_waits(common.ways)
  common.time =
    min(before.time - max(before.certain - room, 0), after.time - max(after.certain - room, 0))
  common
}

fn Pot.spares(self, way: Way) -> Bool { @spares_nobody and way.payer is :nobody }

fn Pot.limit(self, way: Way) -> Amount {
  if @spares(way) { 0 } else { way.waited }
}

// If the limits have no room for all of the time, the shares are stretched in proportion.
fn Pot.shares(self, kept: [Kept?]) -> List<Int> {
  claim is_division(result, self)

  if @time == 0 { return List.filled(@ways.size, 0) }

  weights = @within_limits(kept)
  if weights.sum() > 0 { return portions.apportion(@time, weights) }
  portions.apportion(@time, @ways.map(way => if @spares(way) { Amount(0) } else { 1 }))
}

// Each way starts with what it kept. The rest goes to the ways that only this run has, then to
// those that waited longer than in the other run, and then to any that still have room.
fn Pot.within_limits(self, kept: [Kept?]) -> List<Amount> {
  claim result.size == @ways.size
  claim every at, way in @ways {
    if @spares(way) { result[at] == 0 }
  }

  // Threads can leave a caller's record with no calls in it.
  calls: List<Int> = @ways.map(way => max(way.calls, 1))
  var shares: List<Amount> = List.filled_by(@ways.size, at => @ceiling(:kept, @ways[at], kept[at]))
  for round in [Round.new_ways, :longer_waits, :any_room] {
    left = @time - shares.sum()
    if left == 0 { break }

    room: List<Amount> = List.filled_by(@ways.size, at => {
      max(@ceiling(round, @ways[at], kept[at]) - shares[at], 0)
    })

    extra = by_calls(left, calls, room)
    shares = List.filled_by(@ways.size, at => shares[at] + extra[at])
  }

  shares
}

type Round = kept | new_ways | longer_waits | any_room

// The most that a way's share can reach in this round.
fn Pot.ceiling(self, round: Round, way: Way, kept: Kept?) -> Amount {
  if @spares(way) { return 0 }

  both = kept else return if round is :kept { 0 } else { way.waited }
  match round {
    :kept | :new_ways => both.share
    :longer_waits => min(both.share + (way.waited - both.limit), way.waited)
    :any_room => way.waited
  }
}

// Starts with the lowest limit per call, so that what one can't take is left for the others.
fn by_calls(time: Amount, calls: [Int], limits: [Amount]) -> List<Amount> {
  claim result.size == limits.size and every at, share in result { share <= limits[at] }

  var shares = List.filled(limits.size, Amount(0)), time_left = time, calls_left = calls.sum()
  positions: List<Size> = List.filled_by(limits.size, at => at)
  for at in positions.sorted_by(at => F64(limits[at]) / F64(calls[at])) {
    due = time_left.mul_div(calls[at], calls_left, :floor) else panic("it's at most the time left")
    shares[at] = min(due, limits[at])
    time_left -= shares[at]
    calls_left -= calls[at]
  }

  shares
}
