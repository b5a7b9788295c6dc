// Empties both runs' pots into their ledgers, a stage at a time. pots.stet explains the terms.
part of ledger

// One run, while its time is being shared.
data Side { ledger: Ledger, settled: Settled }

fn Side.new(run: Run, found: Routes, my_files: Set<Text>) -> Side {
  Side { ledger: Ledger.unshared(run, found, my_files), settled: Settled(run, found) }
}

// Whatever got a share is marked, and no share went to nobody if it was allowed nothing.
spec fn only_got_shares(later: Ledger, earlier: Ledger) -> Bool {
  (later.nobody.is_estimated or later.nobody == earlier.nobody)
    and later.allowance == earlier.allowance
    and (earlier.allowance != :nothing or later.nobody.time == earlier.nobody.time)
    and every part, charge in later.parts {
      charge.is_estimated or earlier.parts.get(part) == charge
    }
}

// Goes from the last stage to the first, since a share can go to an earlier one's pot.
fn share_pots(edit before: Side, edit after: Side) {
  // All the pots' time ends up charged, and only once.
  claim before.ledger.pots.is_empty() and before.ledger.total() == (old before).ledger.total()
  claim after.ledger.pots.is_empty() and after.ledger.total() == (old after).ledger.total()

  claim only_got_shares(before.ledger, (old before).ledger)
  claim only_got_shares(after.ledger, (old after).ledger)

  var stage = before.settled.stage_count()
  while not before.ledger.pots.is_empty() or not after.ledger.pots.is_empty() {
    stage -= 1
    var earlier = before.take_pot(stage), later = after.take_pot(stage)
    before.ledger.allowance.apply(edit earlier, later)
    after.ledger.allowance.apply(edit later, earlier)

    (earlier_shares, later_shares) = pots.divide(earlier, later)
    before.give_out(earlier, earlier_shares)
    after.give_out(later, later_shares)
  }
}

// Returns what the run has to share at this stage, or else what it spent there.
fn Side.take_pot(edit self, stage: Size) -> Pot {
  pot = @ledger.take_pot(stage)
  if pot.is_empty() { @settled.pot(stage) } else { pot }
}

// Any earlier stage may turn out to be settled, so the shares are always passed up.
fn Side.give_out(edit self, pot: Pot, shares: [Int]) {
  proved require pots.is_division(shares, pot)
  proved require pot.is_settled or pot.spares_nobody or @ledger.allowance != :nothing

  if not pot.is_settled { @ledger.pay(pot, shares) }
  @settled.pass_up(pot, shares)
}

// Pours a stage's pots into one.
fn Ledger.take_pot(edit self, stage: Size) -> Pot {
  claim @total() + result.time == (old self).total()
  claim identical(@parts, old @parts) and @nobody == old @nobody

  var time: Amount = 0, certain = 0, ways = List<Way>()
  while @pots.last()?.stage == stage {
    held = @pots.pop() else panic("it has a last pot")
    if held.time == 0 and not held.has_share { continue }

    time += held.time
    certain += held.certain
    for way in held.ways {
      match way.payer {
        :pot(above) if @pots[above].stage == stage => @pots[above].has_share = true
        else => ways.push(@allowance.capped(way))
      }
    }
  }

  Pot { stage, ways: pots.merged(ways), time, certain: min(certain, time) }
}

fn Ledger.pay(edit self, pot: Pot, times: [Int]) {
  proved require pots.is_division(times, pot) and (pot.spares_nobody or @allowance != :nothing)
  claim @total() == (old self).total() + pot.time
  claim only_got_shares(self, old self)

  certain = pot.certain_shares(way => if way.payer is :pot(above) { above } else { none })
  for (above, time) in certain { @pots[above].certain += time }

  for at, time in times {
    invariant @total() == (old self).total() + times[..at].sum()
    invariant only_got_shares(self, old self)

    @add(pot.ways[at].payer, Charge { time, is_estimated: true })
  }
}
