// Measures what a run spent under outside code whose time it doesn't have to share, because that
// code never calls back or has one payer. The other run may have to share the same code's time, and
// then needs to know how much of it both runs spent. Nothing here is charged to anyone.
import ./comparison { Run }
import ./profile { Amount, max_amount }
import ./routes { Entrance, Routes }
import ./shares { Pot }

// `time` is that of the calls that its functions made, without the user's functions. `certain` is
// as in a pot.
data Stage {
  time: i128 = 0,
  certain: i128 = 0,
  entrances: List<Entrance> = [],
  is_sealed: Bool = true,
}

pub type Settled { stages: List<Stage>, stage_of_match: List<u32> }

pub fn Settled.new(run: Run, found: Routes) -> Settled {
  stage_of: List<Size> = run.match_of.map(number => found.stage_of_match[number])
  var stages = List.filled(found.stage_of_match.size, Stage {})
  for position, role in found.roles {
    if role is :mine { continue }

    edit stage = stages[stage_of[position]]
    if role is :open(_) { stage.is_sealed = false }
    stage.entrances.append(routes.entrances(run, position, caller => {
      if stage_of[caller] == stage_of[position] { none } else { :pool(stage_of[caller]) }
    }))
  }

  for position, function in run.profile.functions {
    if found.roles[position] is :mine { continue }

    here = stage_of[position]
    if not function.has_timed_callers() {
      stages[here].time += function.times.own
      continue
    }

    for caller in function.callers {
      times = caller.times else never
      above = stage_of[caller.position]
      is_whole = stages[here].is_sealed and above != here
      stages[above].time += if is_whole { times.cumulative } else { times.own }
    }
  }

  for edit stage in stages { stage.certain = stage.time }
  Settled { stages, stage_of_match: found.stage_of_match }
}

pub fn Settled.stage_count(self) -> Size { @stages.size }

// Every later stage has to have been passed up.
pub fn Settled.pot(self, number: Size) -> Pot {
  stage = @stages[number]
  if stage.time == 0 or stage.entrances.is_empty() { return Pot {} }

  // A stage that only recurses in the other run can be passed the same time twice.
  time = Amount(min(stage.time, max_amount))
  var ways = shares.merged(stage.entrances)
  if stage.is_sealed {
    // The recorded callers' waits are exact, so calls from outside the profile had just the rest.
    var left = max(time - shares.all_waits(ways.filter(way => way.call.caller is not none)), 0)
    for edit way in ways {
      if way.call.caller is not none { continue }
      way.waited = min(way.waited, left)
      left -= way.waited
    }
  }

  Pot { time, certain: Amount(min(stage.certain, time)), ways }
}

// Adds a stage's shares to its callers' time. A sealed one's is there already.
pub fn Settled.pass_up(edit self, number: Size, pot: Pot, times: [Int]) {
  if @stages[number].is_sealed { return }

  // A ledger's pot has its own payers, and here each stage is a pool.
  var by_stage = copy pot
  for at, edit way in by_stage.ways {
    caller = way.call.caller else continue
    above = @stage_of_match[caller]
    way.payer = :pool(above)
    @stages[above].time += times[at]
  }

  for (above, time) in by_stage.certain_shares() { @stages[above].certain += time }
}
