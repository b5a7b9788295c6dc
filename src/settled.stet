// Measures what a run spent under outside code whose time it doesn't have to share, because that
// code never calls back or has one payer. The other run may have to share the same code's time, and
// then needs to know how much of it both runs spent. Nothing here is charged to anyone.
import ./comparison { Run }
import ./pots { Pot, Way, all_waits }
import ./profile { Amount, max_amount }
import ./routes { Routes }

pub type Settled {
  // These have an item for each stage. A pot has the time of the calls that the stage's functions
  // made, without the user's functions. A stage is sealed if all its functions are.
  by_stage: List<Pot>,
  is_sealed: List<Bool>,

  stage_of_match: List<u32>,
}

pub fn Settled.new(run: Run, found: Routes) -> Settled {
  stage_of: List<Size> = run.match_of.map(number => found.stage_of_match[number])
  var by_stage = List.filled_by(found.stage_of_match.size, stage => Pot { stage })
  var is_sealed = List.filled(by_stage.size, true)
  for position, role in found.roles {
    if role is :mine { continue }

    here = stage_of[position]
    if role is :open(_) { is_sealed[here] = false }
    by_stage[here].ways.append(routes.ways_into(run, position, caller => {
      if stage_of[caller] == here { none } else { :prepaid }
    }))
  }

  for position, function in run.profile.functions {
    if found.roles[position] is :mine { continue }

    here = stage_of[position]
    if not function.has_timed_callers() {
      add_up(edit by_stage[here].time, function.times.own)
      continue
    }

    for caller in function.callers {
      times = caller.times else never
      above = stage_of[caller.position]
      is_whole = is_sealed[here] and above != here
      add_up(edit by_stage[above].time, if is_whole { times.cumulative } else { times.own })
    }
  }

  for edit pot in by_stage { pot.certain = pot.time }
  Settled { by_stage, is_sealed, stage_of_match: found.stage_of_match }
}

// A stage that only recurses in the other run can be passed the same time twice, so its sum can
// exceed any run's.
fn add_up(edit sum: Amount, time: Amount) { sum = min(sum + time, max_amount) }

pub fn Settled.stage_count(self) -> Size { @by_stage.size }

// Every later stage has to have been passed up.
pub fn Settled.pot(self, stage: Size) -> Pot {
  spent = @by_stage[stage]
  if spent.time == 0 or spent.ways.is_empty() { return Pot { stage, is_settled: true } }

  var ways = pots.merged(spent.ways)
  if @is_sealed[stage] {
    // The recorded callers' waits are exact, so calls from outside the profile had just the rest.
    var left = max(spent.time - all_waits(ways.filter(way => way.call.caller is not none)), 0)
    for edit way in ways {
      if way.call.caller is not none { continue }
      way.waited = min(way.waited, left)
      left -= way.waited
    }
  }

  Pot { stage, ways, time: spent.time, certain: min(spent.certain, spent.time), is_settled: true }
}

// Adds a pot's shares to the stages that called it. A sealed one's time is there already.
pub fn Settled.pass_up(edit self, pot: Pot, times: [Int]) {
  if @is_sealed[pot.stage] { return }

  for at, way in pot.ways {
    above = @caller_stage(way) else continue
    add_up(edit @by_stage[above].time, times[at])
  }

  for (above, time) in pot.certain_shares(way => @caller_stage(way)) {
    add_up(edit @by_stage[above].certain, time)
  }
}

fn Settled.caller_stage(self, way: Way) -> Size? { @stage_of_match[try way.call.caller] }
