// Charges the time that each run spent in outside code to the user's functions, or to none.
part sharing

import ./allowance { Allowance }
import ./comparison { Comparison, Run }
import ./pots { Part, Payer, Pot, Way }
import ./profile { Amount, Profile }
import ./routes { Routes }
import ./settled { Settled }

// `calls` are those that a part's owner made to its callee.
pub data Charge { calls: Amount = 0, time: Amount = 0, is_estimated: Bool = false }

pub type Ledger {
  pub readonly parts: Map<Part, Charge> = Map(),
  pub readonly nobody: Charge = Charge {},

  // The profile doesn't say what the user's functions waited for, so nothing could be charged.
  pub readonly lacks_callers: Bool = false,

  // The time that's still to be shared, and how much of it can go to nobody.
  pots: List<Pot> = [],
  allowance: Allowance = :nothing,
}

spec fn Ledger.total(self) -> Int {
  @parts.values().sum(charge => charge.time) + @nobody.time + @pots.sum(pot => pot.time)
}

// Returns the earlier run's ledger and the later one's. Their shares depend on each other.
pub fn of_both(compared: Comparison, my_files: Set<Text>) -> (Ledger, Ledger) {
  (before_routes, after_routes) = routes.of_both(compared, my_files)
  var before = Side(compared.before, before_routes, my_files)
  var after = Side(compared.after, after_routes, my_files)
  share_pots(edit before, edit after)
  (before.ledger, after.ledger)
}

fn Ledger.unshared(run: Run, found: Routes, my_files: Set<Text>) -> Ledger {
  claim every position, function in run.profile.functions {
    if found.roles.get(position) == :mine and function.times.cumulative == run.profile.total {
      result.allowance == :nothing
    }
  }

  if lacks_callers(run.profile, my_files) { return Ledger { lacks_callers: true } }

  var ledger = Ledger { pots: found.pots }
  for position in 0..found.roles.size { ledger.charge_calls(run, found, position) }
  ledger.nobody.time += sealed_top_level_time(run.profile, found)
  for edit pot in ledger.pots { pot.certain = pot.time }
  ledger.allowance = Allowance(run.profile, found, ledger.nobody.time)
  ledger
}

// Without callers' records, all outside code would seem to have run with none of the user's.
fn lacks_callers(run: Profile, my_files: Set<Text>) -> Bool {
  not profile.has_caller_records(run.functions) and run.functions.any(function => {
    my_files.has(function.site.file) and function.times.cumulative > function.times.own
  })
}

// Charges what the profile settles about the calls to one function.
fn Ledger.charge_calls(edit self, run: Run, found: Routes, position: Size) {
  role = found.roles[position]
  if role is :mine { return }

  function = run.profile.functions[position]
  is_timed = function.has_timed_callers()
  for caller in function.callers {
    payer = found.payer_of_call(run, caller.position, position) else continue
    if found.roles[caller.position] is :mine { @add(payer, Charge { calls: caller.calls }) }
    if is_timed and caller.times is some(times) {
      @add(payer, Charge { time: if role is :sealed(_) { times.cumulative } else { times.own } })
    }
  }

  :open(payer) = role else return
  if is_timed {
    @nobody.time += routes.top_level_own(function)
  } else {
    @add(payer, Charge { time: function.times.own })
  }
}

// Calls from outside the profile have no caller's record, and cumulative times overlap in a cycle.
// So their time is what a cycle spent, less what its recorded callers were charged.
fn sealed_top_level_time(run: Profile, found: Routes) -> Int {
  var left = List.filled(run.functions.size, 0), outermost = Set<Size>()
  for position, function in run.functions {
    :sealed(cycle) = found.roles[position] else continue
    if function.top_level_calls() > 0 { outermost.add(cycle) }
    left[cycle] += function.times.own
    for caller in function.callers {
      times = caller.times else continue
      left[cycle] -= times.cumulative
      if found.roles[caller.position] is :sealed(above) { left[above] += times.cumulative }
    }
  }

  // A damaged profile's callers may have more than all of it.
  outermost.keys().sum(cycle => max(left[cycle], 0))
}

fn Ledger.add(edit self, payer: Payer, extra: Charge) {
  claim @total() == (old self).total() + extra.time

  match payer {
    :part(part) => @parts.get_or_insert(part, Charge {}).add(extra)
    :nobody => @nobody.add(extra)
    :pot(at) => {
      edit pot = @pots[at]
      pot.time += extra.time
      pot.has_share = pot.has_share or extra.is_estimated
    }
    :prepaid => panic("a settled stage is never paid out")
  }
}

fn Charge.add(edit self, extra: Charge) {
  @calls += extra.calls
  @time += extra.time
  @is_estimated = @is_estimated or extra.is_estimated
}
