// Charges the time that one run spent in outside code to the user's functions, or to none.
import ./comparison { Run }
import ./profile { Amount, Profile }
import ./routes { Entrance, Part, Payer, Routes }
import ./tracing

// `calls` are those that a part's owner made to its callee.
pub data Charge { calls: Amount = 0, time: Amount = 0, is_estimated: Bool = false }

pub type Ledger {
  pub readonly parts: Map<Part, Charge> = Map(),
  pub readonly nobody: Charge = Charge {},

  // The profile doesn't say what the user's functions waited for, so nothing could be charged.
  pub readonly lacks_callers: Bool = false,

  pools: List<Charge> = [],
}

spec fn Ledger.total(self) -> Int {
  @parts.values().sum(charge => charge.time) + @nobody.time + @pools.sum(charge => charge.time)
}

pub fn Ledger.new(run: Run, my_files: Set<Text>) -> Ledger {
  if lacks_callers(run.profile, my_files) { return Ledger { lacks_callers: true } }

  routes = Routes(run, my_files)
  var ledger = Ledger { pools: List.filled(routes.pools.size, Charge {}) }
  for position in 0..routes.roles.size { ledger.charge_calls(run, routes, position) }
  ledger.nobody.time += sealed_top_level_time(run.profile, routes)
  ledger.share_pools(routes.pools, time_left_for_nobody(run.profile, routes, ledger.nobody.time))
  ledger
}

// Without callers' records, all outside code would seem to have run with none of the user's.
fn lacks_callers(run: Profile, my_files: Set<Text>) -> Bool {
  not profile.has_caller_records(run.functions) and run.functions.any(function => {
    my_files.has(function.site.file) and function.times.cumulative > function.times.own
  })
}

// Charges what the profile settles about the calls to one function.
fn Ledger.charge_calls(edit self, run: Run, found: Routes, position: Size) {
  role = found.roles[position]
  if role is :mine { return }

  function = run.profile.functions[position]
  is_timed = function.has_timed_callers()
  for caller in function.callers {
    payer = found.payer_of_call(run, caller.position, position) else continue
    if found.roles[caller.position] is :mine { @add(payer, Charge { calls: caller.calls }) }
    if is_timed and caller.times is some(times) {
      @add(payer, Charge { time: if role is :sealed(_) { times.cumulative } else { times.own } })
    }
  }

  :open(payer) = role else return
  if is_timed {
    @nobody.time += routes.top_level_own(function)
  } else {
    @add(payer, Charge { time: function.times.own })
  }
}

// Calls from outside the profile have no caller's record, and cumulative times overlap in a cycle.
// So their time is what a cycle spent, less what its recorded callers were charged.
fn sealed_top_level_time(run: Profile, found: Routes) -> Int {
  var left = List.filled(run.functions.size, 0), outermost = Set<Size>()
  for position, function in run.functions {
    :sealed(cycle) = found.roles[position] else continue
    if function.top_level_calls() > 0 { outermost.add(cycle) }
    left[cycle] += function.times.own
    for caller in function.callers {
      times = caller.times else continue
      left[cycle] -= times.cumulative
      if found.roles[caller.position] is :sealed(above) { left[above] += times.cumulative }
    }
  }

  // A damaged profile's callers may have more than all of it.
  outermost.keys().sum(cycle => max(left[cycle], 0))
}

// The most that could still be charged to nobody. That's nothing if one of the user's functions
// spans the run, but for the profiler's own work.
fn time_left_for_nobody(run: Profile, found: Routes, charged: Amount) -> Amount {
  claim every position, function in run.functions {
    if found.roles.get(position) == :mine and function.times.cumulative == run.total { result == 0 }
  }

  var longest: Amount = 0
  for position, function in run.functions {
    if found.roles[position] is :mine { longest = max(longest, function.times.cumulative) }
  }

  left = run.total - longest - charged
  if left > profile.negligible_time(run.total) { left } else { 0 }
}

// Goes from the last pool to the first, since a share can go to an earlier one.
fn Ledger.share_pools(edit self, entrances: [List<Entrance>], left_for_nobody: Amount) {
  // All the pools' time ends up charged, and only once.
  claim @pools.is_empty() and @total() == (old self).total()

  // Whatever got a share is marked.
  claim @nobody.is_estimated or @nobody == old @nobody
  claim every part, charge in @parts { charge.is_estimated or (old @parts).get(part) == charge }

  claim if left_for_nobody == 0 { @nobody.time == old @nobody.time }

  while @pools.pop() is some(pool) {
    invariant @total() == (old self).total()
    invariant every part, charge in @parts {
      charge.is_estimated or (old @parts).get(part) == charge
    }

    if pool.time == 0 and not pool.is_estimated { continue }

    ways = entrances[@pools.size]
    shares = tracing.apportion(pool.time, weights(pool.time, ways, left_for_nobody))
    for at, time in shares {
      invariant @total() + pool.time == (old self).total() + shares[..at].sum()
      invariant every part, charge in @parts {
        charge.is_estimated or (old @parts).get(part) == charge
      }

      @add(ways[at].payer, Charge { time, is_estimated: true })
    }
  }
}

// Shares a pool's time by the number of calls, but gives none more than it waited. Waiting includes
// the user's functions that were called back, so it's only a limit. These are weights, since the
// limits may not have room for all of the time.
fn weights(time: Amount, entrances: [Entrance], left_for_nobody: Amount) -> List<Amount> {
  claim result.size == entrances.size
  claim every at, entrance in entrances {
    if entrance.payer is :nobody and left_for_nobody == 0 { result[at] == 0 }
  }

  limits: List<Amount> = entrances.map(entrance => {
    if entrance.payer is :nobody { min(entrance.waited, left_for_nobody) } else { entrance.waited }
  })

  // Threads can leave a caller's record with no calls in it.
  shares = by_calls(time, entrances.map(entrance => max(entrance.calls, 1)), limits)
  if shares.sum() > 0 { return shares }
  entrances.map(entrance => if entrance.payer is :nobody { 0 } else { 1 })
}

// Starts with the lowest limit per call, so that what one can't take is left for the others.
fn by_calls(time: Amount, calls: [Int], limits: [Amount]) -> List<Amount> {
  claim result.size == limits.size and every at, share in result { share <= limits[at] }

  var shares = List.filled(limits.size, Amount(0)), time_left = time, calls_left = calls.sum()
  positions: List<Size> = List.filled_by(limits.size, at => at)
  for at in positions.sorted_by(at => F64(limits[at]) / F64(calls[at])) {
    due = time_left.mul_div(calls[at], calls_left, :floor) else panic("it's at most the time left")
    shares[at] = min(due, limits[at])
    time_left -= shares[at]
    calls_left -= calls[at]
  }

  shares
}

fn Ledger.add(edit self, payer: Payer, extra: Charge) {
  claim @total() == (old self).total() + extra.time

  match payer {
    :part(part) => @parts.get_or_insert(part, Charge {}).add(extra)
    :nobody => @nobody.add(extra)
    :pool(pool) => @pools[pool].add(extra)
  }
}

fn Charge.add(edit self, extra: Charge) {
  @calls += extra.calls
  @time += extra.time
  @is_estimated = @is_estimated or extra.is_estimated
}
