// Checks that the times in a profile agree with each other.
import ./profile { Function, Profile }

// Each holds the size of the gap: a count for `extra_calls`, and nanoseconds for the rest.
pub type Gap =
  | extra_calls(Int)       // Its callers made more calls than it got.
  | callers_disagree(Int)  // Its own time, added up by caller, isn't its own time.
  | missing_time(Int)      // It took longer than its own time and its callees' explain.
  | excess_time(Int)       // It took less time than those add up to.

// `position` is none for a gap in the run as a whole.
pub data Flaw { position: Size?, gap: Gap }

// Returns the worst first. Most real profiles have tiny gaps, so those are let go.
pub fn flaws(run: Profile) -> List<Flaw> {
  tolerance = profile.negligible_time(run.total)
  roots = run.cycle_roots()

  // For each cycle, the time that it spent in calls out of it. Those never overlap.
  var waited = List.filled(roots.size, 0), is_timed = profile.has_caller_records(run.functions)
  for position, function in run.functions {
    for caller in function.callers {
      cycle = roots[caller.position]
      if caller.times is some(times) {
        if cycle != roots[position] { waited[cycle] += times.cumulative }
      } else {
        is_timed = false
      }
    }
  }

  var found = List<Flaw>()
  for cycle, members in List.filled_by(roots.size, at => at).group_by(position => roots[position]) {
    own_flaws = members.filter_map(position => {
      Flaw { position, gap: try gap_in_record(run.functions[position], tolerance) }
    })

    found.extend(own_flaws)
    if is_timed and own_flaws.is_empty() {
      if imbalance(run.functions, members, waited[cycle], tolerance) is some(flaw) {
        found.push(flaw)
      }
    }
  }

  if found.is_empty() and gap_in_run(run, tolerance) is some(gap) {
    found.push(Flaw { position: none, gap })
  }

  found.sorted_by(flaw => -flaw.gap.time())
}

fn Gap.time(self) -> Int {
  match self {
    :extra_calls(_) => 0
    :callers_disagree(time) | :missing_time(time) | :excess_time(time) => time
  }
}

fn gap_in_record(function: Function, tolerance: Int) -> Gap? {
  top_level_calls = function.top_level_calls()
  if top_level_calls < 0 { return :extra_calls(-top_level_calls) }

  excess = function.times.own - function.times.cumulative
  if excess > tolerance { return :excess_time(excess) }

  var left: Int = function.times.own
  for caller in function.callers { left -= (try caller.times).own }

  // Calls from the top level have no caller record, so they account for any time that's left.
  if left < -tolerance or (left > tolerance and top_level_calls == 0) {
    return :callers_disagree(left.abs())
  }

  none
}

// A function's cumulative time is its own and its callees'. In a cycle the cumulative times
// overlap, so the time that was spent is only known to lie between the longest of them and their
// sum.
fn imbalance(functions: [Function], members: [Int], waited: Int, tolerance: Int) -> Flaw? {
  spent = waited + members.sum(position => functions[position].times.own)
  longest = try members.max_by(position => functions[position].times.cumulative)
  missing = functions[longest].times.cumulative - spent
  if missing > tolerance {
    return Flaw { position: longest, gap: :missing_time(missing) }
  }

  excess = spent - members.sum(position => functions[position].times.cumulative)
  if excess > tolerance { return Flaw { position: longest, gap: :excess_time(excess) } }
  none
}

// Small gaps can add up to a large one, and `imbalance` can't be asked if callers weren't timed.
// But no call can outlast all the own times together, and those were all spent in outermost calls.
fn gap_in_run(run: Profile, tolerance: Int) -> Gap? {
  longest = run.functions.map(function => function.times.cumulative).max() else 0
  missing = max(longest, run.total) - run.recorded
  if missing > tolerance { return :missing_time(missing) }

  var excess: Int = run.recorded
  for function in run.functions {
    // The `profile` module has the first call come from an entry that was never called itself.
    is_outermost = function.top_level_calls() > 0
      or function.callers.any(caller => run.functions[caller.position].calls == 0)
    if is_outermost { excess -= function.times.cumulative }
  }

  if excess > tolerance { :excess_time(excess) } else { none }
}
