// Checks that the times in a profile agree with each other.
import ./profile { Caller, Function, Profile }

// Each holds the size of the gap: a count for `extra_calls`, and nanoseconds for the rest.
pub type Gap =
  | extra_calls(Int)       // Its callers made more calls than it got.
  | callers_disagree(Int)  // Its own time, added up by caller, isn't its own time.
  | missing_time(Int)      // It took longer than its own time and its callees' explain.
  | excess_time(Int)       // It took less time than those add up to.

// `position` is none for a gap in the run as a whole.
pub data Flaw { position: Size?, gap: Gap }

// This gives the limit in its own figures, so that a change to `negligible_time` can't loosen it.
spec fn is_tiny(gap: Int, run: Profile) -> Bool { gap <= 1_000_000 or 200 * gap <= run.total }

spec fn is_sound(function: Function, run: Profile) -> Bool {
  calls = function.callers.sum(caller => caller.calls)
  own = function.callers.sum(caller => caller.times?.own else 0)
  calls <= function.calls
    and is_tiny(function.times.own - function.times.cumulative, run)
    and if function.callers.all(caller => caller.times is not none) {
      is_tiny(own - function.times.own, run)
        and (calls < function.calls or is_tiny(function.times.own - own, run))
    }
}

// How long the function at this position waited, in those of these calls that were timed.
spec fn waited_in(calls: [Caller], position: Int) -> Int {
  calls.sum(caller => {
    if caller.position == position { caller.times?.cumulative else 0 } else { 0 }
  })
}

// How long it waited in timed calls out of its recursion, to the first `count` functions.
spec fn waited_outside(run: Profile, position: Int, count: Int) -> Int {
  range_list(0, count).sum(at => {
    if run.functions.get(at) is some(callee) and not run.recurse_together(position, at) {
      waited_in(callee.callers, position)
    } else {
      0
    }
  })
}

spec fn covers_its_calls(run: Profile) -> Bool {
  every position, function in run.functions {
    waited = waited_outside(run, position, run.functions.size)
    is_tiny(function.times.own + waited - function.times.cumulative, run)
  }
}

// Returns the worst first. Most real profiles have tiny gaps, so those are let go.
pub fn flaws(run: Profile) -> List<Flaw> {
  claim if result.is_empty() {
    is_tiny(run.total - run.recorded, run) and every function in run.functions {
      is_sound(function, run) and is_tiny(function.times.cumulative - run.recorded, run)
    }
  }

  // No function took less time than its own and that of its calls out of its recursion.
  claim if result.is_empty() { covers_its_calls(run) }

  tolerance = profile.negligible_time(run.total)
  var found = List<Flaw>()
  for position, function in run.functions {
    invariant if found.is_empty() {
      every done in run.functions[..position] { is_sound(done, run) }
    }

    if gap_in_record(function, tolerance) is some(gap) { found.push(Flaw { position, gap }) }
  }

  roots = run.cycle_roots()
  waits = waits_out_of_cycles(run, roots)
  found.append(imbalances(run, roots, waits, flawed_cycles(found, roots), tolerance))
  found.append(shortfalls(run, roots, waits, flawed_cycles(found, roots), tolerance))
  if found.is_empty() and gap_in_run(run, tolerance) is some(gap) {
    found.push(Flaw { position: none, gap })
  }

  found.sorted_by(flaw => -flaw.gap.time())
}

// For each function, the time that it spent in timed calls out of its cycle. Those never overlap.
fn waits_out_of_cycles(run: Profile, roots: [Size]) -> List<Int> {
  proved require roots.size == run.functions.size and every a in 0..roots.size {
    every b in 0..roots.size { (roots[a] == roots[b]) == run.recurse_together(a, b) }
  }

  claim result.size == roots.size
  claim every position, wait in result { wait == waited_outside(run, position, roots.size) }

  var waits = List.filled(roots.size, 0)
  for at, function in run.functions {
    invariant every position, wait in waits { wait == waited_outside(run, position, at) }

    spec earlier = waits
    for done, caller in function.callers {
      invariant every position, wait in waits {
        added = if roots[position] == roots[at] {
          0
        } else {
          waited_in(function.callers[..done], position)
        }

        wait == earlier[position] + added
      }

      if roots[caller.position] != roots[at] and caller.times is some(times) {
        waits[caller.position] += times.cumulative
      }
    }
  }

  waits
}

// The same damage isn't reported twice, so the checks leave out a cycle that has a known flaw.
fn flawed_cycles(known: [Flaw], roots: [Size]) -> Set<Size> {
  Set.of(known.filter_map(flaw => roots[try flaw.position]))
}

// Checks each cycle, or lone function, against what it called.
fn imbalances(
  run: Profile,
  roots: [Size],
  waits: [Int],
  flawed: Set<Size>,
  tolerance: Int,
) -> List<Flaw> {
  is_timed = run.functions.all(function => function.has_timed_callers())
  if not is_timed or not profile.has_caller_records(run.functions) { return [] }

  cycles = List.filled_by(roots.size, position => position).group_by(position => roots[position])
  cycles.filter_map((root, members) => {
    if flawed.has(root) { return none }
    imbalance(run.functions, members, members.sum(position => waits[position]), tolerance)
  })
}

// Finds each function that took less than its own time and its wait. In a cycle that adds up as a
// whole, the other members' times can cover such a gap.
fn shortfalls(
  run: Profile,
  roots: [Size],
  waits: [Int],
  flawed: Set<Size>,
  tolerance: Int,
) -> List<Flaw> {
  claim if flawed.is_empty() and result.is_empty() {
    every position, function in run.functions {
      position < waits.size
        and function.times.own + waits[position] - function.times.cumulative <= tolerance
    }
  }

  var found = List<Flaw>()
  for position, function in run.functions {
    excess = function.times.own + waits[position] - function.times.cumulative
    if excess > tolerance and not flawed.has(roots[position]) {
      found.push(Flaw { position, gap: :excess_time(excess) })
    }
  }

  found
}

fn Gap.time(self) -> Int {
  match self {
    :extra_calls(_) => 0
    :callers_disagree(time) | :missing_time(time) | :excess_time(time) => time
  }
}

fn gap_in_record(function: Function, tolerance: Int) -> Gap? {
  top_level_calls = function.top_level_calls()
  if top_level_calls < 0 { return :extra_calls(-top_level_calls) }

  excess = function.times.own - function.times.cumulative
  if excess > tolerance { return :excess_time(excess) }

  var left: Int = function.times.own
  for caller in function.callers { left -= (try caller.times).own }

  // Calls from the top level have no caller record, so they account for any time that's left.
  if left < -tolerance or (left > tolerance and top_level_calls == 0) {
    return :callers_disagree(left.abs())
  }

  none
}

// A function's cumulative time is its own and its callees'. In a cycle the cumulative times
// overlap, so the time that was spent is only known to lie between the longest of them and their
// sum.
fn imbalance(functions: [Function], members: [Int], waited: Int, tolerance: Int) -> Flaw? {
  spent = waited + members.sum(position => functions[position].times.own)
  longest = try members.max_by(position => functions[position].times.cumulative)
  missing = functions[longest].times.cumulative - spent
  if missing > tolerance {
    return Flaw { position: longest, gap: :missing_time(missing) }
  }

  excess = spent - members.sum(position => functions[position].times.cumulative)
  if excess > tolerance { return Flaw { position: longest, gap: :excess_time(excess) } }
  none
}

// Small gaps can add up to a large one, and `imbalance` can't be asked if callers weren't timed.
// But no call can outlast all the own times together, and those were all spent in outermost calls.
fn gap_in_run(run: Profile, tolerance: Int) -> Gap? {
  longest = run.functions.map(function => function.times.cumulative).max() else 0
  missing = max(longest, run.total) - run.recorded
  if missing > tolerance { return :missing_time(missing) }

  var excess: Int = run.recorded
  for function in run.functions {
    // The `profile` module has the first call come from an entry that was never called itself.
    is_outermost = function.top_level_calls() > 0
      or function.callers.any(caller => run.functions[caller.position].calls == 0)
    if is_outermost { excess -= function.times.cumulative }
  }

  if excess > tolerance { :excess_time(excess) } else { none }
}
