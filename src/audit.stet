// Checks that the times in a profile agree with each other.
import ./profile { Caller, Function, Profile }

// Each holds the size of the gap: a count for `extra_calls`, and nanoseconds for the rest.
pub type Gap =
  | extra_calls(Int)       // Its callers made more calls than it got.
  | callers_disagree(Int)  // Its own time, added up by caller, isn't its own time.
  | missing_time(Int)      // It took longer than its own time and its callees' explain.
  | less_than_parts(Int)   // It took less time than those add up to.

fn Gap.time(self) -> Int {
  match self {
    :extra_calls(_) => 0
    :callers_disagree(time) | :missing_time(time) | :less_than_parts(time) => time
  }
}

// `position` is none for a gap in the run as a whole.
pub data Flaw { position: Size?, gap: Gap }

// This gives the limit in its own figures, so that a change to `negligible_time` can't loosen it.
spec fn is_tiny(gap: Int, run: Profile) -> Bool { gap <= 1_000_000 or 200 * gap <= run.total }

spec fn is_sound(function: Function, run: Profile) -> Bool {
  calls = function.callers.sum(caller => caller.calls)
  own = function.callers.sum(caller => caller.times?.own else 0)
  calls <= function.calls
    and is_tiny(function.times.own - function.times.cumulative, run)
    and if function.callers.all(caller => caller.times is not none) {
      is_tiny(own - function.times.own, run)
        and (calls < function.calls or is_tiny(function.times.own - own, run))
    }
}

// How long the function at this position waited, in those of these calls that were timed.
spec fn waited_in(calls: [Caller], position: Int) -> Int {
  calls.sum(caller => {
    if caller.position == position { caller.times?.cumulative else 0 } else { 0 }
  })
}

// How long it waited in timed calls out of its recursion, to the first `count` functions.
spec fn waited_outside(run: Profile, position: Int, count: Int) -> Int {
  range_list(0, count).sum(at => {
    if run.functions.get(at) is some(callee) and not run.recurse_together(position, at) {
      waited_in(callee.callers, position)
    } else {
      0
    }
  })
}

spec fn covers_its_calls(run: Profile) -> Bool {
  every position, function in run.functions {
    waited = waited_outside(run, position, run.functions.size)
    is_tiny(function.times.own + waited - function.times.cumulative, run)
  }
}

// Returns the worst first. Most real profiles have tiny gaps, so those are let go.
//
// One piece of damage can fail several checks, each by a gap of its own size. A cycle only gets the
// flaws of the first check that finds any in it, so their order decides which gap the report shows.
pub fn flaws(run: Profile) -> List<Flaw> {
  claim if result.is_empty() {
    is_tiny(run.total - run.recorded, run) and every function in run.functions {
      is_sound(function, run) and is_tiny(function.times.cumulative - run.recorded, run)
    }
  }

  // No function took less time than its own and that of its calls out of its recursion.
  claim if result.is_empty() { covers_its_calls(run) }

  tolerance = profile.negligible_time(run.total)
  roots = run.cycle_roots()
  waits = waits_out_of_cycles(run, roots)

  // Keep these four in this order.
  var found = flaws_within_records(run, tolerance)
  found.append(flaws_in_whole_cycles(run, roots, waits, flawed_cycles(found, roots), tolerance))
  found.append(flaws_in_single_members(run, roots, waits, flawed_cycles(found, roots), tolerance))
  if found.is_empty() and gap_in_whole_run(run, tolerance) is some(gap) {
    found.push(Flaw { position: none, gap })
  }

  found.sorted_by(flaw => -flaw.gap.time())
}

// For each function, the time that it spent in timed calls out of its cycle. Those never overlap.
fn waits_out_of_cycles(run: Profile, roots: [Size]) -> List<Int> {
  proved require roots.size == run.functions.size and every a in 0..roots.size {
    every b in 0..roots.size { (roots[a] == roots[b]) == run.recurse_together(a, b) }
  }

  claim result.size == roots.size
  claim every position, wait in result { wait == waited_outside(run, position, roots.size) }

  var waits = List.filled(roots.size, 0)
  for at, function in run.functions {
    invariant every position, wait in waits { wait == waited_outside(run, position, at) }

    spec earlier = waits
    for done, caller in function.callers {
      invariant every position, wait in waits {
        added = if roots[position] == roots[at] {
          0
        } else {
          waited_in(function.callers[..done], position)
        }

        wait == earlier[position] + added
      }

      if roots[caller.position] != roots[at] and caller.times is some(times) {
        waits[caller.position] += times.cumulative
      }
    }
  }

  waits
}

// The same damage isn't reported twice, so the checks leave out a cycle that has a known flaw.
fn flawed_cycles(known: [Flaw], roots: [Size]) -> Set<Size> {
  Set.of(known.filter_map(flaw => roots[try flaw.position]))
}

// Checks each function's record by itself, so its own time is the only part that's known here.
fn flaws_within_records(run: Profile, tolerance: Int) -> List<Flaw> {
  claim if result.is_empty() and is_tiny(tolerance, run) {
    every function in run.functions { is_sound(function, run) }
  }

  var found = List<Flaw>()
  for position, function in run.functions {
    invariant if found.is_empty() and is_tiny(tolerance, run) {
      every done in run.functions[..position] { is_sound(done, run) }
    }

    if gap_within_record(function, tolerance) is some(gap) { found.push(Flaw { position, gap }) }
  }

  found
}

fn gap_within_record(function: Function, tolerance: Int) -> Gap? {
  top_level_calls = function.top_level_calls()
  if top_level_calls < 0 { return :extra_calls(-top_level_calls) }

  shortfall = function.times.own - function.times.cumulative
  if shortfall > tolerance { return :less_than_parts(shortfall) }

  var left: Int = function.times.own
  for caller in function.callers { left -= (try caller.times).own }

  // Calls from the top level have no caller record, so they account for any time that's left.
  if left < -tolerance or (left > tolerance and top_level_calls == 0) {
    return :callers_disagree(left.abs())
  }

  none
}

// Checks each cycle as a whole, or each lone function, against its own time and its calls.
fn flaws_in_whole_cycles(
  run: Profile,
  roots: [Size],
  waits: [Int],
  flawed: Set<Size>,
  tolerance: Int,
) -> List<Flaw> {
  is_timed = run.functions.all(function => function.has_timed_callers())
  if not is_timed or not profile.has_caller_records(run.functions) { return [] }

  cycles = List.filled_by(roots.size, position => position).group_by(position => roots[position])
  cycles.filter_map((root, members) => {
    if flawed.has(root) { return none }
    flaw_in_whole_cycle(run.functions, members, members.sum(position => waits[position]), tolerance)
  })
}

// A function's cumulative time is its own and its callees'. In a cycle the cumulative times
// overlap, so the time that was spent is only known to lie between the longest of them and their
// sum.
fn flaw_in_whole_cycle(
  functions: [Function],
  members: [Int],
  waited: Int,
  tolerance: Int,
) -> Flaw? {
  spent = waited + members.sum(position => functions[position].times.own)
  longest = try members.max_by(position => functions[position].times.cumulative)
  missing = functions[longest].times.cumulative - spent
  if missing > tolerance {
    return Flaw { position: longest, gap: :missing_time(missing) }
  }

  shortfall = spent - members.sum(position => functions[position].times.cumulative)
  if shortfall > tolerance {
    return Flaw { position: longest, gap: :less_than_parts(shortfall) }
  }

  none
}

// Checks that each function took at least its own time and its calls out of its cycle. In a cycle
// that adds up as a whole, the other members' times can cover such a gap. Unlike the check of whole
// cycles, this also works where only some calls were timed.
fn flaws_in_single_members(
  run: Profile,
  roots: [Size],
  waits: [Int],
  flawed: Set<Size>,
  tolerance: Int,
) -> List<Flaw> {
  claim if flawed.is_empty() and result.is_empty() {
    every position, function in run.functions {
      position < waits.size
        and function.times.own + waits[position] - function.times.cumulative <= tolerance
    }
  }

  var found = List<Flaw>()
  for position, function in run.functions {
    shortfall = function.times.own + waits[position] - function.times.cumulative
    if shortfall > tolerance and not flawed.has(roots[position]) {
      found.push(Flaw { position, gap: :less_than_parts(shortfall) })
    }
  }

  found
}

// Small gaps can add up to a large one, and cycles can't be checked if callers weren't timed.
// But no call can outlast all the own times together, and those were all spent in outermost calls.
fn gap_in_whole_run(run: Profile, tolerance: Int) -> Gap? {
  longest = run.functions.map(function => function.times.cumulative).max() else 0
  missing = max(longest, run.total) - run.recorded
  if missing > tolerance { return :missing_time(missing) }

  var shortfall: Int = run.recorded
  for function in run.functions {
    // The `profile` module has the first call come from an entry that was never called itself.
    is_outermost = function.top_level_calls() > 0
      or function.callers.any(caller => run.functions[caller.position].calls == 0)
    if is_outermost { shortfall -= function.times.cumulative }
  }

  if shortfall > tolerance { :less_than_parts(shortfall) } else { none }
}
