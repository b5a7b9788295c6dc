// One run's profile, with its numbers checked. Times are whole nanoseconds from here on, so that
// sums are exact.
import ./cycles
import ./loader { CallerRecord, FunctionRecord, Seconds, Site }
import ./paths

// All the times in a profile, and all its counts, have to add up to no more than this, so that sums
// and differences of them fit in an Int. In nanoseconds, it's 31 years.
pub const max_amount = 1_000_000_000_000_000_000

pub type Amount = Int where 0 <= it <= max_amount

// `own` leaves out the time spent in other functions, and `cumulative` includes it.
pub data Times { own: Amount, cumulative: Amount }

// The calls that a function got from the one at `position` in its profile.
pub data Caller { position: Size, calls: Amount, times: Times? }

pub data Function {
  site: Site,
  calls: Amount,
  primitive_calls: Amount,  // Its cumulative time is the sum of these calls' times.
  times: Times,
  callers: List<Caller>,
}

// The calls that were made from outside the profile, as the first one always is.
pub fn Function.top_level_calls(self) -> Int { @calls - @callers.sum(caller => caller.calls) }

pub fn Function.has_timed_callers(self) -> Bool { @callers.all(caller => caller.times is not none) }

pub type Profile {
  pub readonly functions: List<Function>,

  // The time that the profile gives to some function. Own times never overlap, even in a recursion.
  pub readonly recorded: Amount,

  // The time that the run took, as far as the profile shows.
  pub readonly total: Amount,
}
  claim @recorded == @functions.sum(function => function.times.own)
  claim @total >= @recorded
  claim every function in @functions {
    every caller in function.callers { caller.position < @functions.size }
  }

pub table Damage | message: Str {
  bad_time       | "a time in it is negative, too large or not a number"
  bad_count      | "a count of calls in it is negative or too large"
  unknown_caller | "it names a caller that it has no record of"
  too_large      | "its times or counts are too large to add up"
}

pub fn Profile.from_records(records: [FunctionRecord]) -> Profile {
  Profile.of(records.map(record => Function {
    site: record.site,
    calls: checked_calls(record.calls),
    primitive_calls: checked_calls(record.primitive_calls),
    times: checked_times(record.seconds),
    callers: record.callers.map(checked_caller),
  }))
}

pub fn Profile.of(take functions: List<Function>) -> Profile {
  var all_times: Amount = 0, all_calls: Amount = 0
  for function in functions {
    add_up(edit all_calls, function.calls)
    add_up(edit all_times, max(function.times.own, function.times.cumulative))
    for caller in function.callers {
      if caller.position >= functions.size { fail Damage.unknown_caller }
      add_up(edit all_calls, caller.calls)
      if caller.times is some(times) { add_up(edit all_times, max(times.own, times.cumulative)) }
    }
  }

  recorded = functions.sum(function => function.times.own)
  total = max(recorded, outermost_time(functions))
  Profile { functions, recorded, total }
}

// Whether each of the functions at these positions calls the other, directly or through others.
pub spec fn Profile.recurse_together(self, a: Int, b: Int) -> Bool {
  paths.share_cycle(
    @functions.map(function => function.callers.map(caller => caller.position)),
    a,
    b,
  )
}

// For each function, the position of one that stands for all those that it recurses with. Most
// stand for themselves alone.
pub fn Profile.cycle_roots(self) -> List<Size> {
  claim result.size == @functions.size
  claim every position, root in result { root < result.size and @recurse_together(position, root) }
  claim every a in 0..result.size {
    every b in 0..result.size { (result[a] == result[b]) == @recurse_together(a, b) }
  }

  cycles.roots(@functions.map(function => function.callers.map(caller => caller.position)))
}

// Half a percent of a run, and at least a millisecond.
pub fn negligible_time(total: Amount) -> Amount { max(total / 200, 1_000_000) }

fn add_up(edit sum: Amount, amount: Amount) {
  sum = Amount.of(sum + amount) else fail Damage.too_large
}

// Returns how long the calls from outside the profile took, at least. That's more than the own
// times add up to if some function's record was lost.
fn outermost_time(functions: [Function]) -> Int {
  var longest = 0, uncalled = 0
  for function in functions {
    // From Python 3.12, threads share one stack. That loses callers' records, so that a function
    // seems to have been called from outside, and its calls' times can overlap.
    may_overlap = function.primitive_calls > 1 and not function.callers.is_empty()
    if function.top_level_calls() > 0 and not may_overlap {
      longest = max(longest, function.times.cumulative)
    }

    if function.callers.is_empty() { uncalled += function.times.cumulative }
  }

  // Functions that nothing called can't have run inside each other, unless callers weren't
  // recorded.
  if has_caller_records(functions) { max(longest, uncalled) } else { longest }
}

pub fn has_caller_records(functions: [Function]) -> Bool {
  functions.any(function => not function.callers.is_empty())
}

fn checked_caller(record: CallerRecord) -> Caller {
  Caller {
    position: Size.of(record.caller) else fail Damage.unknown_caller,
    calls: checked_calls(record.calls),
    times: if record.seconds is some(seconds) { checked_times(seconds) } else { none },
  }
}

fn checked_calls(calls: Int) -> Amount { Amount.of(calls) else fail Damage.bad_count }

fn checked_times(seconds: Seconds) -> Times {
  Times { own: nanoseconds(seconds.own), cumulative: nanoseconds(seconds.cumulative) }
}

fn nanoseconds(seconds: F64) -> Amount {
  (seconds * 1e9).round().to_int(0, max_amount) else fail Damage.bad_time
}
