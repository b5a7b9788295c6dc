// How much a function, or a group of them, did in each run, and why that changed.
import ./profile { Amount }

// In a comparison, `time` is the calls' own time. In a bill, it's what they're charged.
pub data Usage { calls: Amount = 0, time: Amount = 0 }
pub data Change { before: Usage, after: Usage }

// Time that's counted as another function's is left out, even if this one waited for it.
pub fn Change.added(self) -> Int { @after.time - @before.time }

// A real clock is never exact. So in telling namesakes apart, a time or a cost per call counts as
// kept if it moved by at most one part in this many.
pub const jitter_fraction = 4

// How far the cost per call moved: by a thousandth at most, by no more than jitter, or by more.
pub type Drift = steady | slight | large

pub fn Change.drift(self) -> Drift {
  // These are the two costs per call, multiplied by both counts so that they're whole numbers.
  earlier = i128(@before.time) * @after.calls
  later = i128(@after.time) * @before.calls
  lower = min(earlier, later)
  gap = max(earlier, later) - lower
  if gap <= lower / 1000 {
    :steady
  } else if gap <= lower / jitter_fraction {
    :slight
  } else {
    :large
  }
}

pub data Split { from_calls: Int, from_cost: Int }

// Estimates how much of the added time came from the number of calls, and how much from their cost.
// The calls that one run had over the other are priced at that run's average, so that neither part
// can be larger than a run's time.
pub fn Change.split(self) -> Split {
  claim result.from_calls + result.from_cost == @after.time - @before.time
  claim if @before.calls == @after.calls { result.from_calls == 0 }

  from_calls = if @after.calls >= @before.calls {
    time_beyond(@after, @before.calls)
  } else {
    -time_beyond(@before, @after.calls)
  }

  Split { from_calls, from_cost: @added() - from_calls }
}

fn time_beyond(usage: Usage, calls: Amount) -> Int {
  require calls <= usage.calls

  if calls == usage.calls { return 0 }
  usage.time.mul_div(usage.calls - calls, usage.calls, :floor) else never
}

pub table Cause | of_slowdown: Str                             | of_speedup: Str {
  calls         | "called more often"                          | "called less often"
  cost          | "costs more per call"                        | "costs less per call"
  both          | "called more often, and costs more per call" | "called less often, and costs less per call"
}

// Names the larger reason why `slow` took longer than `fast`, or both if each grew by over a
// quarter. That limit only picks the words, and has nothing to do with `jitter_fraction`.
pub fn cause(fast: Usage, slow: Usage) -> Cause {
  require slow.time > fast.time

  // Neither reason is ever given unless it's true.
  claim if result != :cost { slow.calls > fast.calls }
  claim if result != :calls and fast.calls > 0 { slow.time * fast.calls > fast.time * slow.calls }

  if slow.calls <= fast.calls { return :cost }

  // These are the two costs per call, multiplied by both counts so that they're whole numbers.
  slow_cost = i128(slow.time) * fast.calls
  fast_cost = i128(fast.time) * slow.calls
  if slow_cost <= fast_cost { return :calls }
  if 4 * slow.calls > 5 * fast.calls and 4 * slow_cost > 5 * fast_cost { return :both }

  parts = Change { before: fast, after: slow }.split()
  if parts.from_calls >= parts.from_cost { :calls } else { :cost }
}
