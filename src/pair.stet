// A function from each run, which are taken to be one, and what can be asked about their times.
part of matching

// Calls have to cost this many times less than a pair's to be ruled out as its work.
const dwarfing_factor = 20

data Pair { before: Candidate, after: Candidate }

spec fn paired_before(pairs: [Pair], position: Int) -> Int {
  pairs.count(pair => pair.before.position == position)
}

spec fn paired_after(pairs: [Pair], position: Int) -> Int {
  pairs.count(pair => pair.after.position == position)
}

fn Pair.matched(self, doubt: Doubt?) -> Match {
  Match { before: [@before.position], after: [@after.position], doubt }
}

fn Pair.has_same_line(self) -> Bool { @before.line == @after.line }

fn Pair.change(self) -> Change { Change { before: @before.usage, after: @after.usage } }

// How far its own time moved.
fn Pair.gap(self) -> Int { @change().added().abs() }

fn Pair.kept_time(self, tolerance: Amount) -> Bool {
  @gap() <= max(tolerance, min(@before.usage.time, @after.usage.time) / jitter_fraction)
}

fn Pair.kept_cost_per_call(self) -> Bool { @change().drift() != :large }

// Whether the others' calls are all far too quick to be this pair's work.
fn Pair.dwarfs(self, others: Family) -> Bool {
  others.after.all(other => is_far_quicker(other.usage, @before.usage))
    and others.before.all(other => is_far_quicker(other.usage, @after.usage))
}

fn is_far_quicker(quick: Usage, slow: Usage) -> Bool {
  dwarfing_factor * i128(quick.time) * slow.calls < i128(slow.time) * quick.calls
}
