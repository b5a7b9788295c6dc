// Generated jobs, in which the user's code and a library call each other in any order, and what
// really happened in them.
import random
import ./loader { Site }
import ./profile { Profile }
import ./recording { Stack }

// The first three are the user's.
pub type Routine = load | price | save | sort | wrap | fetch | compare
pub data Moment { stack: List<Routine>, extra_calls: u8, own: u32 }

pub fn is_mine(site: Site) -> Bool { site.file == "job.py" }

fn site_of(routine: Routine) -> Site {
  Site { file: if Int(routine) < 3 { "job.py" } else { "lib.py" }, line: 1, name: routine.name }
}

// Generated lists seldom have enough deep stacks for one share to depend on another. Every moment
// here takes some time, and some take far longer than others.
pub fn tangled_job(edit rng: random.Rng) -> List<Moment> {
  List.filled_by(2 + rng.below(8), _ => Moment {
    stack: List.filled_by(1 + rng.below(6), _ => Routine.all[rng.below(Routine.all.size)]),
    extra_calls: u8(rng.below(4)),
    own: drawn_time(edit rng),
  })
}

pub fn drawn_time(edit rng: random.Rng) -> u32 {
  u32((1 + rng.below(999)) * [1000, 100_000, 1_000_000][rng.below(3)])
}

pub fn Moment.part(self) -> Text { true_part(@stack.first_items(6).map(site_of)) }

pub fn stacks_of(job: [Moment]) -> List<Stack> {
  job.filter(moment => not moment.stack.is_empty()).map(moment => Stack {
    sites: moment.stack.first_items(6).map(site_of),
    calls: 1 + Int(moment.extra_calls),
    own: moment.own,
  })
}

// The calls to the `untimed` routines are only counted.
pub fn run_of_job(job: [Moment], untimed: [Routine] = []) -> Profile {
  names = untimed.map(routine => "{routine.name}")
  recording.without_caller_times(recording.record(stacks_of(job)), only: names)
}

// Names the part that a stack's time belongs to: "load>sort", "load>" for load's own time, or ""
// if none of the user's functions was running.
pub fn true_part(sites: [Site]) -> Text {
  at = sites.find_last_where(is_mine) else return ""
  "{sites[at].name}>{sites.get(at + 1)?.name else ""}"
}

pub fn true_times(job: [Moment]) -> Map<Text, Int> {
  var times = Map<Text, Int>()
  for stack in stacks_of(job) { times.get_or_insert(true_part(stack.sites), 0) += stack.own }
  times
}

pub const audit_encodes = "main audit:3 lib/codec.py:encode:1"
const export_encodes = "main export:6 lib/codec.py:encode:1"

// audit and export call one encoder, which calls convert back for audit. The first three arguments
// are the milliseconds that convert took, and that the encoder spent writing for each of them. The
// last two are how often each called it.
pub fn encoding(
  convert: Int,
  for_audit: Int,
  for_export: Int,
  audits: Int = 1,
  exports: Int = 1,
) -> List<Text> {
  [
    "main audit:3 1 20",
    "{audit_encodes} {audits} {audits}",
    "{audit_encodes} convert:8 {audits} {convert}",
    "{audit_encodes} lib/codec.py:write:5 {audits} {for_audit}",
    "{export_encodes} {exports} {exports}",
    "{export_encodes} lib/codec.py:write:5 {exports} {for_export}",
  ]
}
