// Jobs whose functions share decorators, which makes recursions that can hide a slowdown.
import ./comparison { Comparison }
import ./profile { Profile }
import ./recording { run_of }

// `own` is in milliseconds, before and after. Functions with the same decorator are one recursion.
pub data Timed { name: Text, own: (Int, Int), decorator: Text? = none }

pub fn Timed.added(self) -> Int { @own.1 - @own.0 }

pub fn Timed.is_named_in(self, text: Str) -> Bool { text.contains(" {@name} (job.py:1)") }

pub fn decorated(name: Str, before: Int, after: Int) -> Timed {
  Timed { name, own: (before, after), decorator: "wrapper" }
}

pub fn plain(name: Str, before: Int, after: Int) -> Timed { Timed { name, own: (before, after) } }

fn job_run(job: [Timed], own: fn(Timed) -> Int) -> Profile {
  var stacks: List<Text> = ["main 1 0"]
  for function in job {
    if function.decorator is some(wrapper) {
      stacks.push("main {wrapper} {function.name} 1 {own(function)}")
      stacks.push("main {wrapper} {function.name} {wrapper} 1 0")
    } else {
      stacks.push("main {function.name} 1 {own(function)}")
    }
  }

  run_of(stacks)
}

pub fn job_comparison(job: [Timed]) -> Comparison {
  Comparison(job_run(job, function => function.own.0), job_run(job, function => function.own.1))
}

pub fn with_faster_save(parse: Int, fetch: Int) -> List<Timed> {
  [
    decorated("parse:8", 1000, parse),
    decorated("save:12", 25000, 1000),
    plain("fetch:16", 1000, fetch),
  ]
}

// Times are a few whole seconds, so that changes often tie, cancel or equal the noise.
pub type Seconds = Int where 0 <= it <= 9
pub type Decorator = timed | cached | logged
pub data Drawn { before: Seconds, after: Seconds, decorator: Decorator? }
pub type SmallTop = Int where 1 <= it <= 4
pub type SmallNoise = Int where 0 <= it <= 2

pub fn drawn_job(drawn: [Drawn]) -> List<Timed> {
  var job: List<Timed> = [plain("steady", 1000, 1000)]  // This keeps the report's unit to seconds.
  for number, function in drawn.first_items(12) {
    job.push(Timed {
      name: "f{number}",
      own: (function.before * 1000, function.after * 1000),
      decorator: function.decorator.map(decorator => "{decorator.name}"),
    })
  }

  job
}
